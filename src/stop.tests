test "an earlier cause goes on the first line, and the other lines stay" {
  expect Stop("b").after("a").lines == ["a; b"]
  expect Stop { lines: ["b", "c"] }.after("a").lines == ["a; b", "c"]
}
