test "only a single line can be a path" {
  text = each("a", "../a b/c\n", "a\r\n")
  expect as_path_text(text) == text
  expect as_path_text(each("", "\n", "a\nb", "a\n\n", "a\0", "a\r")) is none
}
