// Checks which twins and clues a plan lists.
import ./plans { doubts, links, plan_for }

test "matching contents alone are only listed, once for each group" {
  made = plan_for(["COPYING = L", "LICENSE = L", "doc/LICENSE = L", "lib/a = A", "lib64/a = A"])
  expect made.links.is_empty()
  expect doubts(made) == [("COPYING", :contents_only), ("lib", :contents_only)]
  expect made.doubts[0].clues == [:same_bytes("LICENSE"), :same_bytes("doc/LICENSE")]
}

test "a twin is listed, whatever is known about its folder or its other twins" {
  made = plan_for(["lib/x = 1", "lib/y = 2", "lib64/x = 1", "lib64/y = 2"], older: [
    "lib/x = 0",
    "lib64/x -> ../lib/x",
  ])
  expect links(made) == ["lib64/x -> ../lib/x"]
  expect doubts(made) == [("lib/y", :contents_only)]

  expect doubts(plan_for(["a/x -> ../b/x", "b/x = 1", "c = 1"])).has(("b/x", :contents_only))

  third = plan_for(["a.so = 1", "a.so.1 = 2", "b.so = 1", "b.so.1 = 3", "c = 1"])
  expect third.doubts.all(doubt => doubt.clues.has(:same_bytes("c")))
}

test "a case lists ten possible originals by its older link, and ten more by its name" {
  var lines: List<Text> = ["y = same"]
  for n in 1..=12 { lines.append(["y-1.{n} = same", "z-1.{n} = same"]) }
  clues = plan_for(lines, older: ["y -> z-1.0", "z-1.0 = 0"]).doubts[0].clues
  expect clues.count(clue => clue is :same_bytes(_)) == 20
  expect clues.count(clue => clue == :more_candidates(2)) == 2
}

fn clue_count(made: Plan) -> Int { made.doubts.sum(doubt => doubt.clues.size) }

test "a folder of many versions whose links no longer match gets a short case for each" {
  var lines = List<Text>(), older = List<Text>()
  for n in 0..300 {
    lines.append(["case-1.{n} = changed {n}", "data-1.{n} = data {n}"])
    older.append(["case-1.{n} -> data-1.{n}", "data-1.{n} = data {n}"])
  }

  made = plan_for(lines, older: older)
  expect made.doubts.size == 300 and clue_count(made) <= 300 * 20
  expect made.doubts[0].clues[1] == :differs("data-1.0")
  expect made.doubts[0].clues.last() == :more_candidates(290)
}

test "the report grows with the tree and not with its square, however the versions relate" {
  count = 200
  case_bytes = each("same", "case #", "data #")
  data_bytes = each("same", "data #")
  target = each("data-1.#", "data-0.9", "data", "case-1.0")
  is_renumbered = each(false, true)

  var lines: List<Text> = ["case = same", "data = same", "latest = same"]
  var older = List<Text>()
  for n in 0..count {
    lines.push("case-1.{n} = {case_bytes}".replace("#", "{n}"))
    lines.push("data-1.{n} = {data_bytes}".replace("#", "{n}"))
    if not is_renumbered or n == 0 { older.push("case-1.{n} -> {target}".replace("#", "{n}")) }
  }

  expect clue_count(plan_for(lines, older: older)) <= 20 * lines.size
}
