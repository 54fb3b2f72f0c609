// Checks which copies a plan links when there are only names to go by.
import tasks
import ./findings { Plan }
import ./plans { doubts, links, plan_for }

// Copies that become links.

test "copies of a library become a chain of links to the fullest version" {
  made = plan_for(["lib/libblas.so = B", "lib/libblas.so.3 = B", "lib/libblas.so.3.12.0 = B"])
  expect links(made) == ["lib/libblas.so.3 -> libblas.so.3.12.0", "lib/libblas.so -> libblas.so.3"]
  expect made.doubts.is_empty()
}

test "a link that survived is used, whichever way it points" {
  made = plan_for(["liba.so = A", "liba.so.3 -> liba.so.3.1", "liba.so.3.1 = A"])
  expect links(made) == ["liba.so -> liba.so.3"]
  expect plan_for(["liba.so = A", "liba.so.3 -> liba.so"]) == Plan { links: [], doubts: [] }
}

test "a duplicate branch becomes one link" {
  made = plan_for([
    "lapack/liba.so = A",
    "lapack/liba.so.1 = A",
    "lapack-3.12/liba.so = A",
    "lapack-3.12/liba.so.1 = A",
    "latest/liba.so = A",
    "latest/liba.so.1 = A",
  ])
  expect links(made)
    == ["lapack -> lapack-3.12", "latest -> lapack-3.12", "lapack-3.12/liba.so -> liba.so.1"]
  expect made.doubts.is_empty()
}

test "among several versions, the one with the same bytes is the original" {
  made = plan_for(["liba.so = 4", "liba.so.3 = 3", "liba.so.4 = 4", "latest = 5"])
  expect links(made) == ["liba.so -> liba.so.4"]
  expect made.doubts.is_empty()
}

test "a copy may lead through a rebuilt path file" {
  made = plan_for(["liba.so = A", "liba.so.3 = liba.so.3.1", "liba.so.3.1 = A"])
  expect links(made) == ["liba.so.3 -> liba.so.3.1", "liba.so -> liba.so.3"]
}

// Copies that stay.

test "a counter isn't a version, and a version in another folder isn't a relative" {
  expect plan_for(["log = x", "log.1 = x"]).links.is_empty()
  expect plan_for(["a/liba.so = x", "b/liba.so.1 = x"]).links.is_empty()
}

test "a name isn't enough if the bytes differ" {
  made = plan_for(["liba.so = old", "liba.so.1 = new", "backup = old"])
  expect made.links.is_empty()
  expect doubts(made) == [("liba.so", :other_bytes)]
  expect made.doubts[0].clues
    == [:suggests(:shorter_than("liba.so.1")), :differs("liba.so.1"), :same_bytes("backup")]
}

test "branches that can't be compared aren't said to differ" {
  made = plan_for(["v/x = 1", "v/pipe|", "v-1.0/x = 1", "v-1.0/pipe|"])
  expect made.links.is_empty()
  expect made.doubts[0].clues == [:suggests(:shorter_than("v-1.0")), :incomparable("v-1.0")]
}

test "empty files aren't taken for copies" {
  made = plan_for(["liba.so = ", "liba.so.1 = ", "a/.keep = ", "b/.keep = "])
  expect made.links.is_empty()
  expect doubts(made) == [("liba.so", :no_bytes)]
}

test "a branch that holds the only real bytes stays" {
  made = plan_for(["inc/x = 1", "inc-1.0/x -> ../inc/x"])
  expect made.links.is_empty()
  expect doubts(made) == [("inc", :would_disturb("inc-1.0/x"))]
}

test "a tie between two versions isn't guessed at" {
  made = plan_for(["liba.so = A", "liba.so.3 = A", "liba.so.4 = A"])
  expect made.links.is_empty()
  expect doubts(made) == [("liba.so", :several_originals), ("liba.so.3", :contents_only)]
}

test "a tie among very many versions doesn't take long" {
  var lines: List<Text> = ["f = same"]
  for n in 0..50_000 { lines.push("f-{n}.0 = same") }
  made = tasks.isolated(limits: tasks.Limits { cpu: :total(10s) }, () => plan_for(lines))
  expect doubts(made) == [("f", :several_originals), ("f-0.0", :contents_only)]
}
