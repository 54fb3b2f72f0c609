import server/scenarios { main_host }
import ./contents { Contents }
import ./machine { with_tree }
import ./sketch { id_of }

fn surveyed(lines: [Text]) -> Tree {
  var found = Tree.new()
  with_tree(lines, () => {
    found = main_host().run_function(() => with_contents(io.Folder.open_to_read("t"), "/here/t"))
  })

  found
}

test "files that differ in one byte are told apart, wherever it is" with scenarios {
  size = each(1, path_files.max_size, path_files.max_size + 1, chunk_size, 2 * chunk_size + 1)
  at = each(0, size / 3, size / 2, size - 1)
  plain = "x".repeat(size)
  found = surveyed(["a = {plain}", "b = {plain}", "c = {plain[..at]}y{plain[at + 1..]}"])
  contents = Contents.of(found)
  expect contents.are_same(id_of(found, "a"), id_of(found, "b"))
  expect not contents.are_same(id_of(found, "a"), id_of(found, "c"))
}

test "a large file is only read if another has its size" with scenarios {
  large = "x".repeat(chunk_size)
  found = surveyed(["a = {large}", "d/b = {large}", "longer = {large}x"])
  digest = sha256.sha256(large)
  expect found.entries[id_of(found, each("a", "d/b"))].kind
    == :file(File { size: chunk_size, digest })
  expect found.entries[id_of(found, "longer")].kind == :file(File { size: chunk_size + 1 })
}
