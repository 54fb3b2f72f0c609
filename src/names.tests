test "a version is shortened wherever libraries put it" {
  expect shortenings("libblas.so.3.12.0") == ["libblas.so.3.12", "libblas.so.3", "libblas.so"]
  expect shortenings("libblas.so.3") == ["libblas.so"]
  expect shortenings("libblas.3.12.dylib") == ["libblas.3.dylib", "libblas.dylib"]
  expect shortenings("libblas-3.dll") == ["libblas.dll"]
  expect shortenings("libgoto-r1.26.a") == ["libgoto-r1.a", "libgoto.a"]
  expect shortenings("lapack-3.12") == ["lapack-3", "lapack"]
  expect shortenings("python3.11") == ["python3"]
  expect shortenings("v3.12") == ["v3"]
}

test "counters, sizes and manual sections aren't versions" {
  name = each("log.1", "case-2.txt", "dgemm.3", "dgemm.3.gz", "libblas64.so", "lib64", "1.5x", "")
  expect not has_version(name)
  expect shortenings(name).is_empty()
  expect shape(name) == name
}

test "a shape ignores a version's numbers, but not how many there are" {
  expect shape("libblas.so.3.11.0") == shape("libblas.so.4.0.12")
  expect shape("libblas.so.3") != shape("libblas.so.3.1")
  expect shape("libblas.so.3") != shape("libcblas.so.3")
}

type Piece = digit | dot | dash | letter | accent | library

test "every shortening is shorter, whatever the name" (pieces: List<Piece>) {
  var name = ""
  for piece in pieces {
    name.add(match piece {
      :digit => "1"
      :dot => "."
      :dash => "-"
      :letter => "v"
      :accent => "é"
      :library => ".so"
    })
  }

  expect shortenings(name).all(short => 0 < short.size < name.size)
  expect (shape(name) != name) == has_version(name)
}

test "a plain path has no needless parts" {
  expect plain_path("./a//../b/./") == "a/../b"
  expect plain_path("//a/.") == "/a" and plain_path("/") == "/" and plain_path(".//") == "."
}
