// What file names and paths say, apart from any tree.

// Numbers with dots between them, at `start..end` in a name.
data Version { start: Size, end: Size }

const separators = ascii_set(".-_")
const digits = ascii_set("0123456789")

fn is_library(name: Str) -> Bool {
  name.contains(".so.") or [".so", ".a", ".dylib", ".dll", ".lib"].any(end => name.ends_with(end))
}

// A lone number is more often a counter, as in log.1 or case-2.txt, so it's only taken for a
// version in the name of a library.
fn versions(name: Str) -> List<Version> {
  var found = List<Version>(), at: Size = 0
  while at < name.size {
    if not name[at].is_digit() {
      at += 1
      continue
    }

    start = at
    at = name.skip(at, digits)
    while at + 1 < name.size and name[at] == '.' and name[at + 1].is_digit() {
      at = name.skip(at + 1, digits)
    }

    ends_cleanly = at == name.size or separators.has(name[at])
    is_library_number = is_library(name) and start > 0 and name[start - 1] is '.' | '-'
    if ends_cleanly and (name[start..at].has('.') or is_library_number) {
      found.push(Version { start, end: at })
    }
  }

  found
}

pub fn has_version(name: Str) -> Bool { not versions(name).is_empty() }

// Returns the names that differ from this one only by having less of a version, or none of it.
pub fn shortenings(name: Str) -> List<Text> {
  var shorter = List<Text>()
  for version in versions(name) {
    rest = name[version.end..]
    for at in reverse version.start..version.end {
      if name[at] == '.' { shorter.push("{name[..at]}{rest}") }
    }

    // The whole version goes with its separator, and with the letter in -v1.2 or -r0.3.
    var start = version.start
    if start > 0 and name[start - 1] is 'v' | 'r' { start -= 1 }
    if start > 1 and separators.has(name[start - 1]) { shorter.push("{name[..start - 1]}{rest}") }
  }

  shorter
}

// The names that are usually given to a link to one version among several.
pub fn is_alias(name: Str) -> Bool {
  name.lower_ascii() is "current" | "latest" | "default" | "stable"
}

// Hides the numbers in a name's versions, so that it's the same from one release to the next. Each
// becomes a NUL, which no real name has.
pub fn shape(name: Str) -> Text {
  var masked = "", at: Size = 0
  for version in versions(name) {
    masked.add(name[at..version.start])
    masked.add("\0".repeat(name[version.start..version.end].count(".") + 1))
    at = version.end
  }

  masked + name[at..]
}

// Splits a path into names, and leaves out the parts that go nowhere, as in ./a//b.
pub fn path_parts(path: Str) -> List<Text> {
  var parts = List<Text>()
  for name in path.split('/') {
    if name != "" and name != "." { parts.push(name) }
  }

  parts
}

// Whether a path goes into a folder and out again, as a/../b does.
pub fn doubles_back(parts: [Text]) -> Bool {
  first_name = parts.find_where(name => name != "..") else return false
  parts[first_name..].has("..")
}
