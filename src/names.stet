// What file names and paths say, apart from any tree.

// Numbers with dots between them, at `start..end` in a name.
data Version { start: Size, end: Size }

const separators = ascii_set(".-_")
const digits = ascii_set("0123456789")

// The rules for names, as README.md and NOTES.md give them. They share nothing with the code below.

// Numbers with dots between them that end a part of the name, or one number in a library's.
spec fn is_version_at(name: Str, start: Int, end: Int) -> Bool {
  0 <= start < end <= name.size
    and name[start].is_digit()
    and name[end - 1].is_digit()
    and (every at in start..end { name[at].is_digit() or name[at] == '.' })
    and (end == name.size or name[end] is '.' | '-' | '_')
    and (name.bytes[start..end].has('.') or is_library_name(name))
}

spec fn is_library_name(name: Str) -> Bool {
  name.contains(".so.")
    or name.ends_with(".so")
    or name.ends_with(".a")
    or name.ends_with(".dylib")
    or name.ends_with(".dll")
    or name.ends_with(".lib")
}

pub spec fn is_versioned(name: Str) -> Bool {
  any version: Version { is_version_at(name, version.start, version.end) }
}

// It's the name without the end of a version, or without all of one and its separator.
pub spec fn is_short_for(short: Str, name: Str) -> Bool {
  opaque
  any version: Version {
    is_version_at(name, version.start, version.end) and any cut in 1..version.end {
      cut >= version.start - 2
        and name[cut] is '.' | '-' | '_'
        and (cut >= version.start - 1 or name[cut + 1] is 'v' | 'r')
        and short.bytes == name.bytes[..cut] + name.bytes[version.end..]
    }
  }
}

pub spec fn is_alias_word(name: Str) -> Bool {
  word = name.lower_ascii()
  word == "current" or word == "latest" or word == "default" or word == "stable"
}

fn is_library(name: Str) -> Bool {
  claim result == is_library_name(name)

  name.contains(".so.") or [".so", ".a", ".dylib", ".dll", ".lib"].any(end => name.ends_with(end))
}

// A lone number is more often a counter, as in log.1 or case-2.txt, so it's only taken for a
// version in the name of a library.
fn versions(name: Str) -> List<Version> {
  claim every version in result { is_version_at(name, version.start, version.end) }

  var found = List<Version>(), at: Size = 0
  while at < name.size {
    if not name[at].is_digit() {
      at += 1
      continue
    }

    start = at
    at = name.skip(at, digits)
    while at + 1 < name.size and name[at] == '.' and name[at + 1].is_digit() {
      invariant start < at <= name.size and name[at - 1].is_digit()
      invariant every i in start..at { name[i].is_digit() or name[i] == '.' }

      at = name.skip(at + 1, digits)
    }

    ends_cleanly = at == name.size or separators.has(name[at])
    is_library_number = is_library(name) and start > 0 and name[start - 1] is '.' | '-'
    if ends_cleanly and (name[start..at].has('.') or is_library_number) {
      found.push(Version { start, end: at })
    }
  }

  found
}

pub fn has_version(name: Str) -> Bool {
  claim if result { is_versioned(name) }

  not versions(name).is_empty()
}

// Returns the names that differ from this one only by having less of a version, or none of it.
pub fn shortenings(name: Str) -> List<Text> {
  claim every short in result { is_short_for(short, name) }

  var shorter = List<Text>()
  for version in versions(name) {
    rest = name[version.end..]
    for at in reverse version.start..version.end {
      if name[at] == '.' { shorter.push("{name[..at]}{rest}") }
    }

    // The whole version goes with its separator, and with the letter in -v1.2 or -r0.3.
    var start = version.start
    if start > 0 and name[start - 1] is 'v' | 'r' { start -= 1 }
    if start > 1 and separators.has(name[start - 1]) { shorter.push("{name[..start - 1]}{rest}") }
  }

  shorter
}

// The names that are usually given to a link to one version among several.
pub fn is_alias(name: Str) -> Bool {
  claim result == is_alias_word(name)

  name.lower_ascii() is "current" | "latest" | "default" | "stable"
}

// Hides the numbers in a name's versions, so that it's the same from one release to the next. Each
// becomes a NUL, which no real name has.
pub fn shape(name: Str) -> Text {
  var masked = "", at: Size = 0
  for version in versions(name) {
    masked.add(name[at..version.start])
    masked.add("\0".repeat(name[version.start..version.end].count(".") + 1))
    at = version.end
  }

  masked + name[at..]
}

// Whether two paths differ, but only in their version numbers.
pub fn differ_in_versions(path: Str, other: Str) -> Bool {
  path != other
    and path_parts(path).map(name => shape(name)) == path_parts(other).map(name => shape(name))
}

// Splits a path into names, and leaves out the parts that go nowhere, as in ./a//b.
pub fn path_parts(path: Str) -> List<Text> {
  var parts = List<Text>()
  for name in path.split('/') {
    if name != "" and name != "." { parts.push(name) }
  }

  parts
}

// Returns the path without the parts that go nowhere. An absolute one stays absolute.
pub fn plain_path(path: Str) -> Text {
  joined = path_parts(path).join("/")
  if path.starts_with("/") { "/{joined}" } else if joined.is_empty() { "." } else { joined }
}

// Whether a path goes into a folder and out again, as a/../b does.
pub fn doubles_back(parts: [Text]) -> Bool {
  first_name = parts.find_where(name => name != "..") else return false
  parts[first_name..].has("..")
}
