// Writes a file's changes as a unified diff, for `git apply` or `patch -p1`.
import diff
import system

// Those tools take only a path that leads down from the current folder.
pub fn can_name(path: Str) -> Bool { not path.starts_with("/") and not path.split('/').has("..") }

// Writes a file's name as git does. A tab ends a name that has spaces in it, and a name with
// stranger characters is quoted as in C.
fn label(side: Str, name: Str) -> List<u8> {
  parts = name.split('/').filter(part => part != "" and part != ".")
  path = system.raw_name_bytes("{side}/{parts.join("/")}")
  if not path.any(needs_escape) {
    return if path.has(' ') { concat([path, "\t"]) } else { path }
  }

  var quoted: List<u8> = ['"']
  for byte in path {
    if needs_escape(byte) {
      quoted.extend("\\{Int(byte).to_radix(8, 3)}")
    } else {
      quoted.push(byte)
    }
  }

  concat([quoted, "\""])
}

fn needs_escape(byte: u8) -> Bool { byte is 0..=0x1f | 0x7f | '"' | '\\' }

pub fn write(name: Str, before: [u8], after: [u8]) -> List<u8> {
  if before == after { return [] }
  concat([
    "--- ",
    label("a", name),
    "\n+++ ",
    label("b", name),
    "\n",
    diff.unified(before, after, 3),
  ])
}
