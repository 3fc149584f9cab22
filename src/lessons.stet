// Lists the files to check.
import cli
import io
import system

// `name` is for messages and patches.
pub data Lesson { name: Text, path: Path }

// Hidden files and installed packages aren't the author's lessons.
fn is_skipped(relative: Str) -> Bool {
  relative.split('/').any(part => part.starts_with(".") or part == "site-packages")
}

// Returns each named file, and the .py files below each named folder. A file is listed once, even
// if it's reached twice, since a patch that changed it twice wouldn't apply.
pub fn find(operands: [cli.File], on_failure: fn(io.Error)) -> List<Lesson> {
  var by_identity = Map<(Int, Int), Lesson>()
  for operand in operands {
    found = in_operand(operand, on_failure) catch e {
      on_failure(e)
      continue
    }

    for (stat, lesson) in found {
      _ = by_identity.get_or_insert((stat.device, stat.inode), lesson)
    }
  }

  by_identity.values()
}

fn in_operand(operand: cli.File, on_failure: fn(io.Error)) -> List<(system.Stat, Lesson)> {
  path = operand.path()
  stat = io.stat(path) else fail io.error(path, :missing)
  if stat.kind != :folder { return [(stat, Lesson { name: operand.text(), path })] }

  folder = operand.text().trim_suffix("/")
  io
    .walk(path, below => not is_skipped(below), (_, error) => on_failure(error))
    .filter(
      entry => entry.stat.kind == :file
        and entry.name.ends_with(".py")
        and not is_skipped(entry.name)
    )
    .map(entry => (entry.stat, Lesson { name: "{folder}/{entry.name}", path: entry.path }))
}
