// Lists the files to check.
import cli
import io
import system

// One way to reach a file. `name` is for messages and patches.
pub data Route { name: Text, path: Path }

// A file, with its first route's name and path, and every route that the command line gives to it.
pub data Lesson { name: Text, path: Path, routes: List<Route> = [] }

// Returns the paths that say which folder the lesson is in: each as it was named, and as it is once
// links are followed. A pipe has only the first kind.
pub fn Lesson.places(self) -> List<Text> {
  var places = List<Text>()
  for route in @routes {
    root = if route.name.starts_with("/") { "/" } else { "" }
    places.push(root + route.name.split('/').filter(part => part != "" and part != ".").join("/"))
    places.push(io.real_path(route.path) catch io.Error { reason: :missing, .. } { continue })
  }

  places
}

// Returns the names of the folders whose __init__.py is at one of these places.
pub fn packages_at(places: [Text]) -> List<Text> {
  places.filter_map(place => {
    [.., folder, "__init__.py"] = "/{place}".split('/').list() else return none
    Text(folder)
  })
}

// Hidden files and installed packages aren't the author's lessons.
fn is_skipped(relative: Str) -> Bool {
  relative.split('/').any(part => part.starts_with(".") or part == "site-packages")
}

// Returns each named file, and the .py files below each named folder. A file is listed once, even
// if it's reached twice, since a patch that changed it twice wouldn't apply.
pub fn find(operands: [cli.File], on_failure: fn(io.Error)) -> List<Lesson> {
  var by_identity = Map<(Int, Int), Lesson>()
  for operand in operands {
    found = in_operand(operand, on_failure) catch e {
      on_failure(e)
      continue
    }

    for (stat, route) in found {
      first = Lesson { name: route.name, path: route.path }
      by_identity.get_or_insert((stat.device, stat.inode), first).routes.push(route)
    }
  }

  by_identity.values()
}

fn in_operand(operand: cli.File, on_failure: fn(io.Error)) -> List<(system.Stat, Route)> {
  path = operand.path()
  stat = io.stat(path) else fail io.error(path, :missing)
  if stat.kind != :folder { return [(stat, Route { name: operand.text(), path })] }

  folder = operand.text().trim_suffix("/")
  io
    .walk(path, below => not is_skipped(below), (_, error) => on_failure(error))
    .filter(
      entry => entry.stat.kind == :file
        and entry.name.ends_with(".py")
        and not is_skipped(entry.name)
    )
    .map(entry => (entry.stat, Route { name: "{folder}/{entry.name}", path: entry.path }))
}
