// The files that are checked together, and where a name in one of them leads.
import ./names { Definition, DefinitionId, Names }
import ./outline { Links, Reference }

// A position in `Course.files`.
pub type FileId = Size

// `places` are the paths that lead to the file, each with no empty part and no `.` as a part.
pub data File { name: Text, source: List<u8>, names: Names, places: List<Text> }

pub fn File.links(self) -> read Links { @names.outline.links }

pub data Variable { file: FileId, id: DefinitionId }

pub type TargetKind = sibling | instance | function | class_object

// What a name leads to, as the scope that holds its members. If an import led to its file, `module`
// is the name in that import.
pub data Target { kind: TargetKind, file: FileId, scope: Size, module: Text? }

pub type Course {
  pub readonly files: List<File>,
  by_place: Map<Text, FileId>,
  attributes: Set<Text>,
}
  claim every name: Text {
    @attributes.has(name) == any file in @files { file.sets_attribute(name) }
  }

// Does the file assign an attribute of this name, or define it in a class's body?
spec fn File.sets_attribute(self, name: Text) -> Bool {
  (any each in @names.outline.links.assignments { each.stored == name })
    or any each in @names.definitions {
      each.stored == name
        and each.site is some(site)
        and @names.outline.scopes.get(site.home) is some(scope)
        and scope.kind == :class_body
    }
}

fn is_in_class(names: Names, definition: Definition) -> Bool {
  definition.site is some(site) and names.outline.scopes.get(site.home)?.kind == :class_body
}

fn File.attributes(self) -> List<Text> {
  claim every name: Text { result.has(name) == @sets_attribute(name) }

  in_classes = @names.definitions.filter(each => is_in_class(@names, each))
  @links().assignments.map(each => each.stored) + in_classes.map(each => each.stored)
}

// In a course without siblings, no import leads anywhere, not even to its own file.
pub fn Course.new(take files: List<File>, has_siblings: Bool = true) -> Course {
  claim identical(result.files, old files)

  var by_place = Map<Text, FileId>(), attributes = Set<Text>()
  for id, file in files {
    attributes.extend(file.attributes())
    if has_siblings {
      for place in file.places { by_place[place] = id }
    }
  }

  Course { files, by_place, attributes }
}

pub spec fn Course.sets_attribute(self, name: Text) -> Bool {
  any file in @files { file.sets_attribute(name) }
}

pub fn Course.has_attribute(self, name: Text) -> Bool {
  claim result == @sets_attribute(name)

  @attributes.has(name)
}

fn beside(place: Str, name: Str) -> Text {
  if place.cut_last('/') is (folder, some(_)) { "{folder}/{name}" } else { name }
}

// Links can put a file in two folders. It has a sibling only if they don't disagree.
pub fn Course.sibling(self, file: FileId, module: Str) -> FileId? {
  found = @files[file].places.filter_map(place => @by_place.get(beside(place, "{module}.py")))
  first = try found.first()
  if found.all(each => each == first) { first } else { none }
}

// Returns the variable that `name` means in this scope. A builtin isn't one.
pub fn Course.variable(self, file: FileId, scope: Size, name: Str) -> Variable? {
  names = @files[file].names
  id = try names.resolve(scope, name)
  if names.definitions[id].site is none { none } else { Variable { file, id } }
}

// Follows a variable that's set just once, through any chain of siblings.
pub fn Course.follow(self, start: FileId, home: Size, stored: Text) -> Target? {
  var file = start, key = (home, stored), module: Text? = none, seen = Set<(FileId, Text)>()
  loop {
    match try @files[file].links().values.get(key) {
      :function(scope) => return Target { kind: :function, file, scope, module }
      :class_object(scope) => return Target { kind: :class_object, file, scope, module }
      :instance(scope) => return Target { kind: :instance, file, scope, module }
      :module(name) => return @module_target(file, name)
      :imported(name, imported) => {
        file = try @sibling(file, name)
        if not seen.add((file, imported)) { return none }
        key = (0, imported)
        module = name
      }
    }
  }
}

pub fn Course.module_target(self, from: FileId, module: Text) -> Target? {
  Target { kind: :sibling, file: try @sibling(from, module), scope: 0, module }
}

pub fn Course.target_of(self, file: FileId, reference: Reference) -> Target? {
  names = @files[file].names
  definition = names.definitions[try names.resolve(reference.scope, reference.name)]
  site = try definition.site
  if reference.runs_at < site.ready and falls_back(names, reference, site.home) { return none }
  @follow(file, site.home, definition.stored)
}

// Until a class's body sets a variable, its name means a global or a builtin there. Until the file
// sets one, it means a builtin.
fn falls_back(names: Names, reference: Reference, home: Size) -> Bool {
  reference.scope == home and match names.outline.scopes[home].kind {
    :file => names.outline.builtins.has(reference.name)
    :class_body => names.resolve(0, reference.name) is not none
    :function | :comprehension => false
  }
}
