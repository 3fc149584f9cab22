// Asks Python where a file's names are, how they're spelled and which scope each is in. outline.py
// answers the port. It only parses the file, and never runs it.
import glue

pub type ScopeKind = file | class_body | function | comprehension

pub data Scope {
  kind: ScopeKind,
  parent: Size?,
  private_prefix: Text,  // Inside `class Quiz` this is _Quiz, as Python stores __x as _Quiz__x.
  globals: List<Text>,   // The names that it declares global, as Python stores them.
}

pub type Role =
  // `home` is the scope that owns the variable. Where `runs_at` is `ready` or more, it may be set.
  | definition(home: Size, ready: Size)
  | lookup       // As in `print(x)`.
  | update       // `x += 1` or `del x`, which need a definition and don't provide one.
  | declaration  // `global x` or `nonlocal x`.

// Whether an import puts a name in the file. `module` is the one that it names, if that could be a
// sibling.
pub type Origin = written | import_with_as | plain_import(module: Text?)

// One appearance of a name in the text.
pub data Word {
  spelling: Text,  // As the author typed it.
  name: Text,      // As Python reads it, in the normal form NFKC.
  start: Size,     // A byte offset in the outline's text.
  line: Size,
  is_in_string: Bool,  // It's between an f-string's braces.
}

// A word that names a variable. Attributes and keyword arguments aren't variables.
pub data Occurrence {
  word: Word,
  role: Role,
  origin: Origin,
  scope: Size,
  runs_at: Size,  // Its offset if comprehensions and `a if b else c` were written as they run.
}

// A variable's name, with the scope and the `runs_at` of its occurrence.
pub data Reference { name: Text, scope: Size, runs_at: Size }

// `receiver.word`, where it's read, updated or deleted.
pub data Attribute { receiver: Reference, word: Word }

// `receiver.word = ...`. There's no receiver unless it's a plain name.
pub data Assignment { receiver: Reference?, word: Word, stored: Text }

// `from module import word`, with or without `as variable`.
pub data Import { module: Text, word: Word, variable: Reference, has_as: Bool }

// `callee(...)` or `callee.attribute(...)`. A `*rest` isn't counted as positional.
pub data Call { callee: Reference, attribute: Text?, positional_count: Size, keywords: List<Word> }

// What a variable is set to.
pub type Value =
  | function(scope: Size)
  | class_object(scope: Size)
  | instance(scope: Size)  // It's the `self` of a method of this class.
  | module(name: Text)
  | imported(module: Text, stored: Text)

// A parameter that a keyword can give. It has a position if it can also be given that way.
pub data Parameter { name: Text, position: Size? }

// The head of a `def` or a `class`.
pub data Header {
  spelling: Text,
  is_open: Bool,  // It has a decorator, a base class, a metaclass or a `**` parameter.
  parameters: List<Parameter>,
}

// What's needed to check a file's members.
pub data Links {
  attributes: List<Attribute>,
  assignments: List<Assignment>,
  imports: List<Import>,
  star_imports: List<Text?>,  // The module of each `import *`, if that could be a sibling.
  exports: Set<Text>,         // The names that a top-level `=` or `+=` of `__all__` writes out.
  calls: List<Call>,
  values: Map<(Size, Text), Value>,  // By home and stored name, if the variable is set just once.
  headers: Map<Size, Header>,        // By the scope that each one heads.
}

// The file's scope is first, and a parent is before its children.
pub type Scopes = List<Scope>
  where it.size > 0
    and it[0].parent is none
    and it[0].globals.is_empty()
    and it[0].kind == :file
    and every at in 1..it.size { it[at].parent is some(parent) and parent < at }

pub data Outline {
  text: Text,
  is_utf8: Bool,             // The text is the file's own bytes, and wasn't decoded from others.
  has_other_encoding: Bool,  // It declares one that isn't UTF-8, even if its text is plain ASCII.
  scopes: Scopes,
  occurrences: List<Occurrence>,  // In the order of the text.
  builtins: List<Text>,
  has_star_import: Bool,
  is_package: Bool,
  possible_modules: Set<Text>,  // Undefined names that the package's own imports may still set.
  links: Links,                 // These are empty unless they're asked for.
} where every each in occurrences { each.is_within(scopes.size) }

fn Occurrence.is_within(self, scope_count: Size) -> Bool {
  if @role is :definition(home, _) and home >= scope_count { return false }
  @scope < scope_count
}

pub data InvalidPython { line: Size?, message: Text }

pub port Python {
  // `packages` names the folders whose __init__.py this is.
  outline(source: [u8], packages: [Text]) readonly -> Outline
    fails InvalidPython | glue.LibraryError

  outline_with_links(source: [u8], packages: [Text]) readonly -> Outline
    fails InvalidPython | glue.LibraryError

  // Such as CHEROKEE LETTER TLI.
  character_name(char: Char) readonly -> Text?
}
