// Asks Python where a file's names are, how they're spelled and which scope each is in. outline.py
// answers the port. It only parses the file, and never runs it.
import glue

pub type ScopeKind = file | class_body | function | comprehension

pub data Scope {
  kind: ScopeKind,
  parent: Size?,
  private_prefix: Text,  // Inside `class Quiz` this is _Quiz, as Python stores __x as _Quiz__x.
  globals: List<Text>,   // The names that it declares global, as Python stores them.
}

pub type Role =
  // `home` is the scope that owns the variable. Where `runs_at` is `ready` or more, it may be set.
  | definition(home: Size, ready: Size)
  | lookup       // As in `print(x)`.
  | update       // `x += 1` or `del x`, which need a definition and don't provide one.
  | declaration  // `global x` or `nonlocal x`.

// One appearance of a variable's name. Attributes and keyword arguments aren't variables.
pub data Occurrence {
  spelling: Text,  // As the author typed it.
  name: Text,      // As Python reads it, in the normal form NFKC.
  role: Role,
  scope: Size,
  start: Size,    // A byte offset in the outline's text.
  runs_at: Size,  // Its offset if comprehensions and `a if b else c` were written as they run.
  line: Size,
  is_in_string: Bool,  // It's between an f-string's braces.
}

// The file's scope is first, and a parent is before its children.
pub type Scopes = List<Scope>
  where it.size > 0
    and it[0].parent is none
    and it[0].globals.is_empty()
    and it[0].kind == :file
    and every at in 1..it.size { it[at].parent is some(parent) and parent < at }

pub data Outline {
  text: Text,
  is_utf8: Bool,  // The text is the file's own bytes, and wasn't decoded from others.
  scopes: Scopes,
  occurrences: List<Occurrence>,  // In the order of the text.
  builtins: List<Text>,
  has_star_import: Bool,
} where every each in occurrences { each.is_within(scopes.size) }

fn Occurrence.is_within(self, scope_count: Size) -> Bool {
  if @role is :definition(home, _) and home >= scope_count { return false }
  @scope < scope_count
}

pub data InvalidPython { line: Size?, message: Text }

pub port Python {
  outline(source: [u8]) readonly -> Outline fails InvalidPython | glue.LibraryError

  // Such as CHEROKEE LETTER TLI.
  character_name(char: Char) readonly -> Text?
}
