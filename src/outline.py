"""The Python side of outline.stet.

tokenize knows how each name is spelled, and symtable knows which scope owns it. symtable has no
positions, so a walk over the syntax tree joins the two.
"""
import ast
import builtins
import codecs
import io
import re
import symtable
import sys
import tokenize
import unicodedata
import warnings
from bisect import bisect_left, bisect_right
from collections import Counter, defaultdict, deque, namedtuple
from itertools import pairwise
from keyword import iskeyword

from stet import (
    Assignment, Attribute, Call, Header, Import, InvalidPython, Links, Occurrence, Origin, Outline, Parameter, Reference, Role, Scope,
    ScopeKind, Value, Word,
)

# Besides the builtins of this process, a lesson has those from the site module and from Windows,
# and the variables that every module gets.
BUILTINS = sorted({
    *dir(builtins), "copyright", "credits", "exit", "help", "license", "quit", "WindowsError",
    "__annotations__", "__builtins__", "__cached__", "__file__", "__path__",
})

# Python defines these itself inside a class.
CLASS_VARIABLES = {"__class__", "__module__", "__qualname__"}

COMPREHENSIONS = {
    ast.ListComp: "listcomp", ast.SetComp: "setcomp", ast.DictComp: "dictcomp", ast.GeneratorExp: "genexpr",
}

# In code that parses, anything that isn't ASCII is part of a name, a string or a comment.
WORD = re.compile(rb"[A-Za-z_\x80-\xff][\w\x80-\xff]*")

# What a node inherits from those around it. `ready` is where an assignment to it takes effect, and
# `delay` is how far it would move if the text were written in the order that it runs.
Context = namedtuple("Context", "scope ready delay f_string is_unevaluated", defaults=[0, 0, None, False])

# Remarks about a lesson's escapes or comparisons aren't this command's business.
warnings.simplefilter("ignore")


def outline(source, packages):
    return read(source, packages, Walk)


def outline_with_links(source, packages):
    return read(source, packages, LinkWalk)


def read(source, packages, walk_class):
    # Other versions arrange symtable's scopes differently, and would give wrong answers.
    if sys.version_info[:2] != (3, 11):
        raise RuntimeError("this command has to be built with Python 3.11")
    try:
        encoding, _ = tokenize.detect_encoding(io.BytesIO(source.replace(b"\r\n", b"\n").replace(b"\r", b"\n")).readline)
        text = source.decode(encoding.removesuffix("-sig"))
        # The compiler ends a line at a lone CR, and tokenize doesn't. No offset changes.
        code = re.sub("\r(?!\n)", "\n", text.removeprefix("\ufeff"))
        tree = ast.parse(code)
        words = Words(code, first_offset=3 if text.startswith("\ufeff") else 0)
        table, unbound = symbol_table(tree, words)
    except SyntaxError as error:
        raise InvalidPython(error.lineno or None, error.msg)
    except (ValueError, LookupError, tokenize.TokenError) as error:
        raise InvalidPython(None, str(error))
    except (RecursionError, MemoryError):
        raise InvalidPython(None, "it's nested too deeply for Python")

    walk = walk_class(words, tree, table, unbound)
    possible_modules = set()
    if packages:
        define_own_modules(walk)
        possible_modules = modules_that_may_load(walk, packages) - walk.top_level_names()
    occurrences = sorted(walk.occurrences, key=lambda each: each.word.start)
    has_other_encoding = codecs.lookup(encoding).name not in ("utf-8", "utf-8-sig")
    return Outline(
        text, text.encode() == source, has_other_encoding, walk.scopes, occurrences, BUILTINS, walk.has_star_import,
        bool(packages), possible_modules, walk.links(),
    )


def character_name(char):
    return unicodedata.name(char, None)


def normal_form(spelling):
    return unicodedata.normalize("NFKC", spelling)


def prefix_of_class(name):
    return "_" + name.lstrip("_") if name.strip("_") else ""


def stored_name(name, private_prefix):
    return private_prefix + name if name.startswith("__") and not name.endswith("__") else name


def nonlocal_names(tree):
    """Yields each `nonlocal` statement with each of its names, as it's written and as it's stored."""
    stack = [(tree, "")]
    while stack:
        node, prefix = stack.pop()
        if isinstance(node, ast.ClassDef):
            prefix = prefix_of_class(node.name)
        elif isinstance(node, ast.Nonlocal):
            yield from ((node, name, stored_name(name, prefix)) for name in node.names)
        stack += ((child, prefix) for child in ast.iter_child_nodes(node))


def symbol_table(tree, words):
    """Returns symtable's table, and for each `nonlocal` statement, its names that have no definition.

    symtable refuses a file that has such a name. It may be just the slip that we're looking for, so
    it's taken out of the code that symtable sees.
    """
    code, unbound = bytearray(words.bytes), defaultdict(set)
    while True:
        try:
            return symtable.symtable(code[words.line_starts[0]:].decode(), "<lesson>", "exec"), unbound
        except SyntaxError as error:
            match = re.fullmatch("no binding for nonlocal '(.+)' found", error.msg)
            culprits = match and [
                (node, name) for node, name, stored in nonlocal_names(tree)
                if node.lineno == error.lineno and stored == match[1] and name not in unbound[node]
            ]
            if not culprits:
                raise
        node, culprit = culprits[0]
        unbound[node].add(culprit)

        # The new statement has as many lines and bytes as the old one, so that nothing else moves.
        start, end = words.start(node), words.end(node)
        kept = [words.after(start, name, skip=index).spelling for index, name in enumerate(node.names) if name not in unbound[node]]
        statement = (f"nonlocal {','.join(kept)}" if kept else "pass") + "\\\n" * (node.end_lineno - node.lineno)
        code[start:end] = statement.encode().ljust(end - start)


class Words:
    """A file's identifiers in their original spellings, found by byte offset and the name that the parser gave."""

    def __init__(self, code, first_offset):
        self.bytes = b" " * first_offset + code.encode()
        self.line_starts = [first_offset, *(match.end() for match in re.finditer(b"\n", self.bytes))]
        self.starts, self.sizes, self.f_strings = [], [], {}
        # tokenize breaks a name at a combining mark, such as a Cherokee tone mark, and can take the rest for a number.
        # The compiler doesn't. So tokenize sees `_` for each byte that isn't ASCII, which also makes its columns count bytes.
        plain = re.sub(rb"[\x80-\xff]", b"_", code.encode()).decode()
        for token in tokenize.generate_tokens(io.StringIO(plain).readline):
            if token.type == tokenize.NAME and not iskeyword(token.string):
                self.starts.append(self.line_starts[token.start[0] - 1] + token.start[1])
                self.sizes.append(len(token.string))

    def start(self, node):
        return self.line_starts[node.lineno - 1] + node.col_offset

    def end(self, node):
        return self.line_starts[node.end_lineno - 1] + node.end_col_offset

    def word(self, start, size, name, is_in_string=False):
        spelling, line = self.bytes[start:start + size].decode(), bisect_right(self.line_starts, start)
        assert normal_form(spelling) == name, f"expected {name} on line {line}"
        return Word(spelling, name, start, line, is_in_string)

    def after(self, offset, name, skip=0):
        at = bisect_left(self.starts, offset) + skip
        return self.word(self.starts[at], self.sizes[at], name)

    def before(self, offset, name):
        return self.after(offset, name, skip=-1)

    def in_f_string(self, f_string, line, column, name):
        """Finds a name that tokenize doesn't see. The parser can misplace it, and then the nearest match is used."""
        hint = self.line_starts[min(line, len(self.line_starts)) - 1] + column
        if f_string not in self.f_strings:
            by_name = self.f_strings[f_string] = defaultdict(list)
            for match in WORD.finditer(self.bytes, self.start(f_string), self.end(f_string)):
                by_name[normal_form(match[0].decode())].append((match.start(), len(match[0])))
        start, size = min(self.f_strings[f_string][name], key=lambda place: abs(place[0] - hint))
        return self.word(start, size, name, is_in_string=True)


class Walk:
    """Collects a file's scopes, occurrences and import statements.

    Each visit_ method yields the children to visit, with their contexts, so that a long expression
    can't overflow the stack. It yields them in symtable's order, which is the only way to tell
    apart two scopes on one line.
    """

    def __init__(self, words, tree, table, unbound):
        self.words, self.scopes, self.occurrences, self.has_star_import = words, [], [], False
        self.tables, self.unvisited = [], []
        self.unbound, self.unbound_variables = unbound, set()
        self.import_statements = []
        self.has_lazy_annotations = any(
            isinstance(node, ast.ImportFrom) and node.module == "__future__" and alias.name == "annotations"
            for node in tree.body for alias in getattr(node, "names", [])
        )
        stack = [self.visit_children(tree, Context(self.add_scope(table, ScopeKind.file, None, "")))]
        while stack:
            match next(stack[-1], None):
                case None:
                    stack.pop()
                case (ast.AST() as node, context):
                    visit = getattr(self, f"visit_{type(node).__name__}", self.visit_children)
                    stack.append(iter(visit(node, context) or ()))

    def top_level_names(self):
        return {
            stored_name(each.word.name, self.scopes[each.scope].private_prefix)
            for each in self.occurrences if isinstance(each.role, Role.definition) and each.role.home == 0
        }

    def links(self):
        return Links([], [], [], [], set(), [], {}, {})

    def add_scope(self, table, kind, parent, private_prefix):
        symbols = [] if parent is None else table.get_symbols()
        self.scopes.append(Scope(kind, parent, private_prefix, [each.get_name() for each in symbols if each.is_declared_global()]))
        self.tables.append(table)
        self.unvisited.append(defaultdict(deque))
        for child in table.get_children():
            self.unvisited[-1][child.get_name(), child.get_lineno()].append(child)
        return len(self.scopes) - 1

    def enter(self, node, name, kind, context):
        table = self.unvisited[context.scope][name, node.lineno].popleft()
        prefix = prefix_of_class(name) if kind == ScopeKind.class_body else self.scopes[context.scope].private_prefix
        return context._replace(scope=self.add_scope(table, kind, context.scope, prefix), ready=0)

    def home(self, name, scope):
        """Returns the scope that owns the variable that an assignment in `scope` sets."""
        name = stored_name(name, self.scopes[scope].private_prefix)
        while scope != 0:
            symbol = self.tables[scope].lookup(name)
            if symbol.is_declared_global():
                return 0
            if not symbol.is_free():
                break
            scope = self.scopes[scope].parent
            while self.scopes[scope].kind == ScopeKind.class_body:
                scope = self.scopes[scope].parent
        return scope

    def add(self, word, role, context, origin=Origin.written):
        if word.name not in CLASS_VARIABLES:
            self.occurrences.append(Occurrence(word, role, origin, context.scope, word.start + context.delay))

    def define(self, word, context, ready, origin=Origin.written):
        if word.name not in CLASS_VARIABLES:
            home = self.home(word.name, context.scope)
            # A function that sets an outer variable may be called from anywhere.
            role = Role.definition(home, 0 if self.is_in_function(context.scope, home) else ready + context.delay)
            self.add(word, Role.update if (home, word.name) in self.unbound_variables else role, context, origin)

    def is_in_function(self, scope, home):
        """Is `scope` a function that's inside `home`, or part of one?"""
        while scope != home and self.scopes[scope].kind != ScopeKind.function:
            scope = self.scopes[scope].parent
        return scope != home

    def reorder(self, node, first, last, context):
        """Returns contexts for the text from `first` to `last`, which runs first, and for the part of `node` before that."""
        if context.f_string:
            return context, context
        start, middle, end = self.words.start(node), self.words.start(first), self.words.end(last)
        return context._replace(delay=context.delay + start - middle), context._replace(delay=context.delay + end - middle)

    def word_of(self, node, name, context):
        if context.f_string:
            return self.words.in_f_string(context.f_string, node.lineno, node.col_offset, name)
        return self.words.after(self.words.start(node), name)

    def visit_children(self, node, context):
        return ((child, context) for child in ast.iter_child_nodes(node))

    def visit_Name(self, node, context):
        word = self.word_of(node, node.id, context)
        if isinstance(node.ctx, ast.Store):
            self.define(word, context, context.ready)
        else:
            self.add(word, Role.lookup if isinstance(node.ctx, ast.Load) else Role.update, context)

    def visit_JoinedStr(self, node, context):
        return self.visit_children(node, context._replace(f_string=context.f_string or node))

    def visit_IfExp(self, node, context):
        test, body = self.reorder(node, node.test, node.test, context)
        return [(node.test, test), (node.body, body), (node.orelse, context)]

    def visit_Assign(self, node, context):
        ready = self.words.end(context.f_string or node)
        return self.visit_children(node, context._replace(ready=ready))

    visit_NamedExpr = visit_Assign

    def visit_AnnAssign(self, node, context):
        # `(x): int` neither reads x nor defines it.
        if node.simple or node.value or not isinstance(node.target, ast.Name):
            # `x: int` defines x, but nowhere in the file has it set x.
            yield node.target, context._replace(ready=self.words.end(node) if node.value else len(self.words.bytes))
        yield node.annotation, context._replace(is_unevaluated=self.has_lazy_annotations)
        yield node.value, context

    def visit_AugAssign(self, node, context):
        if isinstance(node.target, ast.Name):
            self.add(self.word_of(node.target, node.target.id, context), Role.update, context)
        else:
            yield node.target, context
        yield node.value, context

    def visit_For(self, node, context):
        return self.visit_children(node, context._replace(ready=self.words.end(context.f_string or node.iter)))

    visit_AsyncFor = visit_comprehension = visit_For

    def visit_withitem(self, node, context):
        return self.visit_children(node, context._replace(ready=self.words.end(node.context_expr)))

    def visit_Global(self, node, context):
        for index, name in enumerate(node.names):
            self.add(self.words.after(self.words.start(node), name, skip=index), Role.declaration, context)
            if name in self.unbound.get(node, ()):
                self.unbound_variables.add((context.scope, name))

    visit_Nonlocal = visit_Global

    def visit_Import(self, node, context):
        self.import_statements.append((node, context))
        for alias in node.names:
            self.define_alias(alias, None if "." in alias.name else alias.name, context)

    def visit_ImportFrom(self, node, context):
        self.import_statements.append((node, context))
        for alias in node.names:
            self.define_alias(alias, sibling_in(node), context)

    def define_alias(self, node, module, context):
        end = self.words.end(node)
        if node.name == "*":
            self.has_star_import = True
        elif node.asname:
            self.define(self.words.before(end, node.asname), context, end, Origin.import_with_as)
        else:
            self.define(self.words.after(self.words.start(node), node.name.split(".")[0]), context, end, Origin.plain_import(module))

    def visit_ExceptHandler(self, node, context):
        if node.name:
            end = self.words.end(node.type)
            self.define(self.words.after(end, node.name), context, end)
        return self.visit_children(node, context)

    def visit_MatchAs(self, node, context):
        if name := node.rest if isinstance(node, ast.MatchMapping) else node.name:
            end = self.words.end(node)
            self.define(self.words.before(end, name), context, end)
        return self.visit_children(node, context)

    visit_MatchStar = visit_MatchMapping = visit_MatchAs

    def visit_ClassDef(self, node, context):
        self.define(self.word_of(node, node.name, context), context, self.words.end(node))
        yield from ((child, context) for child in node.bases + node.keywords + node.decorator_list)
        inside = self.enter(node, node.name, ScopeKind.class_body, context)
        yield from ((child, inside) for child in node.body)

    def visit_FunctionDef(self, node, context):
        self.define(self.word_of(node, node.name, context), context, self.words.end(node))
        yield from ((child, context) for child in node.args.defaults + node.args.kw_defaults)
        for annotation in [*(parameter.annotation for parameter in parameters(node)), node.returns]:
            yield annotation, context._replace(is_unevaluated=self.has_lazy_annotations)
        yield from ((child, context) for child in node.decorator_list)
        inside = self.enter_function(node, node.name, context)
        yield from ((child, inside) for child in node.body)

    visit_AsyncFunctionDef = visit_FunctionDef

    def visit_Lambda(self, node, context):
        # symtable has no scopes for what's in an annotation that Python never evaluates.
        if not context.is_unevaluated:
            yield from ((child, context) for child in node.args.defaults + node.args.kw_defaults)
            yield node.body, self.enter_function(node, "lambda", context)

    def enter_function(self, node, name, context):
        inside = self.enter(node, name, ScopeKind.function, context)
        for parameter in parameters(node):
            self.define(self.word_of(parameter, parameter.arg, inside), inside, self.words.start(context.f_string or node))
        return inside

    def visit_ListComp(self, node, context):
        first, *others = node.generators
        if not context.is_unevaluated:
            loops, body = self.reorder(node, first.target, node, context)
            yield first.iter, loops
            loops = self.enter(node, COMPREHENSIONS[type(node)], ScopeKind.comprehension, loops)
            yield first.target, loops._replace(ready=self.words.start(context.f_string or first.target))
            yield from ((child, loops) for child in [*first.ifs, *others])
            items = [node.value, node.key] if isinstance(node, ast.DictComp) else [node.elt]
            yield from ((child, body._replace(scope=loops.scope)) for child in items)

    visit_SetComp = visit_DictComp = visit_GeneratorExp = visit_ListComp


class LinkWalk(Walk):
    """Also collects the names that may be members, and what leads to their owners."""

    def __init__(self, *arguments):
        self.attributes, self.assignments, self.imports, self.star_imports, self.calls = [], [], [], [], []
        self.values, self.times_set, self.headers, self.updated, self.exports = {}, Counter(), {}, set(), set()
        super().__init__(*arguments)

    def links(self):
        values = {variable: value for variable, value in self.values.items() if variable and self.times_set[variable] == 1}
        return Links(self.attributes, self.assignments, self.imports, self.star_imports, self.exports, self.calls, values, self.headers)

    def stored(self, name, context):
        return stored_name(name, self.scopes[context.scope].private_prefix)

    def variable(self, name, context):
        """Returns the home and the stored name of the variable that an assignment would set."""
        return None if name in CLASS_VARIABLES else (self.home(name, context.scope), self.stored(name, context))

    def reference(self, name, node, context):
        return Reference(name, context.scope, self.words.start(context.f_string or node) + context.delay)

    def define(self, word, context, ready, origin=Origin.written):
        self.times_set[self.variable(word.name, context)] += 1
        super().define(word, context, ready, origin)

    def enter(self, node, name, kind, context):
        inside = super().enter(node, name, kind, context)
        if isinstance(node, ast.ClassDef):
            self.values[self.variable(name, context)] = Value.class_object(inside.scope)
            is_open = bool(node.decorator_list or node.bases or node.keywords)
            self.headers[inside.scope] = Header(self.word_of(node, name, context).spelling, is_open, [])
        elif isinstance(node, (ast.FunctionDef, ast.AsyncFunctionDef)):
            self.add_function(node, context, inside)
        return inside

    def add_function(self, node, context, inside):
        args = node.args
        by_keyword = [Parameter(each.arg, at) for at, each in enumerate(args.args, len(args.posonlyargs))]
        by_keyword += (Parameter(each.arg, None) for each in args.kwonlyargs)
        is_open = bool(node.decorator_list or args.kwarg)
        self.headers[inside.scope] = Header(self.word_of(node, node.name, context).spelling, is_open, by_keyword)
        self.values[self.variable(node.name, context)] = Value.function(inside.scope)

        is_static = any(isinstance(each, ast.Name) and each.id == "staticmethod" for each in node.decorator_list)
        positional = args.posonlyargs + args.args
        if self.scopes[context.scope].kind == ScopeKind.class_body and positional and not is_static:
            self.values[self.variable(positional[0].arg, inside)] = Value.instance(context.scope)

    def note_exports(self, targets, value, context):
        names = (each for target in targets for each in ast.walk(target) if isinstance(each, ast.Name))
        if context.scope == 0 and value and any(each.id == "__all__" and isinstance(each.ctx, ast.Store) for each in names):
            constants = (each.value for each in ast.walk(value) if isinstance(each, ast.Constant))
            self.exports.update(normal_form(each) for each in constants if isinstance(each, str) and each.isidentifier())

    def visit_Assign(self, node, context):
        self.note_exports(node.targets, node.value, context)
        return super().visit_Assign(node, context)

    def visit_AnnAssign(self, node, context):
        self.note_exports([node.target], node.value, context)
        # `x: int` defines x, but doesn't set it.
        if node.simple and not node.value:
            self.times_set[self.variable(node.target.id, context)] -= 1
        return super().visit_AnnAssign(node, context)

    def visit_AugAssign(self, node, context):
        if isinstance(node.op, ast.Add):
            self.note_exports([node.target], node.value, context)
        self.updated.add(node.target)
        if isinstance(node.target, ast.Name):
            self.times_set[self.variable(node.target.id, context)] += 1
        return super().visit_AugAssign(node, context)

    def visit_Attribute(self, node, context):
        if context.f_string:
            word = self.words.in_f_string(context.f_string, node.end_lineno, node.end_col_offset - len(node.attr.encode()), node.attr)
        else:
            word = self.words.before(self.words.end(node), node.attr)
        receiver = self.reference(node.value.id, node, context) if isinstance(node.value, ast.Name) else None
        if isinstance(node.ctx, ast.Store) and node not in self.updated:
            self.assignments.append(Assignment(receiver, word, self.stored(node.attr, context)))
        elif receiver:
            self.attributes.append(Attribute(receiver, word))
        return self.visit_children(node, context)

    def visit_Call(self, node, context):
        callee, attribute = node.func, None
        if isinstance(callee, ast.Attribute):
            callee, attribute = callee.value, self.stored(callee.attr, context)
        keywords = [self.word_of(each, each.arg, context) for each in node.keywords if each.arg]
        if keywords and isinstance(callee, ast.Name):
            count = sum(not isinstance(each, ast.Starred) for each in node.args)
            self.calls.append(Call(self.reference(callee.id, node, context), attribute, count, keywords))
        return self.visit_children(node, context)

    def visit_Import(self, node, context):
        for alias in node.names:
            if "." not in alias.name:
                self.values[self.variable(alias.asname or alias.name, context)] = Value.module(alias.name)
        return super().visit_Import(node, context)

    def visit_ImportFrom(self, node, context):
        for alias in node.names:
            if alias.name == "*":
                self.star_imports.append(sibling_in(node))
            elif sibling_in(node):
                name, word = alias.asname or alias.name, self.word_of(alias, alias.name, context)
                self.imports.append(Import(node.module, word, self.reference(name, alias, context), bool(alias.asname)))
                self.values[self.variable(name, context)] = Value.imported(node.module, self.stored(alias.name, context))
        return super().visit_ImportFrom(node, context)


def define_own_modules(walk):
    """In a package, an import from `.card` defines `card` at the top level, unless the file does."""
    defined = walk.top_level_names()
    for node, context in walk.import_statements:
        match node:
            case ast.ImportFrom(level=1, module=str(module)) if (name := module.split(".")[0]) not in defined:
                ready = 0 if walk.is_in_function(context.scope, 0) else walk.words.end(node)
                walk.add(walk.word_of(node, name, context), Role.definition(0, ready), Context(0), Origin.plain_import(sibling_in(node)))


def modules_that_may_load(walk, packages):
    """Loading `unit.card` sets `card` in the package `unit`, whatever the import itself defines."""
    def in_package(path):
        return {inner for outer, inner in pairwise(path.split(".")) if outer in packages}

    names = set()
    for node, _ in walk.import_statements:
        for alias in node.names:
            if isinstance(node, ast.Import):
                names |= in_package(alias.name)
            elif node.level == 1:
                names.add((node.module or alias.name).split(".")[0])
            elif node.module:
                names |= in_package(f"{node.module}.{alias.name}")
    return names


def sibling_in(statement):
    """Returns the module that a `from` import names, if that could be a sibling."""
    return statement.module if statement.level <= 1 and statement.module and "." not in statement.module else None


def parameters(function):
    args = function.args
    return [each for each in [*args.posonlyargs, *args.args, args.vararg, args.kwarg, *args.kwonlyargs] if each]
