#!/usr/bin/env python3
"""Compares the report and patch for --members with a model, and names each course's files in two orders.

The model reads the syntax tree, and shares nothing with src/outline.py. Set SEED to try other courses.
"""
import ast
import re
from collections import defaultdict, namedtuple
from itertools import combinations

from helpers.fitting import fits, is_mixed, looks_same
from helpers.program import apply_patch, findings_in, read_files, run, write_files
from helpers.random_courses import MODULES, course
from helpers.seed import seeded_rng

# A member's `variable` is its scope and name, or None. `position` is for a parameter.
Member = namedtuple("Member", "name line column variable position", defaults=[None])
Owner = namedtuple("Owner", "name module members is_open")

# `end` counts the bytes to the end of the word in its line. `parent` is the keyword's call, or the import's alias.
Use = namedtuple("Use", "scope owner name line end parent is_in_string")

FUNCTIONS = (ast.FunctionDef, ast.Lambda)

UNCHECKED = "check the spelling of its import first"


class Scope:
    def __init__(self, module, node, parent):
        self.module, self.node, self.parent = module, node, parent
        self.defined, self.settings, self.written = {}, defaultdict(list), set()

    def define(self, name, line, column, value=None, is_set=True):
        self.defined[name] = min(self.defined.get(name, (line, column)), (line, column))
        self.settings[name] += [value] * is_set
        if not value or value[0] not in ("module", "from"):
            self.written.add(name)

    def home(self, name):
        scope = self
        while scope and not (name in scope.defined and (scope is self or not isinstance(scope.node, ast.ClassDef))):
            scope = scope.parent
        return scope

    def is_inside(self, outer):
        return self is outer or bool(self.parent and self.parent.is_inside(outer))

    def members(self):
        return [Member(name, *place, (self, name)) for name, place in self.defined.items()]


class Model:
    """One folder. Those that are checked in the same run share `set_anywhere`."""

    def __init__(self, texts, set_anywhere):
        self.texts, self.set_anywhere, self.nodes, self.files = texts, set_anywhere, [], {}
        for module, text in texts.items():
            self.files[module] = Scope(module, ast.parse(text), None)
            self.visit(self.files[module].node, self.files[module], None, False)
        self.assigned = [
            (node, scope) for node, scope, parent, _ in self.nodes
            if isinstance(node, ast.Attribute) and isinstance(node.ctx, ast.Store) and not isinstance(parent, ast.AugAssign)
        ]
        self.classes = {scope for _, scope, _, _ in self.nodes if isinstance(scope.node, ast.ClassDef)}
        set_anywhere.update([node.attr for node, _ in self.assigned], *(each.defined for each in self.classes))

    def visit(self, node, scope, parent, is_in_string):
        self.nodes.append((node, scope, parent, is_in_string))
        inner = scope
        if isinstance(node, (*FUNCTIONS, ast.ClassDef)):
            inner = Scope(scope.module, node, scope)
            if not isinstance(node, ast.Lambda):
                scope.define(node.name, node.lineno, node.col_offset, ("callable", inner))
        elif isinstance(node, ast.arg):
            is_method = isinstance(scope.node, ast.FunctionDef) and isinstance(scope.parent.node, ast.ClassDef)
            is_self = is_method and [node] == (parent.posonlyargs + parent.args)[:1] and "staticmethod" not in map(ast.unparse, scope.node.decorator_list)
            scope.define(node.arg, node.lineno, node.col_offset, ("self", scope.parent) if is_self else None)
        elif isinstance(node, ast.Name) and isinstance(node.ctx, ast.Store):
            if isinstance(parent, ast.AugAssign):
                scope.settings[node.id].append(None)
            else:
                scope.define(node.id, node.lineno, node.col_offset, is_set=not isinstance(parent, ast.AnnAssign))
        elif isinstance(node, ast.alias) and node.name != "*":
            value = ("module", node.name) if isinstance(parent, ast.Import) else ("from", self.source_of(parent), node.name)
            scope.define(node.asname or node.name.split(".")[0], node.lineno, node.col_offset, value)
        for child in ast.iter_child_nodes(node):
            is_outside = child in getattr(node, "decorator_list", []) + getattr(node, "bases", [])
            self.visit(child, scope if is_outside else inner, node, is_in_string or isinstance(node, ast.JoinedStr))

    def source_of(self, statement):
        return statement.module if statement.level <= 1 and statement.module in MODULES else None

    def follow(self, home, name, steps=0):
        match home.settings[name] if home and name in home.defined and steps < 100 else []:
            case [("from", module, other)]:
                return module and self.follow(self.files[module], other, steps + 1)
            case [("module", module)]:
                return ("sibling", self.files[module]) if module in MODULES else None
            case [value]:
                return value

    def lead(self, node, scope):
        if not isinstance(node, ast.Name):
            return None
        home = scope.home(node.id)
        if home is scope and scope in self.classes and node.lineno <= scope.defined[node.id][0] and node.id in self.files[scope.module].defined:
            return None
        return self.follow(home, node.id)

    def is_open(self, scope):
        match scope.node:
            case ast.FunctionDef(decorator_list=decorators, args=args):
                return bool(decorators or args.kwarg)
            case ast.ClassDef(decorator_list=decorators, bases=bases, keywords=keywords) if decorators or bases or keywords:
                return True
        return "__getattr__" in scope.defined

    def sibling(self, scope):
        return Owner(scope.module, scope.module, scope.members(), self.is_open(scope))

    def instance(self, scope):
        members = scope.members() + [
            Member(node.attr, node.lineno, node.col_offset, (scope, node.attr) if node.attr in scope.defined else None)
            for node, where in self.assigned if self.lead(node.value, where) == ("self", scope)
        ]
        first = {}
        for each in sorted(members, key=lambda each: (each.line, each.column)):
            first.setdefault(each.name, each)
        return Owner(scope.node.name, scope.module, list(first.values()), self.is_open(scope))

    def called(self, call, where):
        target = self.lead(call.func, where)
        if isinstance(call.func, ast.Attribute) and (module := self.lead(call.func.value, where)) and module[0] == "sibling":
            target = self.follow(module[1], call.func.attr)
        if not target or target[0] != "callable":
            return None
        scope = function = target[1]
        if scope in self.classes:
            match scope.settings["__init__"]:
                case [("callable", function)]: pass
                case _: return None
        args = function.node.args
        positional = (args.posonlyargs + args.args)[scope is not function:]
        members = [
            Member(each.arg, each.lineno, each.col_offset, (function, each.arg), positional.index(each) if each in positional else None)
            for each in positional + args.kwonlyargs if each not in args.posonlyargs
        ]
        return Owner(scope.node.name, scope.module, members, self.is_open(scope) or self.is_open(function))

    def uses(self):
        for node, scope, parent, is_in_string in self.nodes:
            if isinstance(node, ast.Attribute) and (node, scope) not in self.assigned:
                match self.lead(node.value, scope):
                    case ("sibling" | "self" as kind, target):
                        owner = self.sibling(target) if kind == "sibling" else self.instance(target)
                        yield Use(scope, owner, node.attr, node.lineno, node.end_col_offset, None, is_in_string)
            elif isinstance(node, ast.alias) and isinstance(parent, ast.ImportFrom) and self.source_of(parent):
                yield Use(scope, self.sibling(self.files[parent.module]), node.name, node.lineno, node.col_offset + len(node.name.encode()), node, False)
            elif isinstance(node, ast.keyword) and node.arg and isinstance(parent, ast.Call) and (owner := self.called(parent, scope)):
                yield Use(scope, owner, node.arg, node.lineno, node.col_offset + len(node.arg.encode()), parent, is_in_string)

    def is_open_to(self, use):
        is_dynamic = any(re.search(r"import \*|setattr|vars", self.texts[each]) for each in (use.owner.module, use.scope.module))
        return use.owner.is_open or is_dynamic or (not isinstance(use.parent, ast.Call) and use.name in self.set_anywhere)

    def fitting(self, name, owner):
        if name.startswith("__") or name in [each.name for each in owner.members]:
            return []
        return [each for each in owner.members if not each.name.startswith("__") and fits(name, each.name)]

    def is_reported(self, use):
        return any(looks_same(use.name, each.name) or not self.is_open_to(use) for each in self.fitting(use.name, use.owner))

    def in_doubt(self):
        imports = [use for use in self.uses() if isinstance(use.parent, ast.alias) and use.parent.asname in (None, use.name)]
        found = {(use.scope, use.name) for use in imports if not use.parent.asname and self.is_reported(use)}
        for _ in imports:
            found |= {(use.scope, use.name) for use in imports if (self.files[use.owner.module], use.name) in found}
        return found

    def is_unchecked(self, variable):
        """Is it a mixed name that an import without `as` sets, and that the import's sibling doesn't define for itself?"""
        scope, name = variable or (None, "")
        sources = [
            self.source_of(parent) if isinstance(parent, ast.ImportFrom) else node.name for node, where, parent, _ in self.nodes
            if isinstance(node, ast.alias) and where is scope and not node.asname and node.name.split(".")[0] == name
        ]
        return is_mixed(name) and not all(each in MODULES and name in self.files[each].written for each in sources)

    def new_name(self, use, doubts):
        """Returns the lookalike that an import without `as` would be corrected to."""
        if isinstance(use.parent, ast.alias) and not use.parent.asname and not self.is_open_to(use):
            match self.fitting(use.name, use.owner):
                case [meant] if looks_same(use.name, meant.name) and meant.variable not in doubts:
                    return meant.name

    def waits(self, use):
        return self.is_unchecked(self.fitting(use.name, use.owner)[0].variable)

    def disturbs(self, use, doubts, corrected):
        """Would renaming the import's variable affect another name? `corrected` has the scopes and names of patched variables.

        These courses have no `global`, and no `import *` from a sibling. test/no_harm_to_imports.py has both.
        """
        scope, new = use.scope, self.new_name(use, doubts)
        alike = [each for each in self.uses() if each.scope is scope and self.new_name(each, doubts) == new]
        siblings = {each.owner.module for each in alike}
        names = corrected + [(where, node.id) for node, where, _, _ in self.nodes if isinstance(node, ast.Name)]
        meaning_it = [name for where, name in names if name == use.name and where.home(name) is scope]
        if meaning_it or len(scope.settings[use.name]) > sum(each.name == use.name and self.waits(each) == self.waits(use) for each in alike):
            return True
        if len(siblings) > 1 and len({each.name for each in alike}) > 1:
            return True
        if scope.parent is None and (scope.module, use.name) in self.borrowed():
            return True
        if new in scope.defined:
            return [("from", each, new) for each in siblings] != scope.settings[new]
        return any(name == new and where.is_inside(scope) and where.home(new) is scope.home(new) is not None for where, name in names)

    def borrowed(self):
        for node, scope, parent, _ in self.nodes:
            if isinstance(node, ast.alias) and isinstance(parent, ast.ImportFrom):
                yield self.source_of(parent), node.name
            elif isinstance(node, ast.Attribute) and isinstance(node.value, ast.Name):
                match self.lead(node.value, scope):
                    case ("sibling", target):
                        yield target.module, node.attr
                    case None:
                        yield node.value.id, node.attr

    def advice(self, use, doubts, corrected):
        meant, *others = self.fitting(use.name, use.owner)
        if self.is_open_to(use):
            return f"no correction: {use.owner.name} may have other members"
        if others:
            return f"no correction: {len(others) + 1} definitions fit"
        if meant.variable in doubts:
            return f"no correction: mend the import of {meant.name} first"
        given = 0
        if isinstance(call := use.parent, ast.Call):
            given += meant.position in range(sum(not isinstance(each, ast.Starred) for each in call.args))
            given += sum(each.arg == meant.name or self.fitting(each.arg, use.owner) == [meant] for each in call.keywords if each.arg)
        reasons = {
            "a patch never changes a string": use.is_in_string,
            "only a lookalike of a member is patched": not looks_same(use.name, meant.name),
            "it also names a variable here": self.new_name(use, doubts) and self.disturbs(use, doubts, corrected),
            "the call would give it twice": given > 1,
            UNCHECKED: self.waits(use),
        }
        return next((f"correction by hand: {meant.name} ({each})" for each in reasons if reasons[each]), f"correction: {meant.name}")

    def column(self, module, line, offset):
        return len(self.texts[module].split("\n")[line - 1].encode()[:offset].decode()) + 1

    def findings(self, module, plain):
        """Adds to and amends `plain`, which has the findings that a run without --members gave."""
        doubts, found = self.in_doubt(), []
        scopes = {
            (node.lineno, self.column(module, node.lineno, node.col_offset)): scope
            for node, scope, _, _ in self.nodes if isinstance(node, ast.Name) and scope.module == module
        }
        for line, column, title, mentions, advice in plain:
            if match := re.match(r"correction(?: by hand)?: (\S+)", advice):
                variable = scopes[line, column].home(match[1]), match[1]
                if variable in doubts:
                    advice = f"no correction: mend the import of {match[1]} first"
                elif UNCHECKED in advice and not self.is_unchecked(variable):
                    advice = f"correction: {match[1]}"
            found.append((line, column, title, mentions, advice))

        corrected = [(scopes[line, column], advice.split()[1]) for line, column, _, _, advice in found if advice.startswith("correction: ")]
        for use in self.uses():
            if use.scope.module == module and self.is_reported(use):
                file = "" if use.owner.module == module else f"{use.owner.module}.py "
                title = f"{use.name} isn't {'a parameter of' if isinstance(use.parent, ast.Call) else 'defined in'} {use.owner.name}"
                mentions = [f"{each.name} ({file}line {each.line})" for each in self.fitting(use.name, use.owner)]
                found.append((use.line, self.column(module, use.line, use.end) - len(use.name), title, mentions, self.advice(use, doubts, corrected)))

        for scope in self.classes:
            for a, b in combinations(self.instance(scope).members if scope.module == module else [], 2):
                if looks_same(a.name, b.name) and not (a.variable and b.variable) and not a.name.startswith("__"):
                    text = self.texts[module].split("\n")[b.line - 1]
                    column = text.rindex(b.name, 0, text.index("(") if "def " in text else None) + 1
                    title = f"{b.name} looks like {a.name} (line {a.line}), but is a different name"
                    found.append((b.line, column, title, [], "no correction: both are defined, so rename one by hand"))
        return found


def summary(finding):
    mentions = re.findall(r"(?m)^  (\S+ \(.*?\)) (?:looks|is one)", finding.details)
    return finding.line, finding.column, finding.title, mentions, finding.advice


def findings_and_patch(*args):
    outcome = run("--patch", *args, exit_codes=(0, 1))
    return {file: list(map(summary, findings)) for file, findings in findings_in(outcome.stderr).items()}, outcome.stdout


def patched(text, findings):
    lines = text.split("\n")
    for line, column, title, _, advice in sorted(findings, reverse=True):
        if advice.startswith("correction: "):
            lines[line - 1] = lines[line - 1][:column - 1] + advice.split()[1] + lines[line - 1][column - 1 + len(title.split()[0]):]
    return "\n".join(lines)


rng, seen = seeded_rng(), ""
groups = [{f"{group}/{index}": course(rng) for index in range(rng.choice([1, 1, 4]))} for group in range(150)]
for group in groups:
    for folder, texts in group.items():
        write_files({f"{folder}/{module}.py": text for module, text in texts.items()})

plain, _ = findings_and_patch(".")
for group in groups:
    files = [f"./{folder}/{module}.py" for folder in group for module in MODULES]
    findings, patch = findings_and_patch("--members", *files)
    assert findings_and_patch("--members", *rng.sample(files, len(files)))[0] == findings, f"the order of {files} matters"
    apply_patch(patch)
    new_texts = read_files(files)
    seen += repr(findings)

    set_anywhere = set()
    for folder, model in {folder: Model(texts, set_anywhere) for folder, texts in group.items()}.items():
        for module, text in model.texts.items():
            file = f"./{folder}/{module}.py"
            got, expected, after = findings.get(file, []), model.findings(module, plain.get(file, [])), new_texts[file]
            context = f"in {file} of\n" + "".join(f"# {name}.py\n{each}" for name, each in model.texts.items())
            assert sorted(got) == sorted(expected), f"{[it for it in got if it not in expected]}, not {[it for it in expected if it not in got]}, {context}"
            assert got == sorted(got, key=lambda each: each[:2]), f"the findings are out of order {context}"
            assert after == patched(text, expected), f"the patch is wrong {context}"
            compile(after, file, "exec")

for wording in ["defined in words", "defined in Card", "a parameter of", "other members", "definitions fit", "mend the", "a string", "also names", "only a lookalike", "twice", UNCHECKED]:
    assert wording in seen, f"no course gave '{wording}'"
