#!/usr/bin/env python3
"""Compares the whole report and patch with a model, on lessons that have every kind of scope.

The model puts a probe in place of each use: a tuple of all the lesson's names, and one builtin. Then
it compiles the lesson, and reads which variable each name would mean there.
"""
import ast
import re
import unicodedata
import warnings
from collections import Counter, defaultdict, namedtuple
from itertools import combinations

from helpers.bytecode import Variable, accesses
from helpers.fitting import fits, is_mixed, looks_same
from helpers.program import findings_in, patch_files
from helpers.random_lessons import FAMILIES, lessons
from helpers.seed import seeded_rng

NAMES = {name for family in FAMILIES for name in family}
BUILTIN = Variable((), "len")

# What the model assigns in place of an annotation that has no value.
UNSET = "unset"

IN_STRING = "a patch never changes a string"
DECLARATION = "a declaration changes what other names mean"
OTHER_SCOPE = "updating it here needs a `global` or a `nonlocal`"
ALSO_NONLOCAL = "a `nonlocal` has the same spelling, and has to change with it"
TOO_EARLY = "it's defined or declared only further on"
COINCIDENCE = "many words are one slip from a builtin, so this may be a coincidence"
SUPPLIED = "isn't defined either, so other code may supply both"
UNCHECKED = "check the spelling of its import first"

# `kind` is "lookup", "f-string", "update", "global" or "nonlocal". The column counts from 1.
Use = namedtuple("Use", "kind name line column")

# A probe's place among the lesson's accesses, and the variable that each name would mean there.
Probe = namedtuple("Probe", "index scope function variables")

# A probe can't be called, but no lesson is ever run.
warnings.simplefilter("ignore", SyntaxWarning)


class Prober(ast.NodeTransformer):
    """Puts in the probes. The updates and declarations in `inert` are left with no effect on scopes."""

    def __init__(self, source, inert):
        self.lines, self.inert, self.uses = source.encode().split(b"\n"), inert, []
        self.names = sorted(NAMES & {*re.findall(r"\w+", source), BUILTIN.name})
        self.declarations, self.is_in_string = [], False

    def probe(self, kind, name, node, skip=0):
        self.uses.append(Use(kind, name, node.lineno, len(self.lines[node.lineno - 1][:node.col_offset].decode()) + skip + 1))
        items = [ast.Constant(f"probe {len(self.uses) - 1}"), *(ast.Name(each, ast.Load()) for each in self.names)]
        return ast.Tuple(items, ast.Load())

    def visit_Name(self, node):
        kind = "f-string" if self.is_in_string else "lookup"
        return self.probe(kind, node.id, node) if isinstance(node.ctx, ast.Load) else node

    def visit_JoinedStr(self, node):
        self.is_in_string = True
        self.generic_visit(node)
        self.is_in_string = False
        return node

    def update(self, target):
        probe = ast.Expr(self.probe("update", target.id, target))
        return [probe] if self.uses[-1] in self.inert else [probe, ast.Delete([ast.Name(target.id, ast.Del())])]

    def visit_Delete(self, node):
        return self.update(node.targets[0])

    def visit_AugAssign(self, node):
        return [*self.update(node.target), ast.Expr(self.visit(node.value))]

    def visit_AnnAssign(self, node):
        # Python compiles nothing for `x: int` in a function, so both of its parts are written out.
        annotation = ast.Expr(self.visit(node.annotation))
        assignment = ast.copy_location(ast.Assign([node.target], self.visit(node.value) if node.value else ast.Constant(UNSET)), node)
        # No variable is its own type, so the annotation counts as first. Otherwise its probe ends UNSET's reach.
        return [annotation, assignment] if node.value else [assignment, annotation]

    def visit_Global(self, node):
        kind = type(node).__name__.lower()
        probe = self.probe(kind, node.names[0], node, skip=len(kind) + 1)
        if self.uses[-1] not in self.inert:
            self.declarations.append(node)
        return ast.Expr(probe)

    visit_Nonlocal = visit_Global

    def visit_Module(self, node):
        # Python wants a scope's declarations before its probes.
        outer, self.declarations = self.declarations, []
        self.generic_visit(node)
        node.body[:0], self.declarations = self.declarations, outer
        return node

    def visit_FunctionDef(self, node):
        # Decorators run first. Left in place, they'd give the parameters their line.
        decorators, node.decorator_list = node.decorator_list, []
        return [*(ast.Expr(self.visit(each)) for each in decorators), self.visit_Module(node)]

    visit_ClassDef = visit_FunctionDef


def probe_lesson(source, inert=()):
    """Returns each use's probe, and each variable's definitions with their places among the accesses."""
    prober = Prober(source, inert)
    found = list(accesses(compile(ast.fix_missing_locations(prober.visit(ast.parse(source))), "<lesson>", "exec")))
    probes, definitions = {}, defaultdict(list)
    for index, each in enumerate(found):
        if each.kind == "define":
            definitions[each.variable].append((index, each))
        elif match := re.fullmatch(r"probe (\d+)", str(each.constant)):
            variables = dict(zip(prober.names, (load.variable for load in found[index:index + len(prober.names)])))
            probes.setdefault(prober.uses[int(match[1])], Probe(index, each.scope, each.function, variables))
    return probes, dict(definitions)


class Model:
    def __init__(self, source):
        # An update or a nonlocal is only a use, so one that has no definition mustn't hide an outer variable.
        probes, definitions = probe_lesson(source)
        inert = {use for use, probe in probes.items() if use.kind != "global" and probe.variables[use.name] not in definitions}
        self.source, (self.probes, self.definitions) = source, probe_lesson(source, inert)
        self.strays = sorted(filter(self.is_stray, self.probes), key=lambda use: (use.line, use.column))

    def has_stray_local(self):
        """Python forbids a `:=` that sets a comprehension's loop variable, but misses one that's nested before the loop.

        That leaves the function a local that nothing assigns, and no rule says whether it hides an outer variable.
        """
        return any(each.scope and each not in self.definitions for probe in self.probes.values() for each in probe.variables.values())

    def visible(self, probe):
        return {name: each for name, each in probe.variables.items() if each in self.definitions or each == BUILTIN}

    def is_stray(self, use):
        return not any(name == use.name or fits(use.name, name) for name in self.visible(self.probes[use]))

    def mention(self, name, variable):
        """A name and the line of its first definition, which is 0 for a builtin."""
        return name, min((each.line for _, each in self.definitions.get(variable, ()) if each.line), default=0)

    def pairs(self):
        pairs = {pair for probe in self.probes.values() for pair in combinations(self.visible(probe).items(), 2)}
        return Counter(frozenset([self.mention(*a), self.mention(*b)]) for a, b in pairs if looks_same(a[0], b[0]))

    def obstacles(self, use, name):
        probe = self.probes[use]
        meant = probe.variables[name]
        declared_on = [
            other.line for other, there in self.probes.items()
            if other.kind in ("global", "nonlocal") and other.name == name and there.scope == probe.scope
        ]
        nonlocals = {there.variables[other.name].name for other, there in self.probes.items() if other.kind == "nonlocal"}
        definitions = self.definitions.get(meant, [])
        runs_with_owner = len(probe.function) <= len(meant.scope)
        may_be_set = any(
            index < probe.index or each.function != probe.function for index, each in definitions if each.constant != UNSET
        )
        applies = {
            IN_STRING: use.kind == "f-string",
            DECLARATION: use.kind in ("global", "nonlocal"),
            OTHER_SCOPE: use.kind == "update" and not (definitions and (meant.scope == probe.scope or declared_on)),
            ALSO_NONLOCAL: use.kind == "update" and probe.variables[use.name].name in nonlocals,
            TOO_EARLY: any(line > use.line for line in declared_on) or (definitions and runs_with_owner and not may_be_set),
            COINCIDENCE: not definitions and not looks_same(use.name, name),
        }
        reasons = [reason for reason in applies if applies[reason]]
        if not reasons and self.strays and not looks_same(use.name, name):
            return [f"{self.strays[0].name} on line {self.strays[0].line} {SUPPLIED}"]
        lines = self.source.split("\n")
        is_imported = any(each.line and re.fullmatch(r" *(from \S+ )?import \S+", lines[each.line - 1]) for _, each in definitions)
        if not reasons and is_imported and is_mixed(name):
            return [UNCHECKED]
        return reasons

    def suspects(self):
        """Yields each flagged use, the definitions that fit it, and the advice that would be true."""
        for use, probe in self.probes.items():
            visible = self.visible(probe)
            fitting = sorted(self.mention(*each) for each in visible.items() if fits(use.name, each[0]))
            if use.name in visible or not fitting:
                continue
            if len(fitting) > 1:
                yield use, fitting, [f"no correction: {len(fitting)} definitions fit"]
            else:
                [(name, _)] = fitting
                yield use, fitting, [f"correction by hand: {name} ({reason})" for reason in self.obstacles(use, name)] or [f"correction: {name}"]


def differing_rows(one, other):
    return "".join(
        f"    {name[:at]}[{name[at]}]{name[at + 1:]}  U+{ord(name[at]):04X} {unicodedata.name(name[at])}\n"
        for at in range(len(one)) if one[at] != other[at] for name in (one, other)
    )


def read_findings(findings):
    """Returns the reported pairs and uses. Checks that each lookalike's differing characters are shown."""
    pairs, uses = Counter(), {}
    for finding in findings:
        name, line, column, mentions = finding.name, finding.line, finding.column, []
        for other, at, wording, rows in re.findall(r"(\S+) \((?:line (\d+)|built in)\)(.*)\n((?:    .*\n)*)", f"{finding.title}\n{finding.details}"):
            mentions.append((other, int(at or 0)))
            assert ("one slip away" in wording) != looks_same(name, other), wording
            assert not looks_same(name, other) or rows == differing_rows(name, other), rows
        if finding.title.startswith(f"{name} looks like"):
            assert mentions[0][1] <= line, "a pair is reported at its later definition"
            pairs[frozenset([(name, line), *mentions])] += 1
        else:
            assert (name, line, column) not in uses, "a use is reported once"
            uses[name, line, column] = sorted(mentions), finding.advice
    return pairs, uses


def check(model, after, findings):
    pairs, uses = read_findings(findings)
    assert pairs == model.pairs(), f"missed the pairs {model.pairs() - pairs}, and added {pairs - model.pairs()}"

    lines = model.source.split("\n")
    for use, fitting, true_advice in sorted(model.suspects(), key=lambda each: -each[0].column):
        mentions, advice = uses.pop((use.name, use.line, use.column), (None, None))
        assert mentions == fitting and advice in true_advice, f"{use} got {mentions} and {advice}, not {fitting} and {true_advice}"
        if advice.startswith("correction:"):
            text, start = lines[use.line - 1], use.column - 1
            lines[use.line - 1] = text[:start] + fitting[0][0] + text[start + len(use.name):]
    assert not uses, f"{uses} shouldn't be flagged"
    assert after == "\n".join(lines), f"it was patched wrongly:\n{after}"


texts = lessons(seeded_rng(), 1000)
report, patched = patch_files(texts, "lessons")
findings, unjudged = findings_in(report), []
for file, before in texts.items():
    if (model := Model(before)).has_stray_local():
        unjudged.append(file)
        continue
    try:
        check(model, patched[file], findings[file])
    except AssertionError as error:
        raise SystemExit(f"{file}: {error}\n{before}")

assert len(unjudged) <= 3, f"the model has no answer for {unjudged}"
for wording in ["looks like", "  correction:", "definitions fit", IN_STRING, DECLARATION, OTHER_SCOPE, ALSO_NONLOCAL, TOO_EARLY, COINCIDENCE, SUPPLIED, UNCHECKED]:
    assert wording in report, f"no lesson gave '{wording}'"
