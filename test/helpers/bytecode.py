"""Learns which variable each name means from the code that Python 3.11 compiles.

It shares nothing with src/outline.py or src/names.stet, so it can judge them.
"""
import dis
import re
from collections import namedtuple
from inspect import CO_OPTIMIZED, CO_VARARGS, CO_VARKEYWORDS
from itertools import count
from types import CodeType

# A scope is a path: () for the file, and (2, 0) for the first scope inside the file's third.
# The name is as Python stores it, such as _Quiz__x.
Variable = namedtuple("Variable", "scope name")

# `kind` is "load", "update" or "define". `scope` is where the access is written, and `function` is the
# innermost function around it, or else the file. `constant` is the last one that was loaded before it.
Access = namedtuple("Access", "kind variable scope function line constant")

NAME_OPERATION = re.compile("(LOAD|STORE|DELETE)_(FAST|DEREF|CLASSDEREF|GLOBAL|NAME)")


def parameters(code):
    named = code.co_argcount + code.co_kwonlyargcount
    return code.co_varnames[:named + bool(code.co_flags & CO_VARARGS) + bool(code.co_flags & CO_VARKEYWORDS)]


def is_function(code):
    return code.co_flags & CO_OPTIMIZED and not code.co_name.endswith(("comp>", "genexpr>"))


def accesses(code, scope=(), function=(), cells={}):
    """Yields each access to a variable, in the order that they run within each function.

    `cells` has the owners of the enclosing functions' variables.
    """
    instructions = [each for each in dis.get_instructions(code) if each.opname != "EXTENDED_ARG"]
    assigned = {each.argval for each in instructions if each.opname in ("STORE_NAME", "DELETE_NAME")}
    if code.co_flags & CO_OPTIMIZED:
        cells = cells | dict.fromkeys(code.co_cellvars, scope)

    def owner(storage, name):
        if storage.endswith("DEREF"):
            return cells[name]
        return scope if storage == "FAST" or (storage == "NAME" and name in assigned) else ()

    for name in parameters(code):
        yield Access("define", Variable(scope, name), scope, function, code.co_firstlineno, None)

    children, uncalled, constant = ((*scope, index) for index in count()), {}, None
    for previous, each in zip(instructions, instructions[1:]):
        if isinstance(each.argval, CodeType):
            child = next(children)
            if is_function(each.argval):
                yield from accesses(each.argval, child, child, cells)
            else:
                # A class or a comprehension runs when it's called, after its bases or its first iterable.
                uncalled[each.positions] = accesses(each.argval, child, function, cells)
        elif each.opname == "CALL":
            yield from uncalled.pop(each.positions, ())
        elif each.opname == "LOAD_CONST":
            constant = each.argval
        elif match := NAME_OPERATION.fullmatch(each.opname):
            is_update = match[1] == "DELETE" or (previous.opname == "BINARY_OP" and previous.argrepr.endswith("="))
            kind = "load" if match[1] == "LOAD" else "update" if is_update else "define"
            variable = Variable(owner(match[2], each.argval), each.argval)
            yield Access(kind, variable, scope, function, each.positions.lineno, constant)
    assert not uncalled
