"""Runs the part of JavaScript that src/wall.js is written in, so that its test needs no browser.

Any other syntax is refused with a SyntaxError, and so is never guessed at. Values are Python's own,
with None for both null and undefined, and a dict for an object literal.
"""
import re
from collections import ChainMap, deque

TOKEN = re.compile(r'\s+|//[^\n]*|("[^"\\\n]*"|\w+|[=!]==|=>|\|\||&&|[=!]=|\S)')
LITERALS = {"true": True, "false": False, "null": None}
BINARY_LEVELS = [["||"], ["&&"], ["===", "!=="]]


class Thrown(Exception):
    """A JavaScript exception."""


class Returned(Exception):
    """Carries a `return` out to its function."""


class Parser:
    """Makes a tree of tuples, each of which begins with the name of an Engine method."""

    def __init__(self, source):
        self.tokens = deque([token for token in TOKEN.findall(source) if token] + ["<end>"])

    def take(self, wanted):
        return self.tokens[0] == wanted and self.tokens.popleft()

    def need(self, wanted):
        if not self.take(wanted):
            raise SyntaxError(f"expected {wanted}, and found {self.tokens[0]}")

    def name(self):
        if not self.tokens[0].isidentifier():
            raise SyntaxError(f"expected a name, and found {self.tokens[0]}")
        return self.tokens.popleft()

    def list_of(self, item, end):
        items = []
        while not self.take(end):
            items.append(item())
            if self.tokens[0] != end:
                self.need(",")
        return items

    def block(self, end="}"):
        statements = []
        while not self.take(end):
            statements.append(self.statement())
        return ("block", statements)

    def condition(self):
        self.need("(")
        test = self.expression()
        self.need(")")
        return test

    def statement(self):
        if self.take("{"):
            return self.block()
        if self.take("if"):
            test, then = self.condition(), self.statement()
            return ("branch", test, then, self.statement() if self.take("else") else ("block", []))
        if self.take("while"):
            return ("repeat", self.condition(), self.statement())
        if self.tokens[0] in ("async", "function"):
            is_async = bool(self.take("async"))
            self.need("function")
            name = self.name()
            self.need("(")
            params = self.list_of(self.name, ")")
            self.need("{")
            return ("declare", name, ("function", params, self.block(), is_async))
        if self.take("let") or self.take("const"):
            name = self.name()
            self.need("=")
            node = ("declare", name, self.expression())
        elif self.take("return"):
            node = ("leave", ("value", None) if self.tokens[0] == ";" else self.expression())
        else:
            node = self.expression()
        self.need(";")
        return node

    def expression(self):
        node = self.binary(0)
        return ("assign", node, self.expression()) if self.take("=") else node

    def binary(self, level):
        if level == len(BINARY_LEVELS):
            return self.unary()
        node = self.binary(level + 1)
        while self.tokens[0] in BINARY_LEVELS[level]:
            node = ("binary", self.tokens.popleft(), node, self.binary(level + 1))
        return node

    def unary(self):
        if self.take("!"):
            return ("negate", self.unary())
        if self.take("await"):
            return ("wait", self.unary())
        is_new = bool(self.take("new"))
        node = self.primary()
        while True:
            if self.take("."):
                node = ("member", node, self.name())
            elif self.take("("):
                node = ("call", node, self.list_of(self.expression, ")"), is_new)
                is_new = False
            else:
                return node

    def field(self):
        name = self.name()
        self.need(":")
        return (name, self.expression())

    def primary(self):
        if self.take("{"):
            return ("record", self.list_of(self.field, "}"))
        if self.take("("):
            params = self.list_of(self.name, ")")
            self.need("=>")
            body = self.block() if self.take("{") else ("leave", self.expression())
            return ("function", params, body, False)
        if self.tokens[0].isdigit():
            return ("value", int(self.tokens.popleft()))
        if self.tokens[0].startswith('"'):
            return ("value", self.tokens.popleft()[1:-1])
        name = self.name()
        return ("value", LITERALS[name]) if name in LITERALS else ("variable", name)


class Promise:
    def __init__(self, engine):
        self.engine, self.outcome, self.listeners = engine, None, []

    def settle(self, value):
        """Rejects with a Thrown, and fulfills with anything else. Only the first call counts."""
        if isinstance(value, Promise):
            value.listen(self.settle)
        elif self.outcome is None:
            self.outcome = (value,)
            if isinstance(value, Thrown) and not self.listeners:
                self.engine.unhandled.append(self)
            self.engine.jobs.extend((listener, value) for listener in self.listeners)
        return self

    def listen(self, listener):
        self.listeners.append(listener)
        if self.outcome:
            self.engine.jobs.append((listener, self.outcome[0]))

    def catch(self, handler):
        caught = Promise(self.engine)
        self.listen(lambda got: caught.settle(handler(got) if isinstance(got, Thrown) else got))
        return caught


class Engine:
    """Each node's method is a generator, which yields what an `await` is waiting for."""

    def __init__(self):
        self.jobs, self.unhandled = deque(), []

    def run_script(self, source, host):
        self.start(self.run(Parser(source).block("<end>"), ChainMap(host)), False)
        self.run_jobs()

    def run_jobs(self):
        while self.jobs:
            listener, value = self.jobs.popleft()
            listener(value)
        for promise in self.unhandled:
            assert promise.listeners, f"nothing caught {promise.outcome[0]!r}"

    def start(self, steps, is_async):
        result = Promise(self)

        def resume(got):
            try:
                awaited = steps.throw(got) if isinstance(got, Thrown) else steps.send(got)
            except (StopIteration, Returned) as end:
                value = end.args[0] if end.args else None
                return result.settle(value) if is_async else value
            except Thrown as thrown:
                if not is_async:
                    raise
                return result.settle(thrown)
            if not is_async:
                raise SyntaxError("await is only allowed in an async function")
            (awaited if isinstance(awaited, Promise) else Promise(self).settle(awaited)).listen(resume)
            return result

        return resume(None)

    def run(self, node, scope):
        kind, *parts = node
        if kind == "value":
            return parts[0]
        if kind == "variable":
            return scope[parts[0]]
        if kind == "function":
            params, body, is_async = parts
            bind = lambda args: scope.new_child(dict(zip(params, args + (None,) * len(params))))
            return lambda *args: self.start(self.run(body, bind(args)), is_async)
        return (yield from getattr(self, kind)(scope, *parts))

    def block(self, scope, statements):
        inner = scope.new_child()
        is_hoisted = lambda node: node[0] == "declare" and node[2][0] == "function"
        for node in sorted(statements, key=is_hoisted, reverse=True):
            yield from self.run(node, inner)

    def declare(self, scope, name, value):
        scope[name] = yield from self.run(value, scope)

    def branch(self, scope, test, then, otherwise):
        yield from self.run(then if (yield from self.run(test, scope)) else otherwise, scope)

    def repeat(self, scope, test, body):
        while (yield from self.run(test, scope)):
            yield from self.run(body, scope)

    def leave(self, scope, value):
        raise Returned((yield from self.run(value, scope)))

    def assign(self, scope, target, source):
        owner = (yield from self.run(target[1], scope)) if target[0] == "member" else None
        value = yield from self.run(source, scope)
        if target[0] == "member":
            getattr(owner, target[2])  # A misspelled property is a mistake here, as a name is.
            setattr(owner, target[2], value)
        else:
            [names for names in scope.maps if target[1] in names][0][target[1]] = value
        return value

    def binary(self, scope, operator, left, right):
        a = yield from self.run(left, scope)
        if operator in ("||", "&&"):
            return a if bool(a) == (operator == "||") else (yield from self.run(right, scope))
        b = yield from self.run(right, scope)
        return (type(a) is type(b) and a == b) == (operator == "===")

    def negate(self, scope, operand):
        return not (yield from self.run(operand, scope))

    def wait(self, scope, operand):
        return (yield (yield from self.run(operand, scope)))

    def member(self, scope, owner, name):
        return getattr((yield from self.run(owner, scope)), name)

    def call(self, scope, callee, arguments, is_new):
        function, values = (yield from self.run(callee, scope)), []
        for argument in arguments:
            values.append((yield from self.run(argument, scope)))
        assert isinstance(function, type) == is_new, "only a class is called with new"
        return function(*values)

    def record(self, scope, fields):
        values = {}
        for name, value in fields:
            values[name] = yield from self.run(value, scope)
        return values
