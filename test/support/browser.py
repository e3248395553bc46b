"""A tab that loads a page from the built server and runs its script.

It has just the part of a browser that src/wall.js uses. Time passes, events arrive and held replies
are delivered only when the test says so.
"""
from html.parser import HTMLParser
from types import SimpleNamespace

from .javascript import Engine, Promise, Thrown
from .server import connect


class Element:
    def __init__(self, tag, attributes=(), parent=None):
        self.tag, self.attributes, self.parent = tag, dict(attributes), parent
        self.children, self.text = [], ""
        self.hidden = "hidden" in self.attributes

    def descendants(self):
        for child in self.children:
            yield child
            yield from child.descendants()

    def querySelector(self, tag):
        assert tag.isalnum(), f"only a tag's name can be looked for, and not {tag}"
        return next((each for each in self.descendants() if each.tag == tag), None)

    def getElementById(self, id):
        return next((each for each in self.descendants() if each.attributes.get("id") == id), None)

    def createElement(self, tag):
        return Element(tag)

    def replaceWith(self, other):
        self.parent.children[self.parent.children.index(self)] = other
        other.parent = self.parent


class DOMParser(HTMLParser):
    """An element that isn't closed ends with its parent, which is near enough for the wall's page."""

    def parseFromString(self, html, kind):
        assert kind == "text/html"
        document = self.current = Element("document")
        self.feed(html)
        return document

    def handle_starttag(self, tag, attributes):
        self.current.children.append(Element(tag, attributes, self.current))
        self.current = self.current.children[-1]

    def handle_endtag(self, tag):
        while self.current.tag != tag:
            self.current = self.current.parent
        self.current = self.current.parent

    def handle_data(self, text):
        self.current.text += text


def get(path):
    connection = connect()
    connection.request("GET", path)
    return connection.getresponse()


class Stream:
    """An EventSource. After an error, a browser's may or may not reconnect by itself. So this one
    doesn't, but counts as open until the page closes it."""

    def __init__(self, path):
        self.listeners, self.is_closed = [], False
        try:
            self.reply = get(path)
        except OSError:
            self.reply = None

    def addEventListener(self, name, listener):
        self.listeners.append((name, listener))

    def close(self):
        self.is_closed = True
        if self.reply:
            self.reply.close()

    def next_line(self):
        try:
            return self.reply.readline().decode()
        except ConnectionError:
            return ""

    def next_event(self):
        if self.reply and self.reply.getheader("content-type") == "text/event-stream":
            fields = {}
            while line := self.next_line():
                if line != "\n":
                    name, _, value = line.partition(":")
                    fields[name] = value.strip()
                elif "data" in fields:  # A browser drops an event that has no data.
                    return fields.get("event", "message")
                else:
                    fields = {}
        return "error"


class Tab:
    def __init__(self, address, before_script=lambda: None):
        self.engine, self.now, self.timers, self.streams = Engine(), 0, [], []
        self.is_holding_replies, self.held, self.proxy_error = False, [], None
        self.reads = 0

        page = get(address)
        self.policy = page.getheader("content-security-policy")
        self.document = DOMParser().parseFromString(page.read().decode(), "text/html")
        script = get(self.document.querySelector("script").attributes["src"])
        assert script.getheader("content-type").startswith("text/javascript")
        before_script()
        self.engine.run_script(script.read().decode(), self.globals(address))

    def globals(self, address):
        streams = self.streams

        class EventSource(Stream):
            def __init__(self, path):
                super().__init__(path)
                streams.append(self)

        return {
            "document": self.document,
            "location": SimpleNamespace(href=address),
            "fetch": self.fetch,
            "AbortSignal": SimpleNamespace(timeout=lambda ms: SimpleNamespace(ms=ms)),
            "DOMParser": DOMParser,
            "EventSource": EventSource,
            "setTimeout": self.set_timeout,
            "setInterval": self.set_interval,
        }

    def set_timeout(self, action, ms):
        self.timers.append((self.now + ms, action))

    def set_interval(self, action, ms):
        self.set_timeout(lambda: (self.set_interval(action, ms), action()), ms)

    def fetch(self, address, options=None):
        """The server answers at once, so a held reply has what was true when it was asked for."""
        self.reads += 1
        promise = Promise(self.engine)
        try:
            reply = get(address)
            status, body = self.proxy_error or (reply.status, reply.read().decode())
            text = lambda: Promise(self.engine).settle(body)
            result = SimpleNamespace(ok=200 <= status < 300, status=status, text=text)
        except OSError:
            result = Thrown("TypeError")
        if options:
            assert list(options) == ["signal"], options
            self.set_timeout(lambda: promise.settle(Thrown("TimeoutError")), options["signal"].ms)
        if self.is_holding_replies:
            self.held.append(lambda: promise.settle(result))
            return promise
        return promise.settle(result)

    def deliver_newest_reply(self):
        self.held.pop()()
        self.engine.run_jobs()

    def hear(self):
        """Waits for the stream's next event, gives it to the page, and returns its name."""
        [stream] = [each for each in self.streams if not each.is_closed]
        event = stream.next_event()
        for name, listener in stream.listeners:
            if name == event:
                listener(SimpleNamespace(type=event))
                self.engine.run_jobs()
        return event

    def wait(self, ms):
        end = self.now + ms
        while due := [timer for timer in self.timers if timer[0] <= end]:
            self.now, action = timer = min(due, key=lambda timer: timer[0])
            self.timers.remove(timer)
            action()
            self.engine.run_jobs()
        self.now = end

    def shown(self, element=None):
        for child in (element or self.document).children:
            if not child.hidden:
                yield child
                yield from self.shown(child)
