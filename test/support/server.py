"""Runs the built server, calls it and times it."""
import http.client
import json
import os
import subprocess
import time
from contextlib import contextmanager

PORT = int(os.environ["PORT"])
PASSWORD = "a long password"


class Server:
    """The built server's process. `admin` is the admin's token, which lasts through restarts."""

    def __init__(self, settings):
        self.env = dict(os.environ, ADMIN_NAME="admin", ADMIN_PASSWORD=PASSWORD, **settings)
        self.process = None
        self.admin = None

    def start(self):
        self.process = subprocess.Popen([os.environ["PROGRAM"]], env=self.env, stdout=subprocess.PIPE)
        assert self.process.stdout.readline(), "the server didn't start"

    def kill(self):
        if self.process:
            self.process.kill()
            self.process.wait()

    def restart(self):
        self.kill()
        self.start()

    def new_key(self, oven):
        return call("POST", f"/ovens/{oven}/keys", {"password": PASSWORD}, self.admin, 201)["key"]


@contextmanager
def running_server(**settings):
    """Starts a server and logs its admin in, and kills it however the block ends."""
    server = Server(settings)
    try:
        server.start()
        server.admin = call("POST", "/login", {"name": "admin", "password": PASSWORD})["token"]
        yield server
    finally:
        server.kill()


@contextmanager
def timed(what):
    """Prints how long the block took."""
    began = time.monotonic()
    yield
    print(f"{what}: {time.monotonic() - began:.3f} s")


def connect():
    return http.client.HTTPConnection("127.0.0.1", PORT, timeout=60)


def send(method, path, body=None, token=None, pad_to=0):
    """Returns the reply's status, and its JSON or text."""
    headers = {"content-type": "application/json"}
    if token:
        headers["authorization"] = f"Bearer {token}"
    if body is not None:
        body = json.dumps(body, separators=(",", ":")).ljust(pad_to)
    connection = connect()
    connection.request(method, path, body, headers)
    reply = connection.getresponse()
    text = reply.read().decode()
    connection.close()
    return reply.status, json.loads(text) if "json" in reply.getheader("content-type", "") else text


def call(method, path, body=None, token=None, status=200, pad_to=0):
    got, reply = send(method, path, body, token, pad_to)
    assert got == status, (method, path, got, str(reply)[:300])
    return reply
