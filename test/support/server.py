"""Starts the built server, and calls it."""
import http.client
import json
import os
import subprocess

PORT = int(os.environ["PORT"])
PASSWORD = "a long password"


def start(**settings):
    env = dict(os.environ, ADMIN_NAME="admin", ADMIN_PASSWORD=PASSWORD, **settings)
    server = subprocess.Popen([os.environ["PROGRAM"]], env=env, stdout=subprocess.PIPE)
    assert server.stdout.readline(), "the server didn't start"
    return server


def connect():
    return http.client.HTTPConnection("127.0.0.1", PORT, timeout=60)


def send(method, path, body=None, token=None, pad_to=0):
    """Returns the reply's status, and its JSON or text."""
    headers = {"content-type": "application/json"}
    if token:
        headers["authorization"] = f"Bearer {token}"
    if body is not None:
        body = json.dumps(body, separators=(",", ":")).ljust(pad_to)
    connection = connect()
    connection.request(method, path, body, headers)
    reply = connection.getresponse()
    text = reply.read().decode()
    connection.close()
    return reply.status, json.loads(text) if "json" in reply.getheader("content-type", "") else text


def call(method, path, body=None, token=None, status=200, pad_to=0):
    got, reply = send(method, path, body, token, pad_to)
    assert got == status, (method, path, got, str(reply)[:300])
    return reply
