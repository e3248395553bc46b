"""Starts the built server, and calls it."""
import http.client
import json
import os
import subprocess

PORT = int(os.environ["PORT"])
PASSWORD = "a long password"


def start():
    env = dict(os.environ, ADMIN_NAME="admin", ADMIN_PASSWORD=PASSWORD)
    server = subprocess.Popen([os.environ["PROGRAM"]], env=env, stdout=subprocess.PIPE)
    assert server.stdout.readline(), "the server didn't start"
    return server


def connect():
    return http.client.HTTPConnection("127.0.0.1", PORT, timeout=60)


def call(method, path, body=None, token=None, status=200, pad_to=0):
    headers = {"content-type": "application/json"}
    if token:
        headers["authorization"] = f"Bearer {token}"
    if body is not None:
        body = json.dumps(body, separators=(",", ":")).ljust(pad_to)
    connection = connect()
    connection.request(method, path, body, headers)
    reply = connection.getresponse()
    text = reply.read().decode()
    connection.close()
    assert reply.status == status, (method, path, reply.status, text[:300])
    return json.loads(text) if "json" in reply.getheader("content-type", "") else text
