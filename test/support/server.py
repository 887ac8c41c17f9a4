"""Starts the built server for a script, and calls it."""
import contextlib
import json
import os
import secrets
import subprocess
import time
import urllib.error
import urllib.request

TOKEN = secrets.token_hex(16)
PORT = int(os.environ["PORT"])


def call(method, path, body=None, expect=(200, 201, 204), port=PORT):
    """Returns the reply's JSON or text, and fails on any status that isn't expected."""
    request = urllib.request.Request(
        f"http://127.0.0.1:{port}{path}",
        method=method,
        data=None if body is None else json.dumps(body).encode(),
        headers={"authorization": f"Bearer {TOKEN}", "content-type": "application/json"},
    )
    try:
        reply = urllib.request.urlopen(request, timeout=300)
    except urllib.error.HTTPError as refusal:
        reply = refusal
    text = reply.read().decode()
    assert reply.status in expect, (method, path, reply.status, text)
    return json.loads(text) if "json" in reply.headers.get("content-type", "") else text


@contextlib.contextmanager
def running(port=PORT):
    with open(f"server-{port}.log", "w") as log:
        settings = {**os.environ, "ADMIN_TOKEN": TOKEN, "PORT": str(port)}
        server = subprocess.Popen([os.environ["PROGRAM"]], env=settings, stderr=log)
    try:
        for _ in range(600):
            assert server.poll() is None, open(f"server-{port}.log").read()
            with contextlib.suppress(OSError):
                call("GET", "/healthz", port=port)
                break
            time.sleep(0.1)
        yield server
    finally:
        server.terminate()
        server.wait()
