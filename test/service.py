"""Starts and calls the built program, for the scripts beside this file and in slow/."""
import contextlib
import decimal
import json
import os
import secrets
import subprocess
import time
import urllib.error
import urllib.request

ADMIN = secrets.token_hex(16)
PORT = int(os.environ["PORT"])


def call(token, method, path, body=None, port=PORT):
    """Returns the reply's status and its JSON."""
    request = urllib.request.Request(
        f"http://127.0.0.1:{port}{path}",
        method=method,
        data=None if body is None else json.dumps(body).encode(),
        headers={"Authorization": f"Bearer {token}", "Content-Type": "application/json"},
    )
    try:
        reply = urllib.request.urlopen(request, timeout=60)
    except urllib.error.HTTPError as refusal:
        reply = refusal
    with reply:
        return reply.status, json.loads(reply.read(), parse_float=decimal.Decimal)


def must(token, method, path, body=None):
    status, reply = call(token, method, path, body)
    assert status in (200, 201), (method, path, status, reply)
    return reply


def hire(role):
    return must(ADMIN, "POST", "/accounts", {"name": role, "role": role})["token"]


@contextlib.contextmanager
def running(port=PORT):
    settings = {**os.environ, "ADMIN_TOKEN": ADMIN, "PORT": str(port)}
    with open(f"server-{port}.log", "a") as log:
        server = subprocess.Popen([os.environ["PROGRAM"]], env=settings, stdout=log, stderr=log)
    try:
        deadline = time.monotonic() + 60
        while not is_up(port):
            assert server.poll() is None and time.monotonic() < deadline, open(log.name).read()
            time.sleep(0.05)
        yield server
    finally:
        server.terminate()
        server.wait()


def is_up(port):
    try:
        with urllib.request.urlopen(f"http://127.0.0.1:{port}/healthz", timeout=5):
            return True
    except OSError:
        return False
