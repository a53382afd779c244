"""What the scripts share. It starts the built server, and calls it."""
import json
import os
import subprocess
import time
import urllib.error
import urllib.request
from contextlib import contextmanager

ADMIN = "the-admin-token-for-this-script"
PORTS = [int(os.environ["PORT"]), int(os.environ["PORT"]) + 1]
slowest = (0, "")


def send(token, path, body=None, port=PORTS[0]):
    global slowest
    request = urllib.request.Request(
        f"http://127.0.0.1:{port}{path}",
        data=None if body is None else json.dumps(body).encode(),
        headers={"authorization": f"Bearer {token}", "content-type": "application/json"},
    )
    began = time.monotonic()
    try:
        reply = urllib.request.urlopen(request, timeout=60)
    except urllib.error.HTTPError as refusal:
        reply = refusal
    text = reply.read()
    slowest = max(slowest, (time.monotonic() - began, path))
    return reply.status, json.loads(text) if text else None


def call(token, path, body=None):
    status, reply = send(token, path, body)
    assert status < 300, (path, status, reply)
    return reply


def call_promptly(token, path, body=None):
    began = time.monotonic()
    reply = call(token, path, body)
    seconds = time.monotonic() - began
    assert seconds < 1, f"{path} took {seconds:.1f} s"
    return reply


def wait_for(port):
    for _ in range(600):
        try:
            return urllib.request.urlopen(f"http://127.0.0.1:{port}/healthz", timeout=5)
        except OSError:
            time.sleep(0.1)
    raise SystemExit("the server didn't start")


def sign_up(role, **more):
    account = call(ADMIN, "/accounts", {"name": role, "role": role, **more})
    return call(ADMIN, f"/accounts/{account['id']}/token", {})["token"]


def next_path(path, page):
    return f"{path}{'&' if '?' in path else '?'}after={page['next']}"


def all_items(token, path):
    page = call(token, path)
    items = page["items"]
    while page.get("next"):
        page = call(token, next_path(path, page))
        items += page["items"]
    return items


@contextmanager
def serving(ports):
    servers = [
        subprocess.Popen([os.environ["PROGRAM"]], env={**os.environ, "PORT": str(port), "ADMIN_TOKEN": ADMIN})
        for port in ports
    ]
    try:
        for port in ports:
            wait_for(port)
        yield
        print(f"The slowest request was {slowest[1]}, at {slowest[0]:.2f} s.")
    finally:
        for server in servers:
            server.terminate()
            server.wait()
