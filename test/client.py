"""Starts the built program and calls it, for the scripts in this folder."""
import contextlib
import json
import os
import subprocess
import time
import urllib.error
import urllib.request

TOKEN = "the-admin-token-for-this-script"
MOST = 10_000
MOST_BYTES = 8 << 20
opener = urllib.request.build_opener(urllib.request.ProxyHandler({}))


def encode(body):
    return json.dumps(body, separators=(",", ":"), ensure_ascii=False).encode()


def send(method, path, data=None):
    """Returns the reply's status and its bytes."""
    request = urllib.request.Request(
        os.environ["URL"] + path,
        method=method,
        data=data,
        headers={"Authorization": f"Bearer {TOKEN}", "Content-Type": "application/json"},
    )
    began = time.monotonic()
    try:
        reply = opener.open(request, timeout=60)
    except urllib.error.HTTPError as refusal:
        reply = refusal
    content = reply.read()
    print(f"{time.monotonic() - began:.3f} s  {method} {path[:70]}  {len(content)} bytes")
    return reply.status, content


def call(method, path, body=None, expected=200):
    status, content = send(method, path, None if body is None else encode(body))
    text = content.decode("utf-8-sig")
    assert status == expected, (status, text[:300])
    return json.loads(text) if text.startswith("{") else text


def name(kind, number):
    return f"{kind}{number:039}"


def wait_until_up():
    for _ in range(300):
        try:
            return call("GET", "/healthz")
        except OSError:
            time.sleep(0.1)
    raise SystemExit("the server didn't start")


@contextlib.contextmanager
def running_server():
    server = subprocess.Popen([os.environ["PROGRAM"]], env={**os.environ, "ADMIN_TOKEN": TOKEN})
    try:
        wait_until_up()
        yield server
    finally:
        server.terminate()
        server.wait()
