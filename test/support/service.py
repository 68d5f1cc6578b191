"""Starts the built program, and calls it over HTTP."""
import contextlib
import json
import os
import subprocess
import time
import urllib.error
import urllib.request
from types import SimpleNamespace

ADMIN = "the-admin-token-for-scripts"
PORT = int(os.environ["PORT"])


class Refused(Exception):
    """An error from the server. Its `reason` has the status and the code, as in "409 too_large"."""

    def __init__(self, path, status, reply):
        super().__init__(path, status, reply)
        self.reason = f"{status} {reply.get('code')}"


def call(token, path, body=None, status=200, port=PORT, headers={}):
    """Sends a POST if there's a body, or else a GET. Returns the reply's JSON, or raises Refused."""
    request = urllib.request.Request(
        f"http://127.0.0.1:{port}{path}",
        data=None if body is None else json.dumps(body).encode(),
        headers={"authorization": f"Bearer {token}", "content-type": "application/json", **headers},
    )
    try:
        with urllib.request.urlopen(request, timeout=660) as reply:
            assert reply.status == status, (path, reply.status)
            return json.load(reply)
    except urllib.error.HTTPError as error:
        raise Refused(path, error.code, json.load(error)) from None


def refusal(request, *arguments, **options):
    """Makes a request that has to be refused, and returns the reason."""
    try:
        request(*arguments, **options)
    except Refused as refused:
        return refused.reason
    raise AssertionError(f"{request.__name__} wasn't refused")


@contextlib.contextmanager
def timed(label=None):
    """Sets the `seconds` that the block took, and prints them if there's a label."""
    took, started = SimpleNamespace(), time.monotonic()
    yield took
    took.seconds = time.monotonic() - started
    if label:
        print(f"{label}: {took.seconds:.1f} s", flush=True)


@contextlib.contextmanager
def running(port=PORT):
    settings = {**os.environ, "ADMIN_TOKEN": ADMIN, "PORT": str(port)}
    with open(f"server-{port}.log", "w") as log:
        server = subprocess.Popen([os.environ["PROGRAM"]], env=settings, stderr=log)
    try:
        for _ in range(600):
            with contextlib.suppress(OSError, Refused):
                call(ADMIN, "/accounts", port=port)
                break
            time.sleep(0.1)
        yield
    finally:
        server.terminate()
        server.wait()
