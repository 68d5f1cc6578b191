"""Starts the built program, and calls it over HTTP."""
import contextlib
import json
import os
import subprocess
import time
import urllib.error
import urllib.request

ADMIN = "the-admin-token-for-scripts"
PORT = int(os.environ["PORT"])


def call(token, path, body=None, port=PORT, headers={}):
    """Sends a POST if there's a body, or else a GET. Returns the status and the reply's JSON."""
    request = urllib.request.Request(
        f"http://127.0.0.1:{port}{path}",
        data=None if body is None else json.dumps(body).encode(),
        headers={"authorization": f"Bearer {token}", "content-type": "application/json", **headers},
    )
    try:
        with urllib.request.urlopen(request, timeout=660) as reply:
            return reply.status, json.load(reply)
    except urllib.error.HTTPError as refusal:
        return refusal.code, json.load(refusal)


def ok(token, path, body=None):
    status, reply = call(token, path, body)
    assert status in (200, 201), (path, status, reply)
    return reply


def add_reseller(name):
    account = ok(ADMIN, "/accounts", {"name": name, "role": "reseller"})
    return ok(ADMIN, f"/accounts/{account['id']}/token", {})["token"]


def register(reseller, company, lines, without=()):
    return ok(reseller, "/claims", {
        "target": {"company": company},
        "carve_outs": [{"site": site} for site in without],
        "product_lines": lines,
        "value_cents": 1,
    })


def acquire(company, buyer):
    return ok(ADMIN, "/acquisitions", {"company_id": company, "acquirer_id": buyer})


def protected(claim):
    return [(site, group["product_line_id"]) for group in claim["protected"] for site in group["site_ids"]]


def on_each_line(lines, site_ids):
    """A claim's `protected` or `unprotected`, if it has the same sites for each product line."""
    return [{"product_line_id": line, "site_ids": site_ids} for line in lines if site_ids]


@contextlib.contextmanager
def running(port=PORT):
    settings = {**os.environ, "ADMIN_TOKEN": ADMIN, "PORT": str(port)}
    with open(f"server-{port}.log", "w") as log:
        server = subprocess.Popen([os.environ["PROGRAM"]], env=settings, stderr=log)
    try:
        for _ in range(600):
            with contextlib.suppress(OSError):
                call(ADMIN, "/accounts", port=port)
                break
            time.sleep(0.1)
        yield
    finally:
        server.terminate()
        server.wait()
