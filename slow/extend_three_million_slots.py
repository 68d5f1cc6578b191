#!/usr/bin/env python3
"""The limits on accepting and reading: claims grow by exactly a million slots at a time, to three million.

They're then extended in time and late, and withdrawn. It takes half an hour.

    PROGRAM=tmp/main PORT=8080 DATA=$(mktemp -d) kit/bin/with-database slow/extend_three_million_slots.py
"""
import os
import sys
import time

sys.path.append(os.path.join(os.path.dirname(__file__), "..", "test"))
from support.aging import backdate
from support.customers import add_family, add_lines
from support.service import ADMIN, add_reseller, ok, on_each_line, register, running


def acquire(company, buyer):
    recorded = ok(ADMIN, "/acquisitions", {"company_id": company, "acquirer_id": buyer})
    ok(ADMIN, f"/acquisitions/{recorded['id']}/accept", {"version": recorded["proposal"]["version"]})


def expect_claim(reseller, path, lines, protected, unprotected):
    shown = ok(reseller, path)
    assert shown["protected"] == on_each_line(lines, protected)
    assert shown["unprotected"] == on_each_line(lines, unprotected)


def timed(token, path, body=None):
    started = time.monotonic()
    reply = ok(token, path, body)
    seconds = time.monotonic() - started
    print(f"{path}: {seconds:.1f} s", flush=True)
    return reply, seconds


def grow(ann, bo, lines, spare):
    sites = 1_000_000 // len(lines)
    acme, owned = add_family(1)
    claim = register(ann, acme, lines)
    path = f"/claims/{claim['id']}"
    backdate(claim, 60)

    # Bo's site doesn't count, which leaves exactly a million slots.
    bought, (bos, *free) = add_family(sites + 1)
    ok(bo, "/claims", {"target": {"site": bos}, "product_lines": lines, "value_cents": 1})
    acquire(bought, acme)
    owned += free
    expect_claim(ann, path, lines, owned, [bos])

    for _ in range(2):
        bought, free = add_family(sites)
        acquire(bought, acme)
        owned += free
        expect_claim(ann, path, lines, owned, [bos])

    rival = ok(bo, "/claims", {"target": {"site": owned[-1]}, "product_lines": [lines[-1], spare], "value_cents": 1})
    asked = ok(ann, f"{path}/extensions", {"days": 90, "reason": "The tender is late"})
    shown, _ = timed(ADMIN, f"/extensions/{asked['id']}")
    assert [other["claim_id"] for other in shown["waiting"]] == [rival["id"]]
    _, approving = timed(ADMIN, f"/extensions/{asked['id']}/approve", {})
    assert ok(ann, f"/sites/{owned[-1]}/protections?on={asked['new_last_day']}")["items"]

    backdate(claim, 90)
    asked = ok(ann, f"{path}/extensions", {"days": 90, "reason": "The tender is later"})
    backdate(claim, 33)
    shown, _ = timed(ADMIN, f"/extensions/{asked['id']}")
    assert [other["claim_id"] for other in shown["waiting"]] == [rival["id"]]
    timed(ADMIN, f"/extensions/{asked['id']}/approve", {})
    expect_claim(ann, path, lines, owned, [bos])

    withdrawn, withdrawing = timed(ann, f"{path}/withdraw", {})
    assert approving < 1.5 * withdrawing
    held = ok(ann, f"/sites/{owned[-1]}/protections?on={withdrawn['last_day']}")["items"]
    assert {protection["last_day"] for protection in held} == {withdrawn["last_day"]}


with running():
    ann, bo = add_reseller("Ann"), add_reseller("Bo")
    *lines, spare = add_lines(101)
    grow(ann, bo, lines, spare)
    grow(ann, bo, lines[:1], spare)
