#!/usr/bin/env python3
"""Grows claims to three million slots, by the largest acquisitions. It takes a quarter of an hour.

    PROGRAM=tmp/main PORT=8080 DATA=$(mktemp -d) kit/bin/with-database slow/grown.py
"""
import os
import sys

sys.path.append(os.path.join(os.path.dirname(__file__), "..", "test"))
from support.customers import add_family, add_lines
from support.service import ADMIN, add_reseller, ok, on_each_line, register, running


def acquire(company, buyer):
    recorded = ok(ADMIN, "/acquisitions", {"company_id": company, "acquirer_id": buyer})
    ok(ADMIN, f"/acquisitions/{recorded['id']}/accept", {"version": recorded["proposal"]["version"]})


def expect_claim(reseller, path, lines, protected, unprotected):
    shown = ok(reseller, path)
    assert shown["protected"] == on_each_line(lines, protected)
    assert shown["unprotected"] == on_each_line(lines, unprotected)


def grow(ann, bo, lines):
    sites = 1_000_000 // len(lines)
    acme, owned = add_family(1)
    path = f"/claims/{register(ann, acme, lines)['id']}"

    # Bo's site doesn't count, which leaves exactly a million slots.
    bought, (bos, *free) = add_family(sites + 1)
    ok(bo, "/claims", {"target": {"site": bos}, "product_lines": lines, "value_cents": 1})
    acquire(bought, acme)
    owned += free
    expect_claim(ann, path, lines, owned, [bos])

    for _ in range(2):
        bought, free = add_family(sites)
        acquire(bought, acme)
        owned += free
        expect_claim(ann, path, lines, owned, [bos])

    withdrawn = ok(ann, f"{path}/withdraw", {})
    held = ok(ann, f"/sites/{owned[-1]}/protections?on={withdrawn['last_day']}")["items"]
    assert {protection["last_day"] for protection in held} == {withdrawn["last_day"]}


with running():
    ann, bo, lines = add_reseller("Ann"), add_reseller("Bo"), add_lines(100)
    grow(ann, bo, lines)
    grow(ann, bo, lines[:1])
