#!/usr/bin/env python3
"""The limits on accepting and reading: claims grow by exactly a million slots at a time, to three million.

They're then extended in time and late, and withdrawn. It takes half an hour.

    PROGRAM=tmp/main PORT=8080 DATA=$(mktemp -d) kit/bin/with-database slow/extend_three_million_slots.py
"""
import os
import sys

sys.path.append(os.path.join(os.path.dirname(__file__), "..", "test"))
from support.routes import (
    accept, add_reseller, approve, ask_for_days, on_each_line, protections, read_claim, record_acquisition, register,
    waiting_behind, withdraw,
)
from support.seeding import add_family, add_lines, backdate
from support.service import running, timed


def expect_claim(reseller, claim, lines, protected_sites, unprotected_sites):
    shown = read_claim(reseller, claim)
    assert shown["protected"] == on_each_line(lines, protected_sites)
    assert shown["unprotected"] == on_each_line(lines, unprotected_sites)


def grow_and_extend(ann, bo, lines, spare):
    sites = 1_000_000 // len(lines)
    acme, owned = add_family(1)
    claim = register(ann, {"company": acme}, lines)
    backdate(claim, 60)

    # Bo's site doesn't count, which leaves exactly a million slots.
    bought, (bos, *free) = add_family(sites + 1)
    register(bo, {"site": bos}, lines)
    accept(record_acquisition(bought, acme))
    owned += free
    expect_claim(ann, claim, lines, owned, [bos])

    for _ in range(2):
        bought, free = add_family(sites)
        accept(record_acquisition(bought, acme))
        owned += free
        expect_claim(ann, claim, lines, owned, [bos])

    rival = register(bo, {"site": owned[-1]}, [lines[-1], spare])
    asked = ask_for_days(ann, claim, 90)
    with timed("read the request"):
        assert waiting_behind(asked) == [rival["id"]]
    with timed("approve") as approving:
        approve(asked)
    assert protections(ann, owned[-1], on=asked["new_last_day"])

    backdate(claim, 90)
    asked = ask_for_days(ann, claim, 90)
    backdate(claim, 33)
    with timed("read the request late"):
        assert waiting_behind(asked) == [rival["id"]]
    with timed("approve late"):
        approve(asked)
    expect_claim(ann, claim, lines, owned, [bos])

    with timed("withdraw") as withdrawing:
        last_day = withdraw(ann, claim)["last_day"]
    assert approving.seconds < 1.5 * withdrawing.seconds
    assert {held["last_day"] for held in protections(ann, owned[-1], on=last_day)} == {last_day}


with running():
    ann, bo = add_reseller("Ann"), add_reseller("Bo")
    *lines, spare = add_lines(101)
    grow_and_extend(ann, bo, lines, spare)
    grow_and_extend(ann, bo, lines[:1], spare)
