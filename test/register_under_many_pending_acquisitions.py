#!/usr/bin/env python3
"""Rules 9 and 15: a buyer can be claimed with 400 acquisitions pending, under claims with many carve-outs."""
from support.routes import add_reseller, protected, record_acquisition, register
from support.seeding import add_family, add_lines
from support.service import refusal, running

with running():
    ann, bo = add_reseller("Ann"), add_reseller("Bo")
    *lines, spare = add_lines(21)
    acme, site_ids = add_family(2_000)
    target, carved = {"company": acme}, site_ids[:1_000]
    for line in lines:
        register(ann, target, [line], without_sites=carved)
    for _ in range(400):
        assert record_acquisition(add_family(1)[0], acme)["status"] == "pending"

    assert refusal(register, bo, target, lines[:1], without_sites=carved) == "409 already_protected"
    granted = register(bo, target, [spare])
    assert granted["outcome"] == "granted" and len(protected(granted)) == 2_400
