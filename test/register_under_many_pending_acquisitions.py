#!/usr/bin/env python3
"""Rules 9 and 15: a buyer can be claimed with 400 acquisitions pending, under claims with many carve-outs."""
from support.customers import add_family, add_lines
from support.service import acquire, add_reseller, call, protected, register, running

with running():
    ann, bo = add_reseller("Ann"), add_reseller("Bo")
    *lines, spare = add_lines(21)
    acme, site_ids = add_family(2_000)
    for line in lines:
        register(ann, acme, [line], without=site_ids[:1_000])
    for _ in range(400):
        assert acquire(add_family(1)[0], acme)["status"] == "pending"

    status, refusal = call(bo, "/claims", {
        "target": {"company": acme},
        "carve_outs": [{"site": site} for site in site_ids[:1_000]],
        "product_lines": lines[:1],
        "value_cents": 1,
    })
    assert (status, refusal.get("code")) == (409, "already_protected"), refusal
    granted = register(bo, acme, [spare])
    assert granted["outcome"] == "granted" and len(protected(granted)) == 2_400
