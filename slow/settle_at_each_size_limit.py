#!/usr/bin/env python3
"""The limits on an acquisition: one of each size in README.md's table is recorded, read and answered.

It takes about 20 minutes.

    PROGRAM=tmp/main PORT=8080 DATA=$(mktemp -d) kit/bin/with-database slow/settle_at_each_size_limit.py [SIZE...]
"""
import os
import sys

sys.path.append(os.path.join(os.path.dirname(__file__), "..", "test"))
from support.routes import accept, add_reseller, decline, read_acquisition, record_acquisition, register, scope
from support.seeding import add_claims, add_family, add_group, add_lines, claim_each_site
from support.service import refusal, running, timed


def buyer_with(claims, line_count):
    buyer, _ = add_family(1)
    add_claims("Ann", [(scope({"company": buyer}, lines[:line_count]), [])] * claims)
    return buyer


# Each of these is named for its row of the table, and returns a company and its buyer.


def most_sites():
    return add_family(2_000_000, levels=99)[0], buyer_with(1, 4)


def most_companies():
    bought, _ = add_group(2_000_000)
    assert refusal(register, ann, {"company": bought}, lines[:1]) == "400 too_large"
    buyer, company_ids = add_group(20_000)
    add_claims("Ann", [(scope({"company": buyer}, [line], without_companies=company_ids), []) for line in lines[:4]])
    return bought, buyer


def most_slots():
    return add_family(800)[0], buyer_with(1, 10_000)


def most_named_claims():
    bought, site_ids = add_family(19_999)
    claim_each_site("Bo", site_ids[:9_999], lines[:100])
    return bought, buyer_with(1, 100)


def most_protected_slots():
    bought, site_ids = add_family(1_000)
    claim_each_site("Bo", site_ids[:500], lines[:2_000])
    return bought, buyer_with(1, 2_000)


def most_claims():
    return add_family(200)[0], buyer_with(100_000, 1)


def most_product_lines():
    return add_family(10)[0], buyer_with(200, 10_000)


def most_lines_times_sites():
    return add_family(20_000, levels=99)[0], buyer_with(1_000, 1)


def most_carved_sites():
    bought, site_ids = add_family(20_000)
    add_claims("Bo", [(scope({"company": bought}, lines[:1], without_sites=site_ids[1:]), [])] * 400)
    return bought, buyer_with(1, 1)


def most_carved_companies():
    bought, company_ids = add_group(20_000)
    add_claims("Bo", [(scope({"company": bought}, lines[:1], without_companies=company_ids[1:]), [])] * 400)
    return bought, buyer_with(1, 1)


def settle(bought, buyer):
    """Accepts the proposal if it can be, or else declines it."""
    with timed("  record"):
        recorded = record_acquisition(bought, buyer)
    proposal = recorded["proposal"]
    free = sum(len(item["site_ids"]) for item in proposal["items"] if item["basis"] != "already_protected")
    names = sum(1 + len(item["others"]) for item in proposal["items"])
    print(f"  {free} free slots, {len(proposal['items'])} items, {names} names")

    with timed("  read"):
        assert read_acquisition(recorded) == recorded
    answer = accept if free <= 1_000_000 else decline
    with timed(f"  {answer.__name__}"):
        assert answer(recorded)["proposal"] == proposal
    with timed("  read again"):
        assert read_acquisition(recorded)["proposal"] == proposal


SIZES = [
    most_companies, most_sites, most_slots, most_named_claims, most_protected_slots, most_product_lines, most_claims,
    most_lines_times_sites, most_carved_sites, most_carved_companies,
]

with running():
    ann, _, lines = add_reseller("Ann"), add_reseller("Bo"), add_lines(10_000)
    for size in SIZES:
        if size.__name__ in sys.argv[1:] or not sys.argv[1:]:
            print(size.__name__, flush=True)
            settle(*size())
