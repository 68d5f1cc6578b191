#!/usr/bin/env python3
"""The limits on an acquisition: one of each size in README.md's table is recorded, read and answered.

It takes about 20 minutes.

    PROGRAM=tmp/main PORT=8080 DATA=$(mktemp -d) kit/bin/with-database slow/settle_at_each_size_limit.py [SIZE...]
"""
import os
import sys
import time

sys.path.append(os.path.join(os.path.dirname(__file__), "..", "test"))
from support.crowds import add_claims, claim_each_site, scope
from support.customers import add_family, add_lines, ids_from
from support.service import ADMIN, add_reseller, call, ok, running


def add_group(companies):
    """Returns a company, and its subsidiaries, which have one site each."""
    top, _ = add_family(0)
    return top, ids_from(f"""
      with added as (
        insert into company (name, parent_id) select 'Company', {top} from generate_series(1, {companies}) returning id)
      insert into site (name, company_id) select 'Site', id from added returning company_id
    """)


def without_companies(target, chosen, company_ids):
    return {**scope({"company": target}, chosen), "carve_outs": [{"company": id} for id in company_ids]}


def buyer_with(claims, line_count):
    buyer, _ = add_family(1)
    add_claims("Ann", [(scope({"company": buyer}, lines[:line_count]), [])] * claims)
    return buyer


def companies():
    bought, _ = add_group(2_000_000)
    refused = call(ann, "/claims", {"target": {"company": bought}, "product_lines": lines[:1], "value_cents": 1})
    assert refused[1].get("code") == "too_large", refused
    buyer, company_ids = add_group(20_000)
    add_claims("Ann", [(without_companies(buyer, [line], company_ids), []) for line in lines[:4]])
    return bought, buyer


def levels():
    return add_family(2_000_000, levels=99)[0], buyer_with(1, 4)


def slots():
    return add_family(800)[0], buyer_with(1, 10_000)


def items():
    bought, site_ids = add_family(19_999)
    claim_each_site("Bo", site_ids[:9_999], lines[:100])
    return bought, buyer_with(1, 100)


def protected():
    bought, site_ids = add_family(1_000)
    claim_each_site("Bo", site_ids[:500], lines[:2_000])
    return bought, buyer_with(1, 2_000)


def own_lines():
    buyer, _ = add_family(1)
    add_claims("Ann", [(scope({"company": buyer}, lines), [])] * 200)
    return add_family(10)[0], buyer


def claims():
    return add_family(200)[0], buyer_with(100_000, 1)


def overlaps():
    return add_family(20_000, levels=99)[0], buyer_with(1_000, 1)


def carved_sites():
    bought, site_ids = add_family(20_000)
    add_claims("Bo", [(scope({"company": bought}, lines[:1], without=site_ids[1:]), [])] * 400)
    return bought, buyer_with(1, 1)


def carved_companies():
    bought, company_ids = add_group(20_000)
    add_claims("Bo", [(without_companies(bought, lines[:1], company_ids[1:]), [])] * 400)
    return bought, buyer_with(1, 1)


def timed(path, body=None):
    started = time.monotonic()
    reply = ok(ADMIN, path, body)
    print(f"  {path}: {time.monotonic() - started:.1f} s", flush=True)
    return reply


def settle(shape):
    """Accepts the proposal if it can be, or else declines it."""
    bought, buyer = shape()
    recorded = timed("/acquisitions", {"company_id": bought, "acquirer_id": buyer})
    path, proposal = f"/acquisitions/{recorded['id']}", recorded["proposal"]
    free = sum(len(item["site_ids"]) for item in proposal["items"] if item["basis"] != "already_protected")
    names = sum(1 + len(item["others"]) for item in proposal["items"])
    print(f"  {free} free slots, {len(proposal['items'])} items, {names} names")

    assert timed(path) == recorded
    answer = ("accept", {"version": proposal["version"]}) if free <= 1_000_000 else ("decline", {})
    assert timed(f"{path}/{answer[0]}", answer[1])["proposal"] == proposal
    assert timed(path)["proposal"] == proposal


SHAPES = [companies, levels, slots, items, protected, own_lines, claims, overlaps, carved_sites, carved_companies]

with running():
    ann, _, lines = add_reseller("Ann"), add_reseller("Bo"), add_lines(10_000)
    for shape in SHAPES:
        if shape.__name__ in sys.argv[1:] or not sys.argv[1:]:
            print(shape.__name__, flush=True)
            settle(shape)
