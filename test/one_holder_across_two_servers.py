#!/usr/bin/env python3
"""Rule 1: resellers race for one family's sites through two copies of the server, and each slot goes to one."""
import random
from concurrent.futures import ThreadPoolExecutor

from support.routes import add, add_reseller, protected, register
from support.service import PORT, Refused, running


def slots_won(attempt):
    reseller, port, company, line = attempt
    try:
        return protected(register(reseller, {"company": company}, [line], port=port))
    except Refused as refused:
        assert refused.reason == "409 already_protected", refused
        return []


with running(), running(PORT + 1):
    rng = random.Random(1)
    resellers = [add_reseller(f"Reseller {n}") for n in range(8)]
    lines = [add("/product-lines", f"Line {n}") for n in range(10)]
    companies, sites = [], []
    for _ in range(30):
        companies.append(add("/companies", "Company", parent_id=rng.choice(companies) if companies else None))
        sites.append(add(f"/companies/{companies[-1]}/sites", "Site"))

    attempts = [
        (rng.choice(resellers), PORT + rng.randrange(2), company, line)
        for line in lines
        for company in reversed(companies)
    ]
    with ThreadPoolExecutor(16) as pool:
        promised = [slot for slots in pool.map(slots_won, attempts) for slot in slots]

    assert sorted(promised) == [(site, line) for site in sites for line in lines]
