#!/usr/bin/env python3
"""Rule 1: resellers race for one family's sites through two copies of the server, and each slot goes to one."""
import random
from concurrent.futures import ThreadPoolExecutor

from support.service import ADMIN, PORT, add_reseller, call, ok, protected, running

with running(), running(PORT + 1):
    rng = random.Random(1)
    resellers = [add_reseller(f"Reseller {n}") for n in range(8)]
    lines = [ok(ADMIN, "/product-lines", {"name": f"Line {n}"})["id"] for n in range(10)]
    companies, sites = [], []
    for _ in range(30):
        parent = rng.choice(companies) if companies else None
        companies.append(ok(ADMIN, "/companies", {"name": "Company", "parent_id": parent})["id"])
        sites.append(ok(ADMIN, f"/companies/{companies[-1]}/sites", {"name": "Site"})["id"])

    def register(attempt):
        reseller, port, company, line = attempt
        body = {"target": {"company": company}, "product_lines": [line], "value_cents": 1}
        status, reply = call(reseller, "/claims", body, port)
        assert status == 201 or reply["code"] == "already_protected", (status, reply)
        return protected(reply) if status == 201 else []

    attempts = [
        (rng.choice(resellers), PORT + rng.randrange(2), company, line)
        for line in lines
        for company in reversed(companies)
    ]
    with ThreadPoolExecutor(16) as pool:
        promised = [slot for slots in pool.map(register, attempts) for slot in slots]

    assert sorted(promised) == [(site, line) for site in sites for line in lines]
