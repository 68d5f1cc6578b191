#!/usr/bin/env python3
"""The limit on registering: a claim of 200,000 slots goes through each route, while others keep registering."""
import os
import subprocess
import threading
import time
from concurrent.futures import ThreadPoolExecutor

from support.service import ADMIN, add_reseller, call, ok, protected, running

# Company 2 has 10,000 sites in 99 levels. Company 1 has one site, and so has each from 10,002 on.
CUSTOMERS = """
  insert into product_line (name) select 'Line ' || n from generate_series(1, 40) n;
  insert into company (name, parent_id)
    select 'Company', case when n between 3 and 10001 then least(n - 1, 99) end
    from generate_series(1, 20000) n;
  insert into site (name, company_id) select 'Site', n from generate_series(1, 20000) n;
  analyze company, site
"""


def claim_on(company, lines):
    return {"target": {"company": company}, "product_lines": list(lines), "value_cents": 1}


def timed(token, path, body=None):
    started = time.monotonic()
    reply = ok(token, path, body)
    print(f"{path}: {time.monotonic() - started:.1f} s")
    return reply


def keep_registering(reseller, stop):
    for company in range(10_002, 20_001):
        ok(reseller, "/claims", claim_on(company, [1]))
        if stop.wait(0.1):
            return


with running(), ThreadPoolExecutor(1) as pool:
    ann, bo, cy = map(add_reseller, ["Ann", "Bo", "Cy"])
    subprocess.run(["psql", "-q", os.environ["DATABASE_URL"], "-c", CUSTOMERS], check=True)
    stop = threading.Event()
    others = pool.submit(keep_registering, cy, stop)
    try:
        assert call(bo, "/claims", claim_on(2, range(1, 22)))[1]["code"] == "too_large"
        direct = timed(bo, "/claims", claim_on(2, range(1, 21)))
        assert len(protected(direct)) == 200_000

        buyer = ok(ann, "/claims", claim_on(1, range(16, 36)))
        recorded = timed(ADMIN, "/acquisitions", {"company_id": 2, "acquirer_id": 1})
        assert timed(ADMIN, "/acquisitions/1") == recorded
        timed(ADMIN, "/acquisitions/1/accept", {"version": recorded["proposal"]["version"]})
        assert len(protected(timed(ann, f"/claims/{buyer['id']}"))) == 20 + 150_000
        assert timed(bo, f"/claims/{direct['id']}") == direct
        timed(bo, f"/claims/{direct['id']}/withdraw", {})
    finally:
        stop.set()
    others.result()
