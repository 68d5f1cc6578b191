#!/usr/bin/env python3
"""The limit on registering: a claim of 200,000 slots goes through each route, while others keep registering."""
import threading
from concurrent.futures import ThreadPoolExecutor

from support.database import run_sql
from support.routes import (
    accept, add_reseller, protected, read_acquisition, read_claim, record_acquisition, register, withdraw,
)
from support.seeding import add_lines
from support.service import refusal, running, timed

# Company 2 has 10,000 sites in 99 levels. Company 1 has one site, and so has each from 10,002 on.
CUSTOMERS = """
  insert into company (name, parent_id)
    select 'Company', case when n between 3 and 10001 then least(n - 1, 99) end
    from generate_series(1, 20000) n;
  insert into site (name, company_id) select 'Site', n from generate_series(1, 20000) n;
  analyze company, site
"""


def keep_registering(reseller, line, stop):
    for company in range(10_002, 20_001):
        register(reseller, {"company": company}, [line])
        if stop.wait(0.1):
            return


with running(), ThreadPoolExecutor(1) as pool:
    ann, bo, cy = map(add_reseller, ["Ann", "Bo", "Cy"])
    lines = add_lines(40)
    run_sql(CUSTOMERS)
    stop = threading.Event()
    others = pool.submit(keep_registering, cy, lines[0], stop)
    try:
        assert refusal(register, bo, {"company": 2}, lines[:21]) == "400 too_large"
        with timed("register"):
            largest = register(bo, {"company": 2}, lines[:20])
        assert len(protected(largest)) == 200_000

        on_buyer = register(ann, {"company": 1}, lines[15:35])
        with timed("record"):
            recorded = record_acquisition(2, buyer=1)
        with timed("read the acquisition"):
            assert read_acquisition(recorded) == recorded
        with timed("accept"):
            accept(recorded)
        with timed("read both claims"):
            assert len(protected(read_claim(ann, on_buyer))) == 20 + 150_000
            assert read_claim(bo, largest) == largest
        with timed("withdraw"):
            withdraw(bo, largest)
    finally:
        stop.set()
    others.result()
