#!/usr/bin/env python3
"""Rule 15: under up to 100,000 claims, a new claim gets just what's free, and a new site its oldest claim."""
from support.database import integers_from
from support.routes import add, add_reseller, protected, register, scope
from support.seeding import add_claims, add_family, add_lines, add_pending
from support.service import refusal, running


def claim_and_add_site(claims, lines_each, carve_outs, pending):
    """Ann's claims share all their product lines but the last, which only repeats after 1,000 of them."""
    buyer, own_sites = add_family(carve_outs + 1)
    wanted = [lines[: lines_each - 1] + [lines[lines_each + at]] for at in range(min(claims, 1_000))]
    ids = add_claims("Ann", (
        (scope({"company": buyer}, wanted[at % len(wanted)], without_sites=own_sites[1:]), []) for at in range(claims)
    ))
    oldest = {line: claim for claim, chosen in reversed(list(zip(ids, wanted))) for line in chosen}
    bought = add_pending(buyer, pending)

    # One site on every line, and then every site on a few.
    assert refusal(register, bo, {"site": bought[0]}, list(oldest)) == "409 already_protected"
    trimmed = register(bo, {"site": bought[0]}, [*oldest, spare])
    assert trimmed["outcome"] == "trimmed" and protected(trimmed) == [(bought[0], spare)]
    trimmed = register(bo, {"company": buyer}, [max(oldest), spare])
    assert protected(trimmed) == (
        [(site, max(oldest)) for site in own_sites] + [(site, spare) for site in own_sites + bought[1:]]
    )

    annex = add(f"/companies/{buyer}/sites", "Annex")
    position = {claim: at for at, claim in enumerate(ids)}
    assert integers_from(f"""
      select seniority - (select seniority from claim where id = '{ids[0]}')
      from protection join claim on claim.id = claim_id
      where protection.site_id = {annex} and product_line_id <> {spare} order by product_line_id
    """) == [position[oldest[line]] for line in sorted(oldest)]


with running():
    _, bo = add_reseller("Ann"), add_reseller("Bo")
    *lines, spare = add_lines(11_001)
    claim_and_add_site(claims=100, lines_each=1, carve_outs=2_000, pending=400)
    claim_and_add_site(claims=2_000, lines_each=1, carve_outs=0, pending=1_000)
    claim_and_add_site(claims=100_000, lines_each=1, carve_outs=0, pending=2)
    claim_and_add_site(claims=300, lines_each=10_000, carve_outs=0, pending=2)
