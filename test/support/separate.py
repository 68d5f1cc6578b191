"""Acme buys Bolt, whose sites are held by 9,000 separate claims, and then six more claims name Acme."""
from types import SimpleNamespace

from .crowds import claim_each_site
from .customers import add_family, add_lines
from .service import ADMIN, acquire, add_reseller, ok, register


def grow_proposal():
    ann, _, *others = map(add_reseller, ["Ann", "Bo", *"CDEFGH"])
    every_line = add_lines(26)
    lines, own_lines = every_line[:20], every_line[20:]
    (acme, own_sites), (bolt, (*held, free)) = add_family(1), add_family(9_001)
    claim = register(ann, acme, lines)
    claim_each_site("Bo", held, lines)
    path = f"/acquisitions/{acquire(bolt, acme)['id']}"
    for reseller, line in zip(others, own_lines):
        assert register(reseller, acme, lines + [line])["outcome"] == "trimmed"

    proposal = ok(ADMIN, path)["proposal"]
    assert sum(len(item["site_ids"]) for item in proposal["items"]) == 180_020
    return SimpleNamespace(
        path=path, proposal=proposal, claim=f"/claims/{claim['id']}", lines=lines, own_sites=own_sites, free=free
    )
