"""Records an acquisition whose slots are shared out among claims in a given way."""
from .crowds import add_claims, claim_each_site, scope
from .customers import add_family
from .service import acquire


def record(sites, lines, lines_per_claim, deep=1, held=0):
    """`deep` of Ann's claims on the buyer cover each line, and Bo holds `held` sites by a claim each.

    Checks the whole proposal, and returns the acquisition.
    """
    (buyer, _), (bought, site_ids) = add_family(1), add_family(sites)
    shares = [lines[at : at + lines_per_claim] for at in range(0, len(lines), lines_per_claim)]
    ids = add_claims("Ann", [(scope({"company": buyer}, share), []) for share in shares for _ in range(deep)])
    wanting = {line: ids[at * deep : (at + 1) * deep] for at, share in enumerate(shares) for line in share}
    holders = claim_each_site("Bo", site_ids[:held], lines)

    recorded = acquire(bought, buyer)
    expected = [(line, [site], [holder] + wanting[line]) for site, holder in zip(site_ids, holders) for line in lines]
    expected += [(line, site_ids[held:], wanting[line]) for line in lines if held < sites]
    assert expected == [
        (item["product_line_id"], item["site_ids"], [party["claim_id"] for party in [item["keeper"], *item["others"]]])
        for item in recorded["proposal"]["items"]
    ]
    return recorded
