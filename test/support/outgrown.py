"""Grows a small pending proposal by later claims on the buyer, and declines it."""
from .crowds import add_claims, claim_each_site, scope
from .customers import add_family
from .service import ADMIN, acquire, call, ok, register


def decline_grown(ann, lines, sites, held, later_claims, is_keyed=False):
    """`held` of the sites have a claim each. Returns the declined acquisition."""
    (buyer, _), (bought, site_ids) = add_family(1), add_family(sites)
    register(ann, buyer, lines)
    claim_each_site("Bo", site_ids[:held], lines)
    path = f"/acquisitions/{acquire(bought, buyer)['id']}"
    add_claims("Bo", [(scope({"company": buyer}, lines), [])] * later_claims)

    free = {"target": {"site": site_ids[-1]}, "product_lines": lines, "value_cents": 1}
    assert call(ann, "/claims", free)[1]["code"] == "already_protected"
    key = {"idempotency-key": path} if is_keyed else {}
    status, declined = call(ADMIN, f"{path}/decline", {}, headers=key)
    assert status == 200 and declined["status"] == "declined" and ok(ADMIN, path) == declined
    if is_keyed:
        assert call(ADMIN, f"{path}/decline", {}, headers=key) == (200, declined)
    assert call(ADMIN, f"{path}/decline", {})[1]["code"] == "already_settled"
    assert ok(ann, "/claims", free)["outcome"] == "granted"
    return declined
