"""The routes that the scripts call. A claim, a request or an acquisition is passed as a reply about it."""
from .service import ADMIN, PORT, call


def add(path, name, **fields):
    """Has a manager add an account, a product line, a company or a site. Returns its id."""
    return call(ADMIN, path, {"name": name, **fields}, 201)["id"]


def add_reseller(name):
    """Returns its token."""
    return call(ADMIN, f"/accounts/{add('/accounts', name, role='reseller')}/token", {}, 201)["token"]


def scope(target, lines, without_sites=(), without_companies=()):
    """The target is {"site": id} or {"company": id}."""
    carve_outs = [{"site": site} for site in without_sites] + [{"company": company} for company in without_companies]
    return {"target": target, "carve_outs": carve_outs, "product_lines": list(lines)}


def register(reseller, target, lines, without_sites=(), port=PORT):
    body = {**scope(target, lines, without_sites), "value_cents": 1}
    if not without_sites:
        del body["carve_outs"]  # It's optional.
    return call(reseller, "/claims", body, 201, port)


def read_claim(token, claim):
    return call(token, f"/claims/{claim['id']}")


def withdraw(reseller, claim):
    return call(reseller, f"/claims/{claim['id']}/withdraw", {})


def protections(token, site, on=None):
    return call(token, f"/sites/{site}/protections" + (f"?on={on}" if on else ""))["items"]


def ask_for_days(reseller, claim, days):
    return call(reseller, f"/claims/{claim['id']}/extensions", {"days": days, "reason": "The tender is late"}, 201)


def waiting_behind(request):
    """Returns the claims' ids."""
    return [party["claim_id"] for party in call(ADMIN, f"/extensions/{request['id']}")["waiting"]]


def approve(request):
    return call(ADMIN, f"/extensions/{request['id']}/approve", {})


def record_acquisition(company, buyer):
    return call(ADMIN, "/acquisitions", {"company_id": company, "acquirer_id": buyer}, 201)


def read_acquisition(acquisition):
    return call(ADMIN, f"/acquisitions/{acquisition['id']}")


def accept(acquisition, version=None):
    """By default it accepts the version that this reply showed."""
    body = {"version": version or acquisition["proposal"]["version"]}
    return call(ADMIN, f"/acquisitions/{acquisition['id']}/accept", body)


def decline(acquisition, key=None):
    headers = {"idempotency-key": key} if key else {}
    return call(ADMIN, f"/acquisitions/{acquisition['id']}/decline", {}, headers=headers)


def protected(claim):
    """Each site and product line that a claim's reply says it protects."""
    return [(site, group["product_line_id"]) for group in claim["protected"] for site in group["site_ids"]]


def on_each_line(lines, site_ids):
    """A claim's `protected` or `unprotected`, if it has the same sites for each product line."""
    return [{"product_line_id": line, "site_ids": site_ids} for line in lines if site_ids]


def keepers(acquisition):
    """The sites, the product line, the keeper's claim and the basis of each item in its proposal."""
    return [
        (item["site_ids"], item["product_line_id"], item["keeper"]["claim_id"], item["basis"])
        for item in acquisition["proposal"]["items"]
    ]
