// The slots that a pending proposal reserves.
// In most of these Ann claims Acme for line 1, and then Acme buys Bolt, which has sites 4 and 5.
import keys { KeyChecks }
import server/scenarios
import ../helpers {
  accept, acquire, admin, claim_path, company, decline, proposed, protected, refusal, register,
  site, skip_days, unprotected, withdraw,
}
import ../main { fake_keys, with_resellers }

with scenarios
with Keys, KeyChecks = fake_keys()

test "a reserved slot is refused like a protected one, even to the keeper's reseller" {
  with_resellers((ann, _, cy) => {
    path = claim_path(register(ann, company(1)))
    recorded = acquire(4, acquirer_id: 1)
    refused = register(cy, site(1))
    expect refusal(refused) == "409 already_protected"
    for reseller in [cy, ann] {
      reply = register(reseller, site(4))
      expect reply.status() == 409 and reply.body == refused.body
    }

    expect unprotected(ann.get(path)) == [4, 5]
    expect accept(recorded).status() == 200
    expect protected(ann.get(path)) == [1, 2, 3, 4, 5]
  })
}

test "a claim is trimmed of reserved slots, and the proposal then lists it as an overlap" {
  with_resellers((ann, _, cy) => {
    _ = (register(ann, company(1)), acquire(4, acquirer_id: 1))
    trimmed = register(cy, company(4), lines: [1, 2])
    expect trimmed.status() == 201 and trimmed.text_at("outcome") == "trimmed"
    expect trimmed.json_at("protected") == `[{"product_line_id":2,"site_ids":[4,5]}]`
    expect trimmed.json_at("unprotected") == `[{"product_line_id":1,"site_ids":[4,5]}]`

    listed = admin().get("/sites/4/protections")
    expect listed.int_at("items.size") == 1 and listed.int_at("items.0.product_line_id") == 2
    expect listed.text_at("items.0.claim_id") == trimmed.text_at("id")
    expect proposed(admin().get("/acquisitions/1")) == ["line 1 at [4, 5]: ann over cy, seniority"]
  })
}

test "declining a proposal releases its slots" {
  with_resellers((ann, _, cy) => {
    _ = register(ann, company(1))
    expect decline(acquire(4, acquirer_id: 1)).status() == 200
    expect register(cy, site(4)).text_at("outcome") == "granted"
  })
}

test "a withdrawal releases reserved slots at once, and protected ones when the day ends" {
  with_resellers((ann, _, cy) => {
    path = claim_path(register(ann, company(1)))
    _ = (acquire(4, acquirer_id: 1), withdraw(ann, path))
    expect register(cy, site(4)).text_at("outcome") == "granted"
    expect refusal(register(cy, site(1))) == "409 already_protected"
  })
}

test "a reservation lasts through the last day of the claim that it's for" {
  with_resellers((ann, _, cy) => {
    _ = (register(ann, company(1)), acquire(4, acquirer_id: 1))
    skip_days(89)
    expect refusal(register(cy, site(4))) == "409 already_protected"
    skip_days(1)
    expect register(cy, site(4)).text_at("outcome") == "granted"
  })
}

test "a held slot in a proposal is reserved once its protection ends" {
  with_resellers((ann, bo, cy) => {
    (older, holder) = (register(ann, company(1)), register(bo, site(4)))
    _ = (acquire(4, acquirer_id: 1), withdraw(bo, claim_path(holder)))
    skip_days(1)
    expect refusal(register(cy, site(4))) == "409 already_protected"

    expect accept(admin().get("/acquisitions/1")).status() == 200
    gained = ann.get("/sites/4/protections")
    expect gained.text_at("items.0.first_day") == "2027-03-02"
    expect gained.text_at("items.0.last_day") == older.text_at("last_day")
  })
}

test "a site that's sold on, or moved under a carve-out, is released" {
  new_owner = each(6, 3)
  with_resellers((ann, _, cy) => {
    _ = (register(ann, company(1), carve_outs: [company(3)]), acquire(4, acquirer_id: 1))
    _ = acquire(5, acquirer_id: new_owner)
    expect refusal(register(cy, site(4))) == "409 already_protected"
    expect register(cy, site(5)).text_at("outcome") == "granted"
  })
}

test "a pending proposal doesn't reserve the sites of a later one that was declined" {
  with_resellers((ann, _, cy) => {
    _ = (register(ann, company(1)), acquire(4, acquirer_id: 1), decline(acquire(6, acquirer_id: 4)))
    expect protected(register(cy, company(4))) == [6]
  })
}
