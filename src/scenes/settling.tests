// Accepting and declining proposals.
import keys { KeyChecks }
import tasks
import server/scenarios { anonymous }
import ../helpers {
  accept, acquire, add_site, admin, ann_id, claim_path, company, decline, proposed, protected,
  refusal, register, site, skip_days, spans, withdraw,
}
import ../main { fake_keys, with_independent_companies, with_resellers }

with scenarios
with Keys, KeyChecks = fake_keys()

test "accepting a proposal protects the free sites, and leaves the held ones alone" {
  with_resellers((ann, bo, cy) => {
    (older, younger) = (register(ann, company(1)), register(bo, company(5)))
    recorded = acquire(4, acquirer_id: 1)
    expect admin().get("/acquisitions?status=pending").int_at("items.size") == 1

    skip_days(10)
    expect accept(recorded).text_at("status") == "accepted"
    expect protected(ann.get(claim_path(older))) == [1, 2, 3, 4]
    expect bo.get(claim_path(younger)).body == younger.body
    expect refusal(register(cy, site(4))) == "409 already_protected"

    gained = ann.get("/sites/4/protections")
    expect gained.text_at("items.0.first_day") == "2027-03-11"
    expect gained.text_at("items.0.last_day") == older.text_at("last_day")

    expect proposed(admin().get("/acquisitions/1")) == proposed(recorded)
    expect admin().get("/acquisitions?status=pending").int_at("items.size") == 0
    expect refusal(accept(recorded)) == "409 already_settled"
  })
}

test "a proposal that has changed has to be read again" {
  with_resellers((ann, bo, _) => {
    older = claim_path(register(ann, company(1)))
    recorded = acquire(4, acquirer_id: 1)
    younger = claim_path(register(bo, site(5), lines: [1, 2]))
    expect refusal(accept(recorded)) == "409 proposal_changed"
    expect protected(ann.get(older)) == [1, 2, 3]

    expect accept(admin().get("/acquisitions/1")).status() == 200
    expect protected(ann.get(older)) == [1, 2, 3, 4, 5]
    expect protected(bo.get(younger)) == [] and protected(bo.get(younger), line: 2) == [5]
  })
}

test "a proposal that has lost its only claim stays pending, and accepting it protects nothing" {
  with_independent_companies((ann, _, _) => {
    path = claim_path(register(ann, company(1)))
    recorded = acquire(2, acquirer_id: 1)
    _ = withdraw(ann, path)
    emptied = admin().get("/acquisitions/1")
    expect emptied.text_at("status") == "pending" and proposed(emptied) == []
    expect refusal(accept(recorded)) == "409 proposal_changed"

    accepted = accept(emptied)
    expect accepted.status() == 200 and accepted.text_at("status") == "accepted"
    expect spans(2) == []
  })
}

test "a claim whose proposal was declined can win the same site by seniority in another" {
  with_independent_companies((ann, bo, cy) => {
    (older, _) = (register(ann, company(1)), register(bo, company(3)))
    (first, _) = (acquire(2, acquirer_id: 1), acquire(1, acquirer_id: 3))
    expect decline(first).status() == 200
    expect refusal(register(cy, site(2))) == "409 already_protected"

    second = admin().get("/acquisitions/2")
    expect proposed(second)
      == ["line 1 at [1]: ann over bo, already_protected", "line 1 at [2]: ann over bo, seniority"]
    expect accept(second).status() == 200 and protected(ann.get(claim_path(older))) == [1, 2]
  })
}

test "a bought company's new sites are protected at once, whatever becomes of the proposal" {
  with_independent_companies((ann, _, cy) => {
    path = claim_path(register(ann, company(1)))
    recorded = acquire(2, acquirer_id: 1)
    butte = add_site("Butte", 2)
    expect protected(ann.get(path)) == [1, butte]
    expect admin().get("/acquisitions/1").body == recorded.body

    expect decline(recorded).status() == 200
    bend = add_site("Bend", 2)
    expect protected(ann.get(path)) == [1, butte, bend]
    granted = register(cy, site(2))
    expect granted.status() == 201 and granted.text_at("outcome") == "granted"
  })
}

test "a declined proposal's sites aren't handed out by an earlier acquisition" {
  with_resellers((ann, _, _) => {
    path = claim_path(register(ann, company(1)))
    (first, second) = (acquire(4, acquirer_id: 1), acquire(6, acquirer_id: 4))
    expect admin().post("/acquisitions/2/decline", "").text_at("status") == "declined"
    expect refusal(accept(second)) == "409 already_settled"
    expect accept(first).status() == 200
    expect protected(ann.get(path)) == [1, 2, 3, 4, 5]
  })
}

test "declining is for managers, counts once, and can be retried under a key" {
  with_resellers((ann, _, _) => {
    _ = (register(ann, company(1)), acquire(4, acquirer_id: 1), acquire(6, acquirer_id: 1))
    expect ann.post("/acquisitions/1/decline", "").status() == 403
    expect anonymous().post("/acquisitions/1/decline", "").status() == 401
    expect admin().post("/acquisitions/3/decline", "").status() == 404

    keyed = admin().with_header("idempotency-key", "the first try")
    first = keyed.post("/acquisitions/1/decline", "")
    expect proposed(first) == ["line 1 at [4, 5]: ann, uncontested"]
    expect keyed.post("/acquisitions/1/decline", "").body == first.body
    expect refusal(keyed.post("/acquisitions/2/decline", "")) == "409 key_reused"
    expect refusal(decline(first)) == "409 already_settled"

    statuses = tasks.map_index(3, _ => admin().post("/acquisitions/2/decline", "").status())
    expect statuses.sorted() == [200, 409, 409]
  })
}

test "an acquisition that touches no claim doesn't wait for a manager" {
  with_resellers((_, _, _) => {
    expect acquire(4, acquirer_id: 1).text_at("status") == "nothing_to_settle"
  })
}

test "when a settlement and a new claim race for a site, the keeper gets it" {
  with_resellers((ann, bo, _) => {
    _ = register(ann, company(1))
    recorded = acquire(6, acquirer_id: 1)
    replies = tasks.map_index(2, i => if i == 0 { accept(recorded) } else { register(bo, site(6)) })
    expect replies[0].status() == 200 and refusal(replies[1]) == "409 already_protected"
    expect admin().get("/sites/6/protections").int_at("items.0.reseller_id") == ann_id
  })
}
