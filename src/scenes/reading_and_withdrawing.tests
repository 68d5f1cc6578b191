// Reading and withdrawing claims.
import keys { KeyChecks }
import server/scenarios
import ../helpers {
  admin, ann_id, bo_id, claim_path, company, in_list, protected, refusal, register, site, skip_days,
  withdraw,
}
import ../main { fake_keys, with_resellers }

with scenarios
with Keys, KeyChecks = fake_keys()

test "managers see every claim, and a reseller only its own" {
  with_resellers((ann, bo, _) => {
    registered = register(ann, company(1), carve_outs: [site(2)])
    path = claim_path(registered)
    for reader in [ann, admin()] {
      expect reader.get(path).body == registered.body
      expect reader.get("/claims").int_at("items.0.value_cents") == 500_000
      expect reader.get("/sites/3/protections").int_at("items.0.reseller_id") == ann_id
    }

    expect bo.get(path).status() == 404 and withdraw(bo, path).status() == 404
    expect bo.get("/claims").int_at("items.size") == 0
    expect bo.get("/sites/3/protections").int_at("items.size") == 0
  })
}

test "a withdrawn claim frees its sites on the next day, and its past days stay on record" {
  with_resellers((ann, bo, _) => {
    (path, kept) = (claim_path(register(ann, site(1))), claim_path(register(ann, site(2))))
    expect withdraw(ann, path).text_at("status") == "withdrawn"
    expect refusal(withdraw(ann, path)) == "409 not_active"
    expect register(bo, site(1)).status() == 409

    skip_days(1)
    expect protected(register(bo, company(1))) == [1, 3]
    expect protected(ann.get(path)) == [] and protected(ann.get(kept)) == [2]
    expect admin().get("/sites/1/protections").int_at("items.0.reseller_id") == bo_id
    expect admin().get("/sites/1/protections?on=2027-03-01").int_at("items.0.reseller_id") == ann_id

    skip_days(89)
    expect ann.get(kept).text_at("status") == "expired"
    expect refusal(withdraw(ann, kept)) == "409 not_active"
  })
}

test "a claim can be withdrawn on its last day" {
  with_resellers((ann, _, _) => {
    path = claim_path(register(ann, site(1)))
    skip_days(89)
    expect withdraw(ann, path).text_at("last_day") == "2027-05-29"
  })
}

test "claims are filtered by status and by last day" {
  with_resellers((ann, bo, _) => {
    expired = register(ann, site(1)).text_at("id")
    skip_days(1)
    ending = register(ann, site(2)).text_at("id")
    skip_days(89)  // It's 2027-05-30.
    (withdrawn, rivals) =
      (register(ann, site(3)).text_at("id"), register(bo, site(4)).text_at("id"))
    _ = withdraw(ann, "/claims/{withdrawn}")

    expect in_list(admin().get("/claims?status=active")) == [rivals, ending]
    expect in_list(ann.get("/claims?status=active")) == [ending]
    expect in_list(ann.get("/claims?status=expired")) == [expired]
    expect in_list(ann.get("/claims?status=withdrawn")) == [withdrawn]
    expect in_list(admin().get("/claims?ends_by=2027-05-29")) == [expired]
    expect in_list(admin().get("/claims?ends_by=2027-05-30&status=active")) == [ending]
    expect in_list(bo.get("/claims?ends_by=9999-12-31")) == [rivals]
    expect in_list(bo.get("/claims?ends_by=0001-01-01")) == []

    path = "/claims?ends_by=2027-05-30&limit=2"
    first = admin().get(path)
    expect in_list(first) == [withdrawn, ending]
    expect in_list(admin().get("{path}&after={first.text_at("next")}")) == [expired]

    skip_days(1)
    expect in_list(ann.get("/claims?status=expired")) == [ending, expired]
    for status in ["pending", ""] { expect ann.get("/claims?status={status}").status() == 400 }
    for date in ["2027-02-30", "0000-01-01", "soon", ""] {
      expect ann.get("/claims?ends_by={date}").status() == 400
    }
  })
}
