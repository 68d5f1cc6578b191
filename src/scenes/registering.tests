// Registering claims.
import keys { KeyChecks }
import tasks
import server/scenarios
import server/test_db
import ../helpers { admin, company, protected, refusal, register, site, skip_days }
import ../main { fake_keys, with_resellers }

with scenarios
with Keys, KeyChecks = fake_keys()

test "a claim on a company covers its subsidiaries, apart from its carve-outs" {
  with_resellers((ann, bo, _) => {
    whole = register(ann, company(1))
    expect whole.status() == 201 and whole.text_at("outcome") == "granted"
    expect protected(whole) == [1, 2, 3] and protected(whole, line: 2) == []

    carved = register(bo, company(1), lines: [2], carve_outs: [company(2)])
    expect carved.text_at("outcome") == "granted" and protected(carved, line: 2) == [1]
    expect protected(register(bo, company(4), carve_outs: [site(4)])) == [5]
  })
}

test "a claim is trimmed to what's free, and refused if nothing is" {
  with_resellers((ann, bo, cy) => {
    expect protected(register(ann, site(2))) == [2]
    trimmed = register(bo, company(1), lines: [1, 2])
    expect trimmed.text_at("outcome") == "trimmed"
    expect protected(trimmed) == [1, 3] and protected(trimmed, line: 2) == [1, 2, 3]
    expect trimmed.json_at("unprotected") == `[{"product_line_id":1,"site_ids":[2]}]`

    expect refusal(register(cy, company(2))) == "409 already_protected"
    expect refusal(register(ann, site(2))) == "409 already_protected"
    expect refusal(register(cy, company(6), carve_outs: [site(6)])) == "409 no_sites"
  })
}

test "a claim has to come from a reseller, and name things that exist" {
  with_resellers((ann, _, _) => {
    expect register(admin(), site(1)).status() == 403
    expect register(ann, site(1), lines: []).status() == 400
    expect register(ann, site(1), value_cents: -1).status() == 400
    expect refusal(register(ann, site(1), lines: [1, 3])) == "400 unknown_product_line"
    for target in [site(7), company(7)] {
      expect refusal(register(ann, target)) == "400 unknown_target"
    }

    for unit in [company(1), company(2), site(4), site(7)] {
      expect refusal(register(ann, company(2), carve_outs: [unit])) == "400 bad_carve_out"
    }
  })
}

test "a deal's value has at most 15 digits, and comes back exactly" {
  with_resellers((ann, _, _) => {
    expect register(ann, site(1), value_cents: 1_000_000_000_000_000).status() == 400
    largest = register(ann, site(1), value_cents: 999_999_999_999_999)
    expect largest.status() == 201 and largest.json_at("value_cents") == "999999999999999"
  })
}

test "protection lasts through its 90th day" {
  with_resellers((ann, bo, _) => {
    expect register(ann, site(1)).text_at("last_day") == "2027-05-29"
    skip_days(89)
    expect register(bo, site(1)).status() == 409
    skip_days(1)
    expect register(bo, site(1)).status() == 201
  })
}

test "when resellers claim at once, each site goes to exactly one of them" {
  with_resellers((ann, bo, cy) => {
    resellers = [ann, bo, cy]
    replies = tasks.map_index(3, i => register(resellers[i], company(3 - i)))
    var sites = List<Int>()
    for reply in replies {
      if reply.status() == 201 { sites += protected(reply) }
    }

    expect sites.sorted() == [1, 2, 3]
    expect replies.all(reply => reply.status() == 201 or refusal(reply) == "409 already_protected")
  })
}

test "a retry with an idempotency key isn't refused by its own first try" {
  with_resellers((ann, _, _) => {
    retrying = ann.with_header("idempotency-key", "k")
    _ = simulate(only: [:lost_reply], () => register(retrying, company(1)))
    expect protected(register(retrying, company(1))) == [1, 2, 3]
    expect test_db.rows("select id from claim").size == 1
  })
}
