// What a reseller can learn of its rivals.
import keys { KeyChecks }
import server/db
import server/scenarios { Reply, TestClient, anonymous, day, move_clock }
import server/test_db
import server/two_worlds
import ../access { LineId, SiteId }
import ../helpers {
  accept, acquire, add_customers, add_reseller, approve, ask, claim_path, company, deny, on_day,
  protected, refusal, register, request_path, site, unprotected, withdraw,
}
import ../main { fake_keys, with_resellers, with_server }
import ../protections
import ../scopes { Slot }
import ../turns

with scenarios
with Keys, KeyChecks = fake_keys()

// Ways for rivals to come to protect both product lines at site 2, and nothing else. Each takes ten
// days.
type RivalStory = one_early_claim | several_late_claims | withdrawn_today

fn RivalStory.play(self, ann: TestClient, cy: TestClient) -> Reply {
  match self {
    :one_early_claim => {
      registered = register(ann, site(2), lines: [1, 2], value_cents: 11_111_111)
      move_clock(day * 10)
      registered
    }
    :several_late_claims => {
      move_clock(day * 10)
      _ = register(ann, site(2), lines: [2])
      register(
        cy,
        company(1),
        lines: [1, 2],
        carve_outs: [site(1), company(3)],
        value_cents: 99_999_999,
      )
    }
    :withdrawn_today => {
      _ = withdraw(ann, claim_path(register(ann, company(1))))
      move_clock(day * 5)
      registered = register(cy, company(2), lines: [1, 2], carve_outs: [site(3)], value_cents: 0)
      move_clock(day * 5)
      withdraw(cy, claim_path(registered))
    }
  }
}

// Ann's claim on Acme comes to cover site 6. She either protects it, or has it reserved.
fn bring_under_claim(ann: TestClient, value_cents: Int, is_accepted: Bool) -> Reply {
  registered = register(ann, company(1), value_cents: value_cents)
  recorded = acquire(6, acquirer_id: 1)
  if is_accepted { expect accept(recorded).status() == 200 }
  registered
}

// Ann keeps site 1 past day 90, after some requests that are denied.
fn extend_site_1(ann: TestClient, denials: Int, days: Int) -> Reply {
  path = claim_path(register(ann, site(1)))
  move_clock(day * 60)
  for _ in 0..denials { _ = deny(ask(ann, path, 5, "We need longer")) }
  approve(ask(ann, path, days))
}

// Ann's claim on site 1 is extended on this day, and time then passes until day 95.
fn approve_on(ann: TestClient, number: Int) -> Reply {
  path = claim_path(register(ann, site(1)))
  move_clock(day * 84)
  asked = ask(ann, path, 30)
  move_clock(day * (number - 85))
  approved = approve(asked)
  move_clock(day * (95 - number))
  approved
}

test "a refused or trimmed reseller learns nothing of its rivals, but that a slot is taken" {
  set_time_limit(5m)
  other_story = each(RivalStory.several_late_claims, RivalStory.withdrawn_today)
  two_worlds.run(with_server, worlds => {
    add_customers()
    (ann, bo, cy) = (add_reseller("ann"), add_reseller("bo"), add_reseller("cy"))
    rivals = worlds.secretly_either(
      owner: ann,
      outsiders: [bo, anonymous()],
      () => RivalStory.one_early_claim.play(ann, cy),
      () => other_story.play(ann, cy),
    )
    for outsider in [bo, anonymous()] { _ = ask(outsider, claim_path(rivals), 30) }
    expect refusal(register(bo, site(2))) == "409 already_protected"
    expect register(bo, company(2)).text_at("outcome") == "trimmed"

    buyer = claim_path(register(bo, company(4)))
    expect accept(acquire(1, acquirer_id: 4)).status() == 200
    expect protected(bo.get(buyer)) == [1, 4, 5]
    worlds.also_get(["/sites/2/protections"])
    worlds.also_get(
      ["2027-03-01", "2027-03-12", "2027-05-30"].map(on => "/sites/2/protections?on={on}")
    )
  })
}

test "a refused or trimmed reseller can't tell a reserved slot from a protected one" {
  set_time_limit(5m)
  two_worlds.run(with_server, worlds => {
    add_customers()
    (ann, bo) = (add_reseller("ann"), add_reseller("bo"))
    rivals = worlds.secretly_either(
      owner: ann,
      outsiders: [bo, anonymous()],
      () => bring_under_claim(ann, value_cents: 11_111_111, is_accepted: true),
      () => bring_under_claim(ann, value_cents: 99_999_999, is_accepted: false),
    )
    for outsider in [bo, anonymous()] { _ = ask(outsider, claim_path(rivals), 30) }
    expect refusal(register(bo, site(6))) == "409 already_protected"
    trimmed = register(bo, company(6), lines: [1, 2])
    expect unprotected(bo.get(claim_path(trimmed))) == [6]
    worlds.also_get(["/sites/6/protections"])
  })
}

test "a rival learns nothing of my requests or their answers, but that a slot is still taken" {
  set_time_limit(5m)
  two_worlds.run(with_server, worlds => {
    add_customers()
    (ann, bo) = (add_reseller("ann"), add_reseller("bo"))
    own = claim_path(register(bo, company(4)))
    rivals = worlds.secretly_either(
      owner: ann,
      outsiders: [bo],
      () => extend_site_1(ann, denials: 0, days: 10),
      () => extend_site_1(ann, denials: 2, days: 90),
    )
    _ = (acquire(1, acquirer_id: 4), approve(ask(bo, own, 20)))
    move_clock(day * 35)
    expect refusal(register(bo, site(1))) == "409 already_protected"
    expect ask(bo, own, 20).status() == 201

    claim_id = rivals.text_at("claim_id")
    expect ask(bo, "/claims/{claim_id}", 30).status() == 404
    for verb in ["approve", "deny"] { _ = bo.post("{request_path(rivals)}/{verb}", "") }
    worlds.also_get([
      "/extensions?limit=1",
      "/extensions?status=denied",
      "/extensions?claim_id={claim_id}",
      "/claims?status=active&ends_by={on_day(120)}",
      "/sites/1/protections?on={on_day(120)}",
    ])
  })
}

test "a rival can't tell a late approval from a prompt one, once it's given" {
  set_time_limit(5m)
  two_worlds.run(with_server, worlds => {
    add_customers()
    (ann, bo) = (add_reseller("ann"), add_reseller("bo"))
    rivals = worlds.secretly_either(
      owner: ann,
      outsiders: [bo],
      () => approve_on(ann, 85),
      () => approve_on(ann, 95),
    )
    expect refusal(register(bo, site(1))) == "409 already_protected"
    expect ask(bo, "/claims/{rivals.text_at("claim_id")}", 30).status() == 404
    worlds.also_get(["/sites/1/protections", "/sites/1/protections?on={on_day(92)}"])
  })
}

test "a registration doesn't load what rivals hold at other sites or on other product lines" {
  with_resellers((ann, _, _) => {
    _ = register(ann, company(1), lines: [1, 2])
    (site_id, product_line_id) = (SiteId(2), LineId(1))
    with db.Pool = db.new_pool(), db.Db = test_db.of_scene() {
      taken = db.snapshot(tx => {
        protections.taken(edit tx, [site_id], Set.of([product_line_id]), turns.today(edit tx))
      })

      expect taken.keys() == [Slot { site_id, product_line_id }]
    }
  })
}
