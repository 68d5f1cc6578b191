// Approving and denying a request before its claim expires.
import keys { KeyChecks }
import tasks
import server/scenarios
import ../helpers {
  accept, acquire, add_site, admin, admin_id, ann_id, approve, ask, claim_path, company, deny,
  in_list, on_day, protected, refusal, register, request_path, site, skip_days, spans, withdraw,
}
import ../main { fake_keys, with_resellers }

with scenarios
with Keys, KeyChecks = fake_keys()

test "an approval moves the last day of a claim and its protection, and is final" {
  with_resellers((ann, bo, _) => {
    path = claim_path(register(ann, company(1)))
    _ = register(ann, site(6))
    skip_days(60)
    asked = ask(ann, path, 30)
    for verb in ["approve", "deny"] {
      expect ann.post("{request_path(asked)}/{verb}", "").status() == 403
    }

    approved = approve(asked)
    expect approved.status() == 200 and approved.text_at("status") == "approved"
    expect approved.int_at("answered_by") == admin_id
    expect approved.text_at("answered_at").starts_with(on_day(61))
    for reply in [approve(asked), deny(asked)] { expect refusal(reply) == "409 not_pending" }
    expect ann.get(path).text_at("last_day") == on_day(120)
    expect spans(1) == [(ann_id, on_day(1), on_day(120))]
      and spans(6) == [(ann_id, on_day(1), on_day(90))]

    skip_days(59)
    expect refusal(register(bo, site(1))) == "409 already_protected"
    skip_days(1)
    expect register(bo, site(1)).text_at("outcome") == "granted"
    expect ann.get(request_path(asked)).body == approved.body
  })
}

test "a claim is extended again and again, up to 270 days" {
  with_resellers((ann, _, _) => {
    registered = register(ann, company(1))
    path = claim_path(registered)
    skip_days(60)
    _ = approve(ask(ann, path, 90))
    skip_days(90)
    _ = approve(ask(ann, path, 60))
    expect ann.get(path).text_at("last_day") == on_day(240)
    expect refusal(ask(ann, path, 31)) == "409 too_early"

    skip_days(60)
    expect refusal(ask(ann, path, 31)) == "409 too_long"
    last = ask(ann, path, 30)
    expect refusal(ask(ann, path, 31)) == "409 already_pending"
    expect in_list(ann.get("/extensions?claim_id={registered.text_at("id")}"), "new_last_day")
      == [on_day(270), on_day(240), on_day(180)]
    expect approve(last).status() == 200 and spans(1) == [(ann_id, on_day(1), on_day(270))]
  })
}

test "a denial leaves the claim as it was, and a withdrawal lapses the next request at once" {
  with_resellers((ann, _, _) => {
    registered = register(ann, company(1))
    path = claim_path(registered)
    skip_days(69)
    denied = deny(ask(ann, path, 30))
    expect denied.status() == 200 and refusal(approve(denied)) == "409 not_pending"
    expect ann.get(path).body == registered.body and spans(1) == [(ann_id, on_day(1), on_day(90))]

    again = ask(ann, path, 30)
    _ = withdraw(ann, path)
    expect in_list(ann.get("/extensions"), "status") == ["lapsed", "denied"]
    expect refusal(approve(again)) == "409 not_pending"
    expect refusal(ask(ann, path, 30)) == "409 not_active"
  })
}

test "proposals, reservations, new sites and withdrawal go by the new last day" {
  with_resellers((ann, _, cy) => {
    path = claim_path(register(ann, company(1)))
    skip_days(69)
    recorded = acquire(4, acquirer_id: 1)
    _ = approve(ask(ann, path, 30))
    expect refusal(accept(recorded)) == "409 proposal_changed"

    skip_days(30)
    expect refusal(register(cy, site(4))) == "409 already_protected"
    expect accept(admin().get("/acquisitions/1")).status() == 200
    for id in [4, add_site("Annex", 1)] { expect spans(id) == [(ann_id, on_day(100), on_day(120))] }
    expect withdraw(ann, path).status() == 200
    expect spans(1) == [(ann_id, on_day(1), on_day(100))]
  })
}

test "an approval covers a site that was gained after the request, and adds none" {
  with_resellers((ann, bo, _) => {
    (rivals, path) = (claim_path(register(bo, site(2))), claim_path(register(ann, company(1))))
    skip_days(60)
    asked = ask(ann, path, 30)
    skip_days(1)
    annex = add_site("Annex", 1)
    skip_days(1)
    _ = (acquire(1, acquirer_id: 4), withdraw(bo, rivals))
    skip_days(1)
    expect approve(asked).status() == 200
    expect spans(1) == [(ann_id, on_day(1), on_day(120))]
    expect spans(annex) == [(ann_id, on_day(62), on_day(120))]
    expect protected(ann.get(path)) == [1, 3, annex] and spans(2) == []
  })
}

test "a site that was sold is extended too, and then cools off" {
  with_resellers((ann, _, _) => {
    path = claim_path(register(ann, company(2)))
    skip_days(1)
    settled = accept(acquire(6, acquirer_id: 2))
    skip_days(1)
    _ = acquire(6, acquirer_id: 1)
    skip_days(58)
    _ = approve(ask(ann, path, 10))
    expect spans(6) == [(ann_id, on_day(2), on_day(100))]
    expect admin().get("/acquisitions/1").body == settled.body

    skip_days(53)
    expect refusal(register(ann, site(6))) == "409 cooling_off"
    skip_days(1)
    expect register(ann, site(6)).text_at("outcome") == "granted"
  })
}

test "of several requests or answers at once, just one counts" {
  with_resellers((ann, _, _) => {
    path = claim_path(register(ann, company(1)))
    skip_days(80)
    replies = tasks.map_index(3, _ => ask(ann, path, 5)).sorted_by(reply => reply.status())
    (asked, refused) = (replies[0], replies[1..])
    expect asked.status() == 201 and refused.all(reply => refusal(reply) == "409 already_pending")

    answers = tasks.map_index(3, i => if i == 1 { deny(asked) } else { approve(asked) })
    expect answers.map(reply => reply.status()).sorted() == [200, 409, 409]
    last_day = if answers[1].status() == 200 { 90 } else { 95 }
    expect spans(1) == [(ann_id, on_day(1), on_day(last_day))]
  })
}

test "when an approval and a withdrawal race, the claim ends today" {
  approver = each(0, 1)
  with_resellers((ann, _, _) => {
    path = claim_path(register(ann, company(1)))
    skip_days(60)
    asked = ask(ann, path, 30)
    replies =
      tasks.map_index(2, i => if i == approver { approve(asked) } else { withdraw(ann, path) })

    status = ann.get(request_path(asked)).text_at("status")
    expect (replies[approver].status(), status) is (200, "approved") | (409, "lapsed")
    expect replies[1 - approver].status() == 200 and spans(1) == [(ann_id, on_day(1), on_day(61))]
  })
}
