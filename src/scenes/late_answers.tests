// Answering a request after its claim has expired.
import keys { KeyChecks }
import tasks
import server/scenarios
import ../helpers {
  accept, acquire, add_site, admin, ann_id, approve, ask, bo_id, claim_path, company, deny, in_list,
  leave_unanswered, on_day, proposed, protected, refusal, register, request_path, site, skip_days,
  spans, unprotected, waiting_behind, withdraw,
}
import ../main { fake_keys, with_resellers }

with scenarios
with Keys, KeyChecks = fake_keys()

test "a late approval makes an expired claim active until the day that it asked for" {
  with_resellers((ann, bo, _) => {
    (path, asked) = leave_unanswered(ann, until: 91)
    expect ann.get(path).text_at("status") == "expired" and protected(ann.get(path)) == []
    expect in_list(admin().get("/extensions?status=pending")) == [asked.text_at("id")]
    approved = approve(asked)
    expect approved.status() == 200 and approved.text_at("status") == "approved"
    expect refusal(approve(asked)) == "409 not_pending"
    shown = ann.get(path)
    expect shown.text_at("status") == "active" and shown.text_at("last_day") == on_day(120)
    expect protected(shown) == [2, 3]
    expect refusal(register(ann, site(2))) == "409 already_protected"

    skip_days(29)
    expect refusal(register(bo, site(2))) == "409 already_protected"
    skip_days(1)
    expect register(bo, site(2)).text_at("outcome") == "granted"
  })
}

test "a claim that's approved on the seventh day is extended again, and its gap stays a gap" {
  with_resellers((ann, _, _) => {
    (path, asked) = leave_unanswered(ann, until: 97)
    expect approve(asked).status() == 200
    skip_days(3)
    shown = ann.get(path)
    expect shown.text_at("status") == "active" and shown.text_at("last_day") == on_day(120)
    expect protected(shown) == [2, 3]

    expect approve(ask(ann, path, 10)).status() == 200
    expect ann.get(path).text_at("last_day") == on_day(130)
    expect spans(2, on: 90) == [(ann_id, on_day(1), on_day(90))]
    expect spans(2, on: 91) == [] and spans(2, on: 96) == []
    expect spans(2) == [(ann_id, on_day(97), on_day(130))]

    skip_days(44)
    expect refusal(register(ann, site(2))) == "409 cooling_off"
    skip_days(1)
    expect register(ann, site(2)).text_at("outcome") == "granted"
  })
}

test "a claim that was approved late is withdrawn as usual" {
  later = each(0, 2)
  with_resellers((ann, bo, _) => {
    (path, asked) = leave_unanswered(ann, until: 93)
    _ = approve(asked)
    skip_days(later)
    expect withdraw(ann, path).status() == 200
    expect spans(2, on: 90) == [(ann_id, on_day(1), on_day(90))]
    expect spans(2) == [(ann_id, on_day(93), on_day(93 + later))]
    expect refusal(register(ann, site(2))) == "409 already_protected"

    skip_days(1)
    expect refusal(register(ann, site(2))) == "409 cooling_off"
    expect register(bo, site(2)).text_at("outcome") == "granted"
  })
}

test "a claim is expired like any other while its request waits, and once that's denied" {
  with_resellers((ann, _, _) => {
    (path, asked) = leave_unanswered(ann, until: 92)
    expect refusal(ask(ann, path, 30)) == "409 not_active"
    expect refusal(withdraw(ann, path)) == "409 not_active"
    expect refusal(register(ann, site(2))) == "409 cooling_off"

    skip_days(1)
    denied = deny(asked)
    expect denied.status() == 200 and denied.text_at("status") == "denied"
    shown = ann.get(path)
    expect shown.text_at("status") == "expired" and shown.text_at("last_day") == on_day(90)

    skip_days(11)
    expect refusal(register(ann, site(2))) == "409 cooling_off"
    skip_days(1)
    expect register(ann, site(2)).text_at("outcome") == "granted"
  })
}

test "a request lapses once its new last day has passed" {
  with_resellers((ann, _, _) => {
    (_, asked) = leave_unanswered(ann, until: 93, days: 3)
    expect ann.get(request_path(asked)).text_at("status") == "pending"
    skip_days(1)
    expect ann.get(request_path(asked)).text_at("status") == "lapsed"
    expect refusal(approve(asked)) == "409 not_pending"
  })
}

test "a request can be approved on its new last day" {
  with_resellers((ann, _, _) => {
    (_, asked) = leave_unanswered(ann, until: 93, days: 3)
    expect approve(asked).status() == 200 and spans(2) == [(ann_id, on_day(93), on_day(93))]
  })
}

test "a withdrawn claim's request gets no extra week" {
  with_resellers((ann, _, _) => {
    (path, asked) = leave_unanswered(ann, until: 88)
    _ = withdraw(ann, path)
    expect ann.get(request_path(asked)).text_at("status") == "lapsed"
    skip_days(1)
    expect refusal(approve(asked)) == "409 not_pending"
  })
}

test "an expired claim's request shows who's waiting, and its approval keeps its seniority" {
  with_resellers((ann, bo, _) => {
    path = claim_path(register(ann, company(2)))
    skip_days(49)
    trimmed = register(bo, company(1))
    expect protected(trimmed) == [1]
    skip_days(35)
    asked = ask(ann, path, 30)
    skip_days(6)
    expect waiting_behind(asked).map(each => each.claim_id) == [trimmed.text_at("id")]
    expect approve(asked).status() == 200

    skip_days(9)
    expect spans(add_site("Annex", 2)) == [(ann_id, on_day(100), on_day(120))]
  })
}

test "a late approval leaves out what a rival has taken, and later ones don't bring it back" {
  with_resellers((ann, bo, cy) => {
    (path, asked) = leave_unanswered(ann, until: 92)
    rivals = register(bo, site(3))
    expect waiting_behind(asked).map(each => each.claim_id) == [rivals.text_at("id")]
    skip_days(1)
    expect approve(asked).status() == 200
    expect protected(ann.get(path)) == [2] and unprotected(ann.get(path)) == [3]
    expect spans(3) == [(bo_id, on_day(92), on_day(181))]

    again = ask(ann, path, 10)
    expect waiting_behind(again) == []
    _ = withdraw(bo, claim_path(rivals))
    skip_days(30)
    expect approve(again).status() == 200
    expect spans(2) == [(ann_id, on_day(123), on_day(130))]
    expect protected(register(cy, company(2))) == [3]
  })
}

test "a late approval gives back a slot that a rival held until yesterday, but not until tonight" {
  with_resellers((ann, bo, _) => {
    (_, asked) = leave_unanswered(ann, until: 92)
    _ = withdraw(bo, claim_path(register(bo, site(2))))
    skip_days(1)
    _ = withdraw(bo, claim_path(register(bo, site(3))))
    expect approve(asked).status() == 200
    expect spans(2, on: 92) == [(bo_id, on_day(92), on_day(92))]
    expect spans(2) == [(ann_id, on_day(93), on_day(120))]
      and spans(3) == [(bo_id, on_day(93), on_day(93))]
  })
}

test "a late approval gives back a reserved slot, but not one that a settlement handed out" {
  with_resellers((ann, bo, cy) => {
    (path, asked) = leave_unanswered(ann, until: 92)
    _ = (register(bo, company(4)), register(cy, company(6)))
    _ = accept(acquire(3, acquirer_id: 6))
    recorded = acquire(2, acquirer_id: 4)
    expect proposed(recorded) == ["line 1 at [2]: bo, uncontested"]

    expect approve(asked).status() == 200 and protected(ann.get(path)) == [2]
    expect refusal(accept(recorded)) == "409 proposal_changed"
    expect proposed(admin().get("/acquisitions/2"))
      == ["line 1 at [2]: ann over bo, already_protected"]
  })
}

test "a late approval gives back a site that was sold, and adds none that came meanwhile" {
  with_resellers((ann, _, _) => {
    (path, asked) = leave_unanswered(ann, until: 92)
    _ = (acquire(3, acquirer_id: 4), acquire(6, acquirer_id: 2), add_site("Annex", 2))
    expect approve(asked).status() == 200
    expect protected(ann.get(path)) == [2, 3] and unprotected(ann.get(path)) == [6, 7]
  })
}

test "when a late approval and a rival's claim race, the first gets all of the slots" {
  approver = each(0, 1)
  with_resellers((ann, bo, _) => {
    (path, asked) = leave_unanswered(ann, until: 92)
    replies =
      tasks.map_index(2, i => if i == approver { approve(asked) } else { register(bo, company(2)) })
    expect replies[approver].status() == 200 and ann.get(path).text_at("status") == "active"
    rivals = replies[1 - approver]
    expect rivals.status() == 201 or refusal(rivals) == "409 already_protected"
    (holder, last_day) = if rivals.status() == 201 { (bo_id, 181) } else { (ann_id, 120) }
    for id in [2, 3] { expect spans(id) == [(holder, on_day(92), on_day(last_day))] }
  })
}
