// Asking for more days, and reading those requests.
import keys { KeyChecks }
import server/scenarios
import ../helpers {
  acquire, add_line, add_site, admin, ann_id, approve, ask, bo_id, claim_path, company, deny,
  in_list, on_day, protected, refusal, register, request_path, site, skip_days, spans,
  waiting_behind, withdraw,
}
import ../main { fake_keys, with_resellers }

with scenarios
with Keys, KeyChecks = fake_keys()

test "only a claim's reseller asks, with good input, in its last 30 days and once at a time" {
  with_resellers((ann, bo, _) => {
    registered = register(ann, company(1))
    path = claim_path(registered)
    skip_days(59)
    expect refusal(ask(ann, path, 30)) == "409 too_early"

    skip_days(1)
    for days in [-1, 0, 91] { expect ask(ann, path, days).status() == 400 }
    for reason in ["", " \n", "a\u{0}", "é".repeat(501)] {
      expect ask(ann, path, 30, reason).status() == 400
    }

    for body in [`{"days":30}`, `{"reason":"Late"}`, `{"days":1.5,"reason":"Late"}`] {
      expect ann.post("{path}/extensions", body).status() == 400
    }

    asked = ask(ann, path, 30, "é".repeat(500))
    expect asked.status() == 201 and asked.text_at("status") == "pending"
    expect asked.text_at("claim_id") == registered.text_at("id")
      and asked.int_at("reseller_id") == ann_id
    expect asked.int_at("days") == 30 and asked.text_at("new_last_day") == on_day(120)
    expect asked.text_at("reason") == "é".repeat(500)
    expect asked.text_at("requested_at").starts_with(on_day(61))
    expect asked.json_at("answered_by") == "null" and asked.json_at("answered_at") == "null"
    expect ann.get(path).body == registered.body

    expect refusal(ask(ann, path, 30)) == "409 already_pending"
    expect ask(bo, path, 30).status() == 404 and ask(admin(), path, 30).status() == 403
  })
}

test "a request protects nothing, and lapses seven days after its claim expires" {
  with_resellers((ann, bo, _) => {
    path = claim_path(register(ann, company(1)))
    skip_days(89)
    asked = ask(ann, path, 30)
    expect in_list(admin().get("/extensions?status=pending")) == [asked.text_at("id")]

    skip_days(1)
    expect register(bo, site(2)).text_at("outcome") == "granted"
    skip_days(6)
    expect ann.get(request_path(asked)).text_at("status") == "pending"

    skip_days(1)
    expect ann.get(request_path(asked)).text_at("status") == "lapsed"
    expect in_list(admin().get("/extensions?status=pending")) == []
    expect in_list(admin().get("/extensions?status=lapsed")) == [asked.text_at("id")]
    for reply in [approve(asked), deny(asked)] { expect refusal(reply) == "409 not_pending" }
    expect refusal(ask(ann, path, 30)) == "409 not_active"
    expect refusal(register(ann, site(1))) == "409 cooling_off"
    expect register(bo, site(1)).text_at("outcome") == "granted"
  })
}

test "managers see every request, newest first, and a reseller only its own" {
  with_resellers((ann, bo, cy) => {
    (anns, bos) = (register(ann, site(1)), register(bo, site(2)))
    skip_days(60)
    (first, second) = (ask(ann, claim_path(anns), 1), ask(bo, claim_path(bos), 90))
    (older, newer) = (first.text_at("id"), second.text_at("id"))

    page = admin().get("/extensions?limit=1")
    expect in_list(page) == [newer]
    expect in_list(admin().get("/extensions?after={page.text_at("next")}")) == [older]
    expect in_list(ann.get("/extensions")) == [older] and in_list(cy.get("/extensions")) == []
    expect ann.get(request_path(first)).body == first.body
    expect bo.get(request_path(first)).status() == 404

    of_anns = "/extensions?claim_id={anns.text_at("id")}"
    expect in_list(admin().get(of_anns)) == [older] and in_list(bo.get(of_anns)) == []
    expect in_list(admin().get("{of_anns}&status=denied")) == []
    for filter in ["status=active", "status=", "claim_id=1", "claim_id="] {
      expect ann.get("/extensions?{filter}").status() == 400
    }
  })
}

test "only a manager is shown who's waiting, and only while the request is pending" {
  with_resellers((ann, bo, _) => {
    registered = register(ann, company(2))
    skip_days(49)
    trimmed = register(bo, company(1))
    expect protected(trimmed) == [1]
    skip_days(11)
    asked = ask(ann, claim_path(registered), 30)
    path = request_path(asked)
    expect admin().get(path).json_at("waiting")
      == "[\{\"claim_id\":\"{trimmed.text_at("id")}\",\"reseller_id\":{bo_id},\"last_day\":\"{on_day(139)}\"\}]"
    for reply in [asked, ann.get(path), admin().get("/extensions")] {
      expect not reply.contains("waiting")
    }

    expect bo.get(path).status() == 404 and in_list(bo.get("/extensions")) == []

    ending = "/claims?status=active&ends_by={on_day(90)}"
    expect in_list(admin().get(ending)) == [registered.text_at("id")]
    _ = approve(asked)
    expect in_list(admin().get(ending)) == [] and not admin().get(path).contains("waiting")

    skip_days(39)  // She's still senior to Bo.
    expect spans(add_site("Annex", 2)) == [(ann_id, on_day(100), on_day(120))]
  })
}

test "a claim only waits if it's a rival's, active, and covers a slot that's protected" {
  with_resellers((ann, bo, cy) => {
    buyer = register(cy, company(4))
    _ = register(bo, site(1))  // So at site 1 Ann only protects line 2.
    path = claim_path(register(ann, company(1), lines: [1, 2]))
    skip_days(60)
    asked = ask(ann, path, 30)
    expect waiting_behind(asked) == []

    // Each of these has a product line of its own, so that it isn't refused.
    _ = register(ann, site(2), lines: [1, add_line("Hoses")])
    _ = withdraw(bo, claim_path(register(bo, site(2), lines: [1, add_line("Seals")])))
    _ = register(bo, company(1), lines: [1, add_line("Tanks")], carve_outs: [company(2)])
    expect waiting_behind(asked) == []

    late = register(bo, company(1), lines: [2, add_line("Taps")])
    _ = acquire(3, acquirer_id: 4)
    expect waiting_behind(asked).map(each => each.claim_id)
      == [buyer.text_at("id"), late.text_at("id")]
  })
}
