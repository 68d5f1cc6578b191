// The days for which a reseller has to wait to claim the same slots again.
import keys { KeyChecks }
import server/scenarios
import ../helpers {
  accept, acquire, add_site, claim_path, company, protected, refusal, register, site, skip_days,
  unprotected, withdraw,
}
import ../main { fake_keys, with_resellers }

with scenarios
with Keys, KeyChecks = fake_keys()

test "an expired claim's slots cool off for 14 days" {
  with_resellers((ann, _, _) => {
    _ = register(ann, company(1))
    skip_days(90)
    trimmed = register(ann, site(1), lines: [1, 2])
    expect trimmed.text_at("outcome") == "trimmed"
    expect unprotected(trimmed) == [1] and protected(trimmed, line: 2) == [1]
    expect refusal(register(ann, site(1))) == "409 cooling_off"
    expect refusal(register(ann, site(1), lines: [1, 2])) == "409 already_protected"

    skip_days(13)
    expect refusal(register(ann, site(1))) == "409 cooling_off"
    skip_days(1)
    expect register(ann, site(1)).text_at("outcome") == "granted"
  })
}

test "a withdrawn claim's slots cool off, unless it was registered on the same day" {
  with_resellers((ann, bo, _) => {
    path = claim_path(register(ann, company(1)))
    skip_days(1)
    annex = add_site("Annex", 1)  // She only protects it for a day, but her claim is older.
    _ = withdraw(ann, path)
    expect refusal(register(ann, site(1))) == "409 already_protected"

    skip_days(1)
    expect withdraw(bo, claim_path(register(bo, site(1)))).status() == 200
    for id in [1, annex] { expect refusal(register(ann, site(id))) == "409 cooling_off" }
    skip_days(1)
    expect register(bo, site(1)).text_at("outcome") == "granted"
  })
}

test "cooling off leaves out what a claim only covered, and proposals and new sites ignore it" {
  with_resellers((ann, bo, _) => {
    _ = (register(bo, site(5)), register(ann, company(4)))
    skip_days(90)
    again = register(ann, company(4))
    expect protected(again) == [5]
    expect add_site("Annex", 4) == 7

    _ = register(ann, company(1))
    expect accept(acquire(4, acquirer_id: 1)).status() == 200
    expect protected(ann.get(claim_path(again))) == [4, 5, 7]
  })
}
