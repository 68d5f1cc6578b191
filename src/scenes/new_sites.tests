// Which claim gets a site that a manager adds.
import keys { KeyChecks }
import server/scenarios
import ../helpers {
  acquire, add_site, ann_id, bo_id, claim_path, company, protected, register, skip_days, spans,
  withdraw,
}
import ../main { fake_keys, with_resellers }

with scenarios
with Keys, KeyChecks = fake_keys()

test "a new site goes to the oldest active claim that covers it, until that claim ends" {
  with_resellers((ann, bo, cy) => {
    withdrawn = claim_path(register(cy, company(3)))
    older = claim_path(register(ann, company(2)))
    younger = claim_path(register(bo, company(1), lines: [1, 2]))
    _ = withdraw(cy, withdrawn)

    expect add_site("Annex", 3) == 7
    expect protected(cy.get(withdrawn)) == [3] and protected(ann.get(older)) == [2, 7]
    expect protected(bo.get(younger)) == [1] and protected(bo.get(younger), line: 2) == [1, 2, 3, 7]

    skip_days(89)
    expect add_site("Depot", 3) == 8
    expect protected(ann.get(older)) == [2, 7, 8]
    skip_days(1)
    expect add_site("Yard", 3) == 9
    expect protected(register(cy, company(3))) == [3, 7, 8, 9]
  })
}

test "a carve-out keeps a claim from a new site, unless it has become the target's owner" {
  with_resellers((ann, bo, _) => {
    _ = register(ann, company(1), carve_outs: [company(3)])
    _ = register(bo, company(1), lines: [1, 2])
    expect spans(add_site("Annex", 3)).map(span => span.0) == [bo_id, bo_id]
    expect spans(add_site("Depot", 2)).map(span => span.0) == [ann_id, bo_id]

    _ = (acquire(3, acquirer_id: 6), acquire(1, acquirer_id: 3))
    expect spans(add_site("Yard", 2)).map(span => span.0) == [ann_id, bo_id]
    expect spans(add_site("Mill", 3)).is_empty()
  })
}
