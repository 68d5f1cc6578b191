// Recording acquisitions, and what they propose.
import keys { KeyChecks }
import tasks
import server/scenarios
import ../helpers {
  acquire, add_company, add_line, add_reseller, add_site, admin, attempt, claim_path, company,
  proposed, protected, refusal, register, site, skip_days, withdraw,
}
import ../main { fake_keys, with_resellers, with_server }

with scenarios
with Keys, KeyChecks = fake_keys()

test "an acquisition moves a company and finds the overlaps, but changes no protection" {
  with_resellers((ann, bo, _) => {
    (older, younger) = (register(ann, company(1)), register(bo, company(5), lines: [1, 2]))
    recorded = acquire(4, acquirer_id: 2)
    expect proposed(recorded)
      == ["line 1 at [4]: ann, uncontested", "line 1 at [5]: bo over ann, already_protected"]
    expect admin().get("/acquisitions/1").body == recorded.body
    expect admin().get("/acquisitions").int_at("items.0.company_id") == 4
    expect ann.get("/companies/4").int_at("parent_id") == 2
    expect protected(ann.get(claim_path(older))) == [1, 2, 3]
    expect bo.get(claim_path(younger)).body == younger.body
    expect ann.get("/acquisitions/1").status() == 403
  })
}

test "a free site is proposed for the oldest active claim that covers it" {
  with_resellers((ann, bo, cy) => {
    withdrawn = claim_path(register(cy, company(3)))
    _ = (register(bo, company(2)), register(ann, company(1)), withdraw(cy, withdrawn))
    expect proposed(acquire(4, acquirer_id: 3)) == ["line 1 at [4, 5]: bo over ann, seniority"]
  })
}

test "a claim on a seller keeps the subsidiary that's sold" {
  with_resellers((ann, bo, _) => {
    _ = register(ann, company(1))
    seller = claim_path(register(bo, company(4)))
    recorded = acquire(5, acquirer_id: 1)
    expect recorded.int_at("former_parent_id") == 4
    expect proposed(recorded) == ["line 1 at [5]: bo over ann, already_protected"]
    expect protected(bo.get(seller)) == [4, 5]
  })
}

test "a purchase by a carved-out subsidiary, or a move inside a claim, brings no overlap" {
  with_resellers((ann, _, _) => {
    _ = register(ann, company(4), carve_outs: [company(5)])
    expect proposed(acquire(6, acquirer_id: 5)) == []
    _ = register(ann, company(1))
    expect proposed(acquire(3, acquirer_id: 1)) == []
  })
}

// Sites are loaded a thousand at a time, so these carve-outs are at the ends of their batches.
test "carve-outs count wherever they fall among thousands of sites, in any order" {
  with_server(() => {
    _ = add_line("Pumps")
    acme = add_company("Acme")
    (bolt, cog) = (add_company("Bolt", acme), add_company("Cog"))
    expect attempt([
      "insert into site (name, company_id) select 'Site', {bolt} from generate_series(1, 2001)",
    ]) == "saved"
    _ = (add_site("Akron", acme), add_site("Cary", cog))
    (ann, bo, cy) = (add_reseller("ann"), add_reseller("bo"), add_reseller("cy"))

    carved: List<Int> = [2001, 1, 1001, 1000]
    path = claim_path(register(bo, company(bolt)))
    expect register(ann, company(acme), carve_outs: carved.map(site)).text_at("outcome")
      == "trimmed"
    _ = withdraw(bo, path)
    skip_days(1)
    expect acquire(bolt, acquirer_id: cog).text_at("status") == "nothing_to_settle"

    rest = List.filled_by(2001, at => at + 1).filter(id => not carved.has(id))
    expect proposed(acquire(bolt, acquirer_id: acme)) == ["line 1 at {rest}: ann, uncontested"]
    trimmed = register(cy, company(bolt))
    expect trimmed.status() == 201 and trimmed.text_at("outcome") == "trimmed"
    expect protected(trimmed) == carved.sorted()
  })
}

test "no company comes to own itself, even if two acquisitions are recorded at once" {
  with_resellers((_, _, _) => {
    expect refusal(acquire(1, acquirer_id: 1)) == "409 circular_ownership"
    expect refusal(acquire(1, acquirer_id: 3)) == "409 circular_ownership"
    expect refusal(acquire(2, acquirer_id: 1)) == "409 already_owned"
    expect refusal(acquire(7, acquirer_id: 1)) == "400 unknown_company"
    expect refusal(acquire(1, acquirer_id: 7)) == "400 unknown_company"

    deals = [(1, 5), (4, 3)]
    statuses = tasks.map_index(2, i => acquire(deals[i].0, acquirer_id: deals[i].1).status())
    expect statuses.sorted() == [201, 409]
  })
}
