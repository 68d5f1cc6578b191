import time { Date }
import uuid { Uuid }
import ./access { AccountId, ClaimId, CompanyId, SiteId }
import ./partial_scopes { PartialScope }
import ./rulings { Terms }
import ./scopes { Scope }

const site = Unit.site(SiteId(1))
const buyer = Unit.company(CompanyId(2))
const plant = Place { site_id: SiteId(1), path: [site, :company(CompanyId(1)), buyer] }
const pumps = Slot { site_id: SiteId(1), product_line_id: LineId(1) }

fn party_of(seniority: u8) -> Party {
  Party {
    claim_id: ClaimId(Uuid { high: 0, low: seniority }),
    reseller_id: AccountId(seniority),
    last_day: Date { year: 2027, month: 5, day: 29 },
  }
}

// The claims on the buyer are the newcomers.
fn active_claim(seniority: u8, target: Unit, carve_outs: [Unit] = []) -> ActiveClaim {
  scope = Scope { target, carve_outs: Set.of(carve_outs), product_lines: Set.of([LineId(1)]) }
  ActiveClaim {
    party: party_of(seniority),
    seniority,
    scope: PartialScope.of(scope),
    is_newcomer: target == buyer,
  }
}

fn propose_at_plant(active: [ActiveClaim], holders: Map<Slot, Party>) -> List<Ruling> {
  propose([plant], active, holders).sites.entry_list().flat_map(entry => {
    Terms { product_line_id, keeper, basis, others } = entry.key
    entry.value.map(site_id => Ruling {
      slot: Slot { site_id, product_line_id },
      keeper,
      basis,
      others,
    })
  })
}

test "a young claim keeps what it protects against an older newcomer" {
  holders = Map.of_pairs([(pumps, party_of(2))])
  rulings = propose_at_plant([active_claim(1, buyer), active_claim(2, site)], holders)
  expect rulings == [
    Ruling { slot: pumps, keeper: party_of(2), basis: :already_protected, others: [party_of(1)] },
  ]
}

test "a free slot goes to the oldest claim that covers it, newcomer or not" {
  active = [active_claim(3, buyer), active_claim(1, buyer, [site]), active_claim(2, site)]
  expect propose_at_plant(active, Map())
    == [Ruling { slot: pumps, keeper: party_of(2), basis: :seniority, others: [party_of(3)] }]
}

test "a newcomer with no rival gets a free slot" {
  rulings = propose_at_plant([active_claim(1, buyer)], Map())
  expect rulings == [Ruling { slot: pumps, keeper: party_of(1), basis: :uncontested, others: [] }]
}

test "a slot that no newcomer covers is left alone" {
  expect propose_at_plant([active_claim(1, site), active_claim(2, buyer, [site])], Map()).is_empty()
  expect propose_at_plant([], Map()).is_empty()
}

test "a tie in seniority still has just one keeper" {
  twin = ActiveClaim { ..active_claim(2, buyer), seniority: 1 }
  expect propose_at_plant([active_claim(1, buyer), twin], Map())
    == [Ruling { slot: pumps, keeper: party_of(1), basis: :seniority, others: [party_of(2)] }]
}

test "a claim that was withdrawn today keeps its slot, though it's no longer active" {
  expect propose_at_plant([active_claim(1, buyer)], Map.of_pairs([(pumps, party_of(2))])) == [
    Ruling { slot: pumps, keeper: party_of(2), basis: :already_protected, others: [party_of(1)] },
  ]
}
