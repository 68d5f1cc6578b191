// Applies the seniority rules to the stored claims, after a manager has changed a family tree.
import json
import sql { Row }
import time { Date }
import server/db { Tx }
import server/http { Staff }
import ./access { ClaimId, SiteId }
import ./protections { NewProtection }
import ./scopes { Scope, Slot, Unit }
import ./seniority { Contender, Party, Ruling }
import ./tree

pub data ActiveClaim is Row { party: Party, seniority: Int, scope: json.AsText<Scope> }

// The active claims whose target is one of these units.
pub fn claims_on(
  edit tx: Tx,
  manager: Staff<Text>,
  units: [Unit],
  today: Date,
) -> List<ActiveClaim> {
  tx.all<ActiveClaim>("""
    select id as claim_id, reseller_id, last_day, seniority, scope
    from {access.all_claims(manager)}
    where (site_id = any({scopes.site_ids(units)}) or company_id = any({scopes.company_ids(units)}))
      and last_day >= {today} and withdrawn_at is null
    """)
}

data Holding is Row { slot: Slot, party: Party }

fn holders(edit tx: Tx, manager: Staff<Text>, site_ids: [SiteId], today: Date) -> Map<Slot, Party> {
  held = tx.all<Holding>("""
    select site_id, product_line_id, claim_id, reseller_id, last_day
    from {access.all_protections(manager)} where site_id = any({site_ids}) and last_day >= {today}
    """)
  Map.of(held, holding => (holding.slot, holding.party))
}

// Who would keep each slot that a newcomer covers at these sites, as things stand today.
pub fn rulings(
  edit tx: Tx,
  manager: Staff<Text>,
  site_ids: [SiteId],
  today: Date,
  is_newcomer: fn(ClaimId) -> Bool,
) -> List<Ruling> {
  places = tree.places(edit tx, site_ids)
  var units = Set<Unit>()
  for place in places { units.extend(place.path) }

  contenders = claims_on(edit tx, manager, units.keys(), today).map(deal => Contender {
    party: deal.party,
    seniority: deal.seniority,
    scope: Frozen.of(deal.scope.value),
    is_newcomer: is_newcomer(deal.party.claim_id),
  })

  seniority.propose(places, contenders, holders(edit tx, manager, site_ids, today))
}

// Protects each free slot for its keeper, from today until that claim ends.
pub fn award(edit tx: Tx, manager: Staff<Text>, rulings: [Ruling], today: Date) {
  protections.add(edit tx, access.all_protections(manager), gains(rulings, today))
}

fn gains(rulings: [Ruling], today: Date) -> List<NewProtection> {
  claim every ruling in rulings {
    ruling.basis == :already_protected
      or any gain in result { gain.gives(ruling.slot, ruling.keeper, today) }
  }

  claim every gain in result {
    any ruling in rulings {
      ruling.basis != :already_protected and gain.gives(ruling.slot, ruling.keeper, today)
    }
  }

  rulings.filter(ruling => ruling.basis != :already_protected).map(ruling => NewProtection {
    slot: ruling.slot,
    claim_id: ruling.keeper.claim_id,
    reseller_id: ruling.keeper.reseller_id,
    first_day: today,
    last_day: ruling.keeper.last_day,
  })
}
