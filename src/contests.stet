// Applies the seniority rules to the stored claims, after a manager has changed a family tree.
import error
import sql { Row }
import time { Date }
import server/db { Tx }
import server/http { Staff }
import ./access { ClaimId, Claims, LineId, Site, SiteId }
import ./budgets
import ./claims { ActiveClaim, Party }
import ./overlaps
import ./proposals { Proposal }
import ./protections { NewProtection }
import ./rulings { Ruling, Rulings }
import ./scope_queries
import ./scopes { Place, Slot, Unit }
import ./tree
import ./turns

fn active_claims(manager: Staff<Text>, today: Date) -> sql.Rows<Claims> {
  access.all_claims(manager).where(claims.has_status(:active, today))
}

// The active claims whose target is one of these units, with their carve-outs among the same units.
pub fn claims_on(
  edit tx: Tx,
  manager: Staff<Text>,
  units: [Unit],
  today: Date,
) -> List<ActiveClaim> {
  tx.all<ActiveClaim>("""
    select part.*, reseller_id, last_day, seniority, site_id, company_id
    from {active_claims(manager, today)}
    join {scope_queries.parts_for(manager, units)} part on part.claim_id = claim.id
    where site_id = any({scopes.site_ids(units)}) or company_id = any({scopes.company_ids(units)})
    """)
}

// The active claims whose target is one of these sites, or owns one.
pub fn claims_over(
  edit tx: Tx,
  manager: Staff<Text>,
  places: [Place],
  today: Date,
) -> List<ActiveClaim> {
  claims_on(edit tx, manager, scopes.units_of(places), today)
}

data Holding is Row { slot: Slot, party: Party }

fn holders(edit tx: Tx, manager: Staff<Text>, site_ids: [SiteId], today: Date) -> Map<Slot, Party> {
  held = tx.all<Holding>("""
    select site_id, product_line_id, claim_id, reseller_id, last_day
    from {access.all_protections(manager)} where site_id = any({site_ids}) and last_day >= {today}
    """)
  Map.of(held, holding => (holding.slot, holding.party))
}

// Who would keep each slot that a newcomer covers at these sites, as things stand now.
pub fn proposal(
  edit tx: Tx,
  manager: Staff<Text>,
  site_ids: [SiteId],
  now: Moment,
  newcomer_ids: Set<ClaimId>,
) -> Proposal {
  // It has what the seniority rules say of each batch, and nothing else.
  claim before Proposal.of(shown) {
    every ruling: Ruling {
      shown.has(ruling) == any overlaps.propose returned part { part.has(ruling) }
    }
  }

  var rulings = Rulings()
  for at, batch in tree.batches(site_ids) {
    if at > 0 and turns.now(edit tx) - now > budgets.proposal_time {
      fail error.other("the proposal takes too long to work out")
    }

    rulings.merge(load_and_propose(edit tx, manager, batch, time.date(now), newcomer_ids))
  }

  Proposal.of(rulings)
}

fn load_and_propose(
  edit tx: Tx,
  manager: Staff<Text>,
  site_ids: [SiteId],
  today: Date,
  newcomer_ids: Set<ClaimId>,
) -> Rulings {
  places = tree.places(edit tx, site_ids)
  var active = claims_over(edit tx, manager, places, today)
  for edit deal in active { deal.is_newcomer = newcomer_ids.has(deal.party.claim_id) }
  overlaps.propose(places, active, holders(edit tx, manager, site_ids, today))
}

// Protects each free slot for its keeper, from today until that claim ends.
pub fn award(edit tx: Tx, manager: Staff<Text>, proposal: Proposal, today: Date) {
  protections.add(edit tx, access.all_protections(manager), gains(proposal, today))
}

fn gains(proposal: Proposal, today: Date) -> List<NewProtection> {
  claim hands_out(proposal, result, today)
  claim result.size == proposal.free_slot_count()

  var new = List<NewProtection>()
  for at, item in proposal.items {
    invariant new.size == proposal.items[..at].sum(done => done.free_sites().size)

    new.append(item.free_sites().map(site_id => {
      NewProtection(Slot { site_id, product_line_id: item.product_line_id }, item.keeper, today)
    }))
  }

  new
}

// Whether `new` gives each of the proposal's free slots to its keeper, and does nothing else.
pub spec fn hands_out(proposal: Proposal, new: [NewProtection], today: Date) -> Bool {
  (every item in proposal.items {
    item.basis == :already_protected or every site_id in item.site_ids {
      any gain in new {
        gain.gives(Slot { site_id, product_line_id: item.product_line_id }, item.keeper, today)
      }
    }
  })
    and every gain in new {
      any item in proposal.items {
        item.basis != :already_protected and any site_id in item.site_ids {
          gain.gives(Slot { site_id, product_line_id: item.product_line_id }, item.keeper, today)
        }
      }
    }
}

data Oldest is Row { product_line_id: LineId, party: Party }

// Gives each product line at a new site to the oldest active claim that covers it. The database
// picks them, since there may be any number of others.
pub fn protect_new_site(edit tx: Tx, manager: Staff<Text>, site: Site, today: Date) {
  owners = tree.lineage(edit tx, site.company_id)
  oldest = tx.all<Oldest>("""
    select distinct on (product_line_id) product_line_id, claim_id, reseller_id, last_day
    from {active_claims(manager, today)}
    join {scope_queries.parts_for(manager, owners.map(id => Unit.company(id)))} part on part.claim_id = claim.id
    cross join unnest(product_line_ids) product_line_id
    where {scope_queries.reaches_new_site(owners)}
    order by product_line_id, seniority
    """)
  new = oldest.map(found => {
    slot = Slot { site_id: site.id, product_line_id: found.product_line_id }
    NewProtection(slot, found.party, today)
  })

  protections.add(edit tx, access.all_protections(manager), new)
}
