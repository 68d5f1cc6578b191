// The rivals whom an extension would keep waiting. Only a manager may learn of them.
import sql { Row }
import time { Date }
import server/db { Tx }
import server/http { Staff }
import ./access { LineId, SiteId }
import ./claims { ActiveClaim, Party }
import ./contests
import ./extensions { Extension }
import ./scopes { Place, Unit }
import ./tree

data LinesAtSite is Row { site_id: SiteId, lines: Set<LineId> }

// Other resellers' active claims that cover a slot which a pending request's claim protects on its
// last day, oldest first.
pub fn behind(edit tx: Tx, manager: Staff<Text>, request: Extension, today: Date) -> List<Party> {
  protected = access.all_protections(manager)
    .where("claim_id = {request.claim_id} and last_day = {request.old_last_day()}")

  // This sorts them. A plain `distinct` may hash them, which can take minutes if there are
  // millions.
  site_ids = tx.all<SiteId>("select unnest(array_agg(distinct site_id)) from {protected}")
  var seniorities = Map<Party, Int>()
  for batch in tree.batches(site_ids) {
    places = tree.places(edit tx, batch)
    rivals = contests.claims_over(edit tx, manager, places, today).filter(
      deal => deal.party.reseller_id != request.reseller_id and not seniorities.has(deal.party)
    )
    if rivals.is_empty() { continue }

    held = tx.all<LinesAtSite>("""
      select site_id, array_agg(product_line_id) as lines from {protected}
      where site_id = any({batch}) group by site_id
      """)
    for deal in overlapping(rivals, places, Map.of(held, site => (site.site_id, site.lines))) {
      seniorities[deal.party] = deal.seniority
    }
  }

  seniorities.entry_list().sorted_by(entry => entry.value).map(entry => entry.key)
}

// Those of the claims that cover one of the held slots at these places.
fn overlapping(
  deals: [ActiveClaim],
  places: [Place],
  held: Map<SiteId, Set<LineId>>,
) -> List<ActiveClaim> {
  claim every deal in result {
    deals.has(deal) and any place in places { overlaps(deal, place, held) }
  }

  claim every deal in deals {
    every place in places {
      if overlaps(deal, place, held) { result.has(deal) }
    }
  }

  below = positions_by_unit(places)
  deals.filter(deal => {
    scope = deal.scope
    below.get(scope.target()) is some(positions) and positions.any(at => {
      held.get(places[at].site_id) is some(lines)
        and lines.has_any(scope.product_lines())
        and scope.reaches(places[at].path)
    })
  })
}

spec fn overlaps(deal: ActiveClaim, place: Place, held: Map<SiteId, Set<LineId>>) -> Bool {
  deal.scope.reaches(place.path)
    and held.get(place.site_id) is some(lines)
    and any line in deal.scope.product_lines() { lines.has(line) }
}

// Which of the places are at or below each unit, so that a claim on one site isn't tried on them
// all.
fn positions_by_unit(places: [Place]) -> Map<Unit, List<Int>> {
  claim every at, place in places {
    every unit in place.path { result.get(unit) is some(positions) and positions.has(at) }
  }

  var below = Map<Unit, List<Int>>()
  for at, place in places {
    for unit in place.path { below.get_or_insert(unit, []).push(at) }
  }

  below
}
