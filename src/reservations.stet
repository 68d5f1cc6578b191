// A pending proposal reserves the free slots that it offers. Reservations aren't stored. They're
// worked out from the claims and the tree, as the proposal is, so the two never drift apart.
import sql { Row }
import time { Date }
import server/db { Tx }
import ./access { LineId, SiteId }
import ./claims { ActiveClaim, Party }
import ./overlaps
import ./partial_scopes { PartialScope }
import ./rulings { Ruling }
import ./scope_queries
import ./scopes { Place, Slot }
import ./tree

// An active claim that a pending acquisition newly brought over some sites.
// A reseller's request reads this, so it doesn't say whose the claim is, when it ends or what it's
// worth.
pub data Newcomer is Row { scope: PartialScope, site_ids: Set<SiteId> }

// There may be any number of newcomers, so about this many bytes of them are loaded at a time.
const page_bytes = 16 << 20

// The slots at these sites and on these product lines that a pending proposal has today. Each is
// either protected or reserved.
pub fn in_proposals(edit tx: Tx, site_ids: [SiteId], lines: Set<LineId>, today: Date) -> Set<Slot> {
  claim if succeeds {
    every slot: Slot {
      result.has(slot) == any at_stake returned part { part.has(slot) }
    }
  }

  claim before at_stake(_, _, asked) { identical(asked, lines) }

  var slots = Set<Slot>()
  for batch in tree.batches(pending_among(edit tx, site_ids)) {
    places = tree.places(edit tx, batch)
    var rows_read = 0
    loop {
      rows = scope_queries.pending_newcomers(scopes.units_of(places), lines, today, rows_read)
      (newcomers, has_more) = tx.all_up_to_bytes<Newcomer>("select * from {rows}", page_bytes)
      slots.add_all(at_stake(places, newcomers, lines))
      rows_read += newcomers.size
      if not has_more { break }
    }
  }

  slots
}

fn pending_among(edit tx: Tx, site_ids: [SiteId]) -> List<SiteId> {
  var pending = List<SiteId>()
  for batch in tree.batches(site_ids) {
    pending.append(tx.all<SiteId>("select site_id from {access.pending_sites(batch)}"))
  }

  pending
}

// A proposal has the slots that its newcomers cover, whoever would keep them.
fn at_stake(places: [Place], newcomers: [Newcomer], lines: Set<LineId>) -> Set<Slot> {
  claim every slot: Slot {
    result.has(slot)
      == (lines.has(slot.product_line_id) and any newcomer in newcomers {
        any place in places { covers(newcomer, place, slot) }
      })
  }

  var slots = Set<Slot>()
  for newcomer in newcomers {
    scope = newcomer.scope
    covered = scope.sites(places.filter(place => newcomer.site_ids.has(place.site_id)))
    slots.extend(scopes.slots(covered, lines.intersection(scope.product_lines())))
  }

  slots
}

spec fn covers(newcomer: Newcomer, place: Place, slot: Slot) -> Bool {
  place.site_id == slot.site_id
    and newcomer.site_ids.has(slot.site_id)
    and newcomer.scope.reaches(place.path)
    and newcomer.scope.product_lines().has(slot.product_line_id)
}

// Whether two scopes differ only in carve-outs away from these places, and in other product lines.
spec fn are_alike(
  one: PartialScope,
  other: PartialScope,
  places: [Place],
  lines: Set<LineId>,
) -> Bool {
  one.target() == other.target()
    and (every line in lines {
      one.product_lines().has(line) == other.product_lines().has(line)
    })
    and every place in places {
      every unit in place.path { one.carves_out(unit) == other.carves_out(unit) }
    }
}

// Whether a registration and an acquisition's proposal loaded the same newcomers for these places
// and product lines.
spec fn agree(
  places: [Place],
  lines: Set<LineId>,
  newcomers: [Newcomer],
  active: [ActiveClaim],
) -> Bool {
  (every deal in active {
    if deal.is_newcomer and any line in lines { deal.scope.product_lines().has(line) } {
      any newcomer in newcomers { are_alike(newcomer.scope, deal.scope, places, lines) }
    }
  })
    and every newcomer in newcomers {
      (every place in places { newcomer.site_ids.has(place.site_id) }) and any deal in active {
        deal.is_newcomer and are_alike(newcomer.scope, deal.scope, places, lines)
      }
    }
}

// A new claim is kept from each slot that the proposal has, and from no other.
pub proof fn reservations_match_the_proposal(
  places: [Place],
  newcomers: [Newcomer],
  active: [ActiveClaim],
  holders: Map<Slot, Party>,
  lines: Set<LineId>,
  slot: Slot,
) {
  require agree(places, lines, newcomers, active) and lines.has(slot.product_line_id)
  claim if at_stake(places, newcomers, lines) returns reserved
      and overlaps.propose(places, active, holders) returns proposed {
    reserved.has(slot) == any ruling: Ruling { proposed.has(ruling) and ruling.slot == slot }
  }
}
