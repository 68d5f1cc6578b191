// A pending proposal reserves the free slots that it offers. Reservations aren't stored. They're
// worked out from the claims and the tree, as the proposal is, so the two never drift apart.
import time { Date }
import server/db { Tx }
import ./access { LineId, Newcomer, SiteId }
import ./scopes { Place, Slot }
import ./seniority { Contender, Party, Ruling }
import ./tree

// The slots at these sites and on these product lines that a pending proposal has today. Each is
// either protected or reserved.
pub fn in_proposals(edit tx: Tx, site_ids: [SiteId], lines: Set<LineId>, today: Date) -> Set<Slot> {
  claim if succeeds {
    every slot: Slot {
      result.has(slot) == any at_stake returned part { part.has(slot) }
    }
  }

  claim before at_stake(_, _, asked) { identical(asked, lines) }

  var slots = Set<Slot>()
  for batch in tree.batches(site_ids) {
    newcomers = tx.all<Newcomer>("select * from {access.pending_newcomers(batch, today)}")
    if newcomers.is_empty() { continue }
    slots.add_all(at_stake(tree.places(edit tx, batch), newcomers, lines))
  }

  slots
}

// A proposal has the slots that its newcomers cover, whoever would keep them.
fn at_stake(places: [Place], newcomers: [Newcomer], lines: Set<LineId>) -> Set<Slot> {
  claim every slot: Slot {
    result.has(slot)
      == (lines.has(slot.product_line_id) and any newcomer in newcomers {
        any place in places { covers(newcomer, place, slot) }
      })
  }

  var slots = Set<Slot>()
  for newcomer in newcomers {
    scope = newcomer.scope.value
    covered = scope.sites(places.filter(place => newcomer.site_ids.has(place.site_id)))
    slots.extend(scopes.slots(covered, lines.intersection(scope.product_lines)))
  }

  slots
}

spec fn covers(newcomer: Newcomer, place: Place, slot: Slot) -> Bool {
  place.site_id == slot.site_id
    and newcomer.site_ids.has(slot.site_id)
    and newcomer.scope.value.reaches(place.path)
    and newcomer.scope.value.product_lines.has(slot.product_line_id)
}

// Whether a registration and an acquisition's proposal loaded the same newcomers for these places.
spec fn agree(places: [Place], newcomers: [Newcomer], active: [Contender]) -> Bool {
  (every deal in active {
    if deal.is_newcomer {
      any newcomer in newcomers { identical(newcomer.scope.value, deal.scope.value) }
    }
  })
    and every newcomer in newcomers {
      (every place in places { newcomer.site_ids.has(place.site_id) }) and any deal in active {
        deal.is_newcomer and identical(newcomer.scope.value, deal.scope.value)
      }
    }
}

// A new claim is kept from each slot that the proposal has, and from no other.
pub proof fn reservations_match_the_proposal(
  places: [Place],
  newcomers: [Newcomer],
  active: [Contender],
  holders: Map<Slot, Party>,
  lines: Set<LineId>,
  slot: Slot,
) {
  require agree(places, newcomers, active) and lines.has(slot.product_line_id)
  claim if at_stake(places, newcomers, lines) returns reserved
      and seniority.propose(places, active, holders) returns proposed {
    reserved.has(slot) == any ruling: Ruling { proposed.has(ruling) and ruling.slot == slot }
  }
}
