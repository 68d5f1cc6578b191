// A pending proposal reserves the free slots that it offers. Reservations aren't stored. They're
// worked out from the claims and the tree, as the proposal is, so the two never drift apart.
import time { Date }
import server/db { Tx }
import ./access { LineId, Newcomer, SiteId }
import ./scopes { Place, Slot }
import ./tree

// The slots at these sites and on these product lines that a pending proposal has today. Each is
// either protected or reserved.
pub fn in_proposals(edit tx: Tx, site_ids: [SiteId], lines: Set<LineId>, today: Date) -> Set<Slot> {
  var slots = Set<Slot>()
  for batch in tree.batches(site_ids) {
    newcomers = tx.all<Newcomer>("select * from {access.pending_newcomers(batch, today)}")
    if newcomers.is_empty() { continue }
    slots.add_all(at_stake(tree.places(edit tx, batch), newcomers, lines))
  }

  slots
}

// A proposal has the slots that its newcomers cover, whoever would keep them.
fn at_stake(places: [Place], newcomers: [Newcomer], lines: Set<LineId>) -> Set<Slot> {
  var slots = Set<Slot>()
  for newcomer in newcomers {
    scope = newcomer.scope.value
    covered = scope.sites(places).filter(id => newcomer.site_ids.has(id))
    slots.extend(scopes.slots(covered, lines.intersection(scope.product_lines)))
  }

  slots
}
