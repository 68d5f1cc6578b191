// Which claim protects each slot, and on which days.
import sql { Row }
import time { Date }
import server/db { Tx }
import ./access { AccountId, ClaimId, Protections, SiteId }
import ./scopes { Slot }

// The slots at these sites that anyone protects today or later.
pub fn taken(edit tx: Tx, site_ids: [SiteId], today: Date) -> Set<Slot> {
  Set.of(tx.all<Slot>("select * from {access.taken_slots(today)} where site_id = any({site_ids})"))
}

pub data NewProtection is Row {
  slot: Slot,
  claim_id: ClaimId,
  reseller_id: AccountId,
  first_day: Date,
  last_day: Date,
}

// If a rival has just taken one of the slots, `do nothing` makes that a serialization failure, so
// the transaction runs again and decides afresh. Without it, the caller would get the constraint's
// error.
pub fn add(edit tx: Tx, rows: sql.Writable<Protections, sql.Everyone>, new: [NewProtection]) {
  added = tx.insert_all(rows, new, on_conflict: "do nothing")
  if added != new.size { panic("a slot that was found free is protected") }
}
