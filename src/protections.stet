// Which claim protects each slot, and on which days.
import sql { Row }
import time { Date }
import server/db { Tx }
import server/http { MaybeStaff, Staff }
import ./access { AccountId, ClaimId, LineId, Protections, Reseller, SiteId }
import ./claims { Party }
import ./extensions { Extension }
import ./reservations
import ./scopes { LineAtSites, Slot }

// The slots at these sites and on these product lines that anyone protects today or later, or that
// are reserved. It doesn't say which.
pub fn taken(edit tx: Tx, site_ids: [SiteId], lines: Set<LineId>, today: Date) -> Set<Slot> {
  claim before reservations.in_proposals(_, at_sites, on_lines, day) {
    at_sites == site_ids and identical(on_lines, lines) and day == today
  }

  claim if succeeds {
    last reservations.in_proposals returned offered and result.has_all(offered)
  }

  protected = tx.all<Slot>("""
    select * from {access.taken_slots(today)}
    where site_id = any({site_ids}) and product_line_id = any({lines})
    """)
  Set.of(protected).union(reservations.in_proposals(edit tx, site_ids, lines, today))
}

const cooling_off_days = 14

// The slots at these sites and on these product lines that the reseller's own claims protected
// until they ended, not long ago. A claim that was withdrawn on the day it was registered doesn't
// count.
pub fn cooling_off(
  edit tx: Tx,
  reseller: Reseller,
  site_ids: [SiteId],
  lines: Set<LineId>,
  today: Date,
) -> Set<Slot> {
  Set.of(tx.all<Slot>("""
    select distinct site_id, product_line_id from {access.own_protections(reseller)}
    where site_id = any({site_ids}) and product_line_id = any({lines})
      and last_day < {today} and last_day >= {today}::date - {cooling_off_days}::int
      and last_day > (
        select (registered_at at time zone 'UTC')::date from {access.own_claims(reseller)}
        where claim.id = protection.claim_id and claim.last_day = protection.last_day)
    """))
}

pub fn of_claim(
  edit tx: Tx,
  user: MaybeStaff<Text>,
  id: ClaimId,
  today: Date,
) -> List<LineAtSites> {
  tx.all<LineAtSites>("""
    select product_line_id, array_agg(site_id order by site_id) as site_ids
    from {access.visible_protections(user)} where claim_id = {id} and last_day >= {today}
    group by product_line_id order by product_line_id
    """)
}

pub data NewProtection is Row {
  slot: Slot,
  claim_id: ClaimId,
  reseller_id: AccountId,
  first_day: Date,
  last_day: Date,
}

// All new protection starts today, and ends when its keeper's claim does.
pub fn NewProtection.new(slot: Slot, keeper: Party, today: Date) -> NewProtection {
  NewProtection {
    slot,
    claim_id: keeper.claim_id,
    reseller_id: keeper.reseller_id,
    first_day: today,
    last_day: keeper.last_day,
  }
}

// Whether this protects the slot for the keeper, from today until the keeper's claim ends.
pub spec fn NewProtection.gives(self, slot: Slot, keeper: Party, today: Date) -> Bool {
  @slot == slot
    and @claim_id == keeper.claim_id
    and @reseller_id == keeper.reseller_id
    and @first_day == today
    and @last_day == keeper.last_day
}

// The database refuses a slot that's already protected on one of the days.
pub fn add(edit tx: Tx, rows: sql.Writable<Protections, sql.Everyone>, new: [NewProtection]) {
  _ = tx.insert_all(rows, new)
}

// Makes today the last day of all that a claim protects.
pub fn end(edit tx: Tx, reseller: Reseller, id: ClaimId, today: Date) {
  tx.execute("""
    update {access.own_protections(reseller)} set last_day = {today}
    where claim_id = {id} and last_day >= {today}
    """)
}

// Gives all that an active claim protects its new last day, wherever those sites now stand.
pub fn extend(edit tx: Tx, manager: Staff<Text>, approved: Extension) {
  tx.execute("""
    update {access.all_protections(manager)} set last_day = {approved.new_last_day}
    where claim_id = {approved.claim_id} and last_day = {approved.old_last_day()}
    """)
}

// Gives an expired claim what it protected on its last day, from today until its new one. It leaves
// out the slots that another claim now protects, which conflict by `one_holder_a_day`.
pub fn restore(edit tx: Tx, manager: Staff<Text>, approved: Extension, today: Date) {
  rows = access.all_protections(manager)
  tx.execute("""
    insert into {rows} (claim_id, reseller_id, site_id, product_line_id, first_day, last_day)
    select claim_id, reseller_id, site_id, product_line_id, {today}::date, {approved.new_last_day}::date
    from {rows} where claim_id = {approved.claim_id} and last_day = {approved.old_last_day()}
    on conflict do nothing
    """)
}
