// Managers record acquisitions, and settle the overlaps that follow.
import error
import format
import json { Json }
import sql { Row }
import time { Date }
import server/db { Page, Tx }
import server/http { Created, Staff }
import server/row
import server/row_ids
import server/verbs { Verbs }
import ./access { AccountId, AcquisitionId, ClaimId, CompanyId, SiteId }
import ./budgets
import ./contests
import ./fallbacks
import ./inputs { NoFields, Paging }
import ./proposals { Proposal }
import ./protections
import ./scopes
import ./tree { Move }
import ./turns

pub fn add_routes(edit router: http.Router<Text>) {
  router.with(budgets.recording, group => group.change("POST /acquisitions", record))
  router.read("GET /acquisitions", list_acquisitions)
  router.with(budgets.reading_a_proposal, group => {
    group.query("GET /acquisitions/:id", show_acquisition)
  })

  router.with(budgets.accepting, group => group.change("POST /acquisitions/:id/accept", accept))
  router.with(budgets.declining, group => {
    fallbacks.change(
      edit group,
      "POST /acquisitions/:id/decline",
      budgets.declining_in_full,
      decline,
      decline_bare,
    )
  })
}

type Status = pending | accepted | declined | nothing_to_settle
Status is Row

data Acquisition is Json, Row {
  id: AcquisitionId,
  company_id: CompanyId,
  acquirer_id: CompanyId,
  former_parent_id: CompanyId?,
  recorded_by: AccountId,
  recorded_at: Moment,
  status: Status,
  settled_by: AccountId?,
  settled_at: Moment?,
}

// A proposal is only ever about the sites that changed hands, and the claims that newly covered
// them.
data Stored is Row { acquisition: Acquisition, site_ids: List<SiteId>, newcomer_ids: Set<ClaimId> }

fn Stored.proposal(self, edit tx: Tx, manager: Staff<Text>, now: Moment) -> Proposal {
  contests.proposal(edit tx, manager, @site_ids, now, @newcomer_ids)
}

data WithProposal is Json { acquisition: format.Flat<Acquisition>, proposal: Proposal? }

// Nothing that a proposal names is ever deleted, so a repeated request needn't look it all up.
WithProposal is row_ids.Searchable { skip proposal }

fn Acquisition.with_proposal(self, take proposal: Proposal?) -> WithProposal {
  WithProposal { acquisition: format.Flat(self), proposal }
}

data NewAcquisition is Json { company_id: CompanyId, acquirer_id: CompanyId }

// The tree changes at once, but no protection does.
fn record(manager: Staff<Text>, edit tx: Tx, new: NewAcquisition) -> Created<WithProposal> {
  claim never uses protections.add

  now = turns.wait(edit tx)
  move = tree.move_company(edit tx, manager, new.company_id, new_parent_id: new.acquirer_id)
  site_ids = scopes.site_ids(tree.units_under(edit tx, :company(new.company_id)))
  newcomer_ids = newcomers(edit tx, manager, move, time.date(now))
  stored = row.required(tx.execute_one<Stored>("""
    insert into {access.acquisitions(manager)} (
      company_id, acquirer_id, former_parent_id, recorded_by, recorded_at, site_ids, newcomer_ids)
    values (
      {new.company_id}, {new.acquirer_id}, {move.former_parent_id}, {access.account_id(manager)},
      {now}, {site_ids}::bigint[], {newcomer_ids}::uuid[])
    returning *
    """))

  proposal = stored.proposal(edit tx, manager, now)
  if proposal.items.is_empty() {
    id = stored.acquisition.id
    return Created(settle(edit tx, manager, id, :nothing_to_settle, proposal, now))
  }

  Created(stored.acquisition.with_proposal(proposal))
}

// The active claims that reach the company now that it has moved, and didn't before.
fn newcomers(edit tx: Tx, manager: Staff<Text>, move: Move, today: Date) -> List<ClaimId> {
  contests.claims_on(edit tx, manager, move.new_path + move.old_path, today)
    .filter(deal => deal.scope.reaches(move.new_path))
    .filter(deal => not deal.scope.reaches(move.old_path))
    .map(deal => deal.party.claim_id)
}

data Filter is http.Query { status: Status? = none }

fn list_acquisitions(manager: Staff<Text>, filter: Filter, paging: Paging) -> Page<Acquisition> {
  var rows = access.acquisitions(manager)
  if filter.status is some(status) { rows = rows.where("status = {status}") }
  db.page<Acquisition>(rows, "id desc", paging.page())
}

fn show_acquisition(manager: Staff<Text>, edit tx: Tx, id: AcquisitionId) -> WithProposal {
  stored = error.found(tx.find<Stored>(access.acquisitions(manager), id))
  if stored.acquisition.status == :pending {
    return stored.acquisition.with_proposal(stored.proposal(edit tx, manager, turns.now(edit tx)))
  }

  kept = row.required(tx.one<json.AsText<Proposal>?>("""
    select coalesce(proposal_text, settled_proposal::text) from {access.acquisitions(manager)} where id = {id}
    """))
  stored.acquisition.with_proposal(kept?.value)
}

data Acceptance is Json { version: Text }

fn accept(manager: Staff<Text>, edit tx: Tx, id: AcquisitionId, seen: Acceptance) -> WithProposal {
  // It protects exactly what the manager read, and keeps that proposal on record.
  claim before protections.add(_, _, new) {
    last Proposal.of returned shown
      and shown.version == seen.version
      and last turns.wait returned began
      and contests.hands_out(shown, new, time.date(began))
  }

  // It never has more to save than the limit, however the proposal is made up. Size only counts
  // once the version is known to be right.
  claim before protections.add(_, _, new) { new.size <= 1_000_000 }
  claim before check_size(measured) {
    last Proposal.of returned shown and measured == shown and shown.version == seen.version
  }

  claim before Stored.proposal(stored, _, _, _) {
    last find_pending(_, _, asked) returned found and asked == id and identical(stored, found)
  }

  claim before settle(_, _, settled_id, status, kept, _) {
    settled_id == id
      and status == :accepted
      and last Proposal.of returned shown
      and shown.version == seen.version
      and kept == shown
  }

  claim if succeeds { protections.add returned _ and settle returned _ }

  now = turns.wait(edit tx)
  proposal = find_pending(edit tx, manager, id).proposal(edit tx, manager, now)
  if proposal.version != seen.version {
    fail error.conflict("The proposal has changed, so read it again.", code: "proposal_changed")
  }

  check_size(proposal)
  contests.award(edit tx, manager, proposal, time.date(now))
  settle(edit tx, manager, id, :accepted, proposal, now)
}

// The most slots that one acceptance may newly protect. Other changes wait while they're saved.
const max_new_slots = 1_000_000

fn check_size(proposal: Proposal) {
  claim fails == (proposal.free_slot_count() > 1_000_000)

  if proposal.free_slot_count() > max_new_slots {
    fail error.conflict(
      "A proposal that would newly protect more than {max_new_slots} slots can't be accepted.",
      code: "too_large",
    )
  }
}

// Every claim keeps what it has, and gains nothing.
fn decline(manager: Staff<Text>, edit tx: Tx, id: AcquisitionId, _body: NoFields) -> WithProposal {
  claim never uses protections.add

  now = turns.wait(edit tx)
  proposal = find_pending(edit tx, manager, id).proposal(edit tx, manager, now)
  settle(edit tx, manager, id, :declined, proposal, now)
}

// Declines an acquisition whose proposal is too large to work out or to keep.
fn decline_bare(
  manager: Staff<Text>,
  edit tx: Tx,
  id: AcquisitionId,
  _body: NoFields,
) -> WithProposal {
  claim never uses protections.add

  now = turns.wait(edit tx)
  _ = find_pending(edit tx, manager, id)
  settle(edit tx, manager, id, :declined, none, now)
}

fn find_pending(edit tx: Tx, manager: Staff<Text>, id: AcquisitionId) -> Stored {
  stored = error.found(tx.find<Stored>(access.acquisitions(manager), id))
  if stored.acquisition.status != :pending {
    fail error.conflict("That acquisition is already settled.", code: "already_settled")
  }

  stored
}

fn settle(
  edit tx: Tx,
  manager: Staff<Text>,
  id: AcquisitionId,
  status: Status,
  take proposal: Proposal?,
  now: Moment,
) -> WithProposal {
  rows = access.acquisitions(manager)
  if proposal is some(kept) { save_proposal(edit tx, manager, id, kept) }

  // `returning *` would send the whole proposal back.
  tx.must_change("""
    update {rows} set status = {status}, settled_by = {access.account_id(manager)}, settled_at = {now}
    where id = {id}
    """)
  row.required(tx.find<Acquisition>(rows, id)).with_proposal(proposal)
}

// One statement can't have more than 256 MB of values.
const part_bytes = 200_000_000

fn save_proposal(edit tx: Tx, manager: Staff<Text>, id: AcquisitionId, proposal: Proposal) {
  text = json.encode(proposal)
  var rest = text[..]
  while not rest.is_empty() {
    part = rest.first_bytes(part_bytes)
    tx.must_change("""
      update {access.acquisitions(manager)} set proposal_text = concat(proposal_text, {part}::text)
      where id = {id}
      """)
    rest = rest[part.size..]
  }
}
