// A manager accepts or declines a pending acquisition's proposal.
import error
import json { Json }
import time
import server/db { Tx }
import server/http { Staff }
import server/row
import ./access { AcquisitionId }
import ./acquisitions { Acquisition, Status, Stored, WithProposal, find_pending }
import ./contests
import ./fallbacks { Attempt }
import ./inputs { NoFields }
import ./proposals { Proposal }
import ./protections
import ./stored_proposals
import ./turns

pub data Acceptance is Json { version: Text }

pub fn accept(
  manager: Staff<Text>,
  edit tx: Tx,
  id: AcquisitionId,
  seen: Acceptance,
) -> WithProposal {
  // It protects exactly what the manager read, and keeps that proposal on record.
  claim before protections.add(_, _, new) {
    last Proposal.of returned shown
      and shown.version == seen.version
      and last turns.wait returned began
      and contests.hands_out(shown, new, time.date(began))
  }

  // It never has more to save than the limit, however the proposal is made up. Size only counts
  // once the version is known to be right.
  claim before protections.add(_, _, new) { new.size <= 1_000_000 }
  claim before check_size(measured) {
    last Proposal.of returned shown and measured == shown and shown.version == seen.version
  }

  claim before Stored.proposal(stored, _, _, _) {
    last find_pending(_, _, asked) returned found and asked == id and identical(stored, found)
  }

  claim before settle(_, _, settled_id, status, kept, _) {
    settled_id == id
      and status == :accepted
      and last Proposal.of returned shown
      and shown.version == seen.version
      and kept == shown
  }

  claim if succeeds { protections.add returned _ and settle returned _ }

  now = turns.wait(edit tx)
  proposal = find_pending(edit tx, manager, id).proposal(edit tx, manager, now)
  if proposal.version != seen.version {
    fail error.conflict("The proposal has changed, so read it again.", code: "proposal_changed")
  }

  check_size(proposal)
  contests.award(edit tx, manager, proposal, time.date(now))
  settle(edit tx, manager, id, :accepted, proposal, now)
}

// The most slots that one acceptance may newly protect. Other changes wait while they're saved.
const max_new_slots = 1_000_000

fn check_size(proposal: Proposal) {
  claim fails == (proposal.free_slot_count() > 1_000_000)

  if proposal.free_slot_count() > max_new_slots {
    fail error.conflict(
      "A proposal that would newly protect more than {max_new_slots} slots can't be accepted.",
      code: "too_large",
    )
  }
}

// Every claim keeps what it has, and gains nothing. If the proposal is too large to work out or to
// save, the fallback does without it.
pub fn decline(
  manager: Staff<Text>,
  edit tx: Tx,
  attempt: Attempt,
  id: AcquisitionId,
  _body: NoFields,
) -> WithProposal {
  claim never uses protections.add

  now = turns.wait(edit tx)
  stored = find_pending(edit tx, manager, id)
  proposal: Proposal? = match attempt {
    :in_full => stored.proposal(edit tx, manager, now)
    :fallback => none
  }

  settle(edit tx, manager, id, :declined, proposal, now)
}

// Gives a pending acquisition its final status, and keeps the proposal on record.
pub fn settle(
  edit tx: Tx,
  manager: Staff<Text>,
  id: AcquisitionId,
  status: Status,
  take proposal: Proposal?,
  now: Moment,
) -> WithProposal {
  rows = access.acquisitions(manager)
  if proposal is some(kept) { stored_proposals.save(edit tx, manager, id, kept) }

  // `returning *` would send the whole proposal back.
  tx.must_change("""
    update {rows} set status = {status}, settled_by = {access.account_id(manager)}, settled_at = {now}
    where id = {id}
    """)
  row.required(tx.find<Acquisition>(rows, id)).with_proposal(proposal)
}
