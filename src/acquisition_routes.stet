// Managers record and read acquisitions. settlements.stet has the handlers that answer them.
import error
import json { Json }
import time { Date }
import server/db { Page, Tx }
import server/http { Created, Staff }
import server/row
import server/verbs { Verbs }
import ./access { AcquisitionId, ClaimId, CompanyId }
import ./acquisitions { Acquisition, Status, Stored, WithProposal }
import ./budgets
import ./contests
import ./fallbacks
import ./inputs { Paging }
import ./proposals { Proposal }
import ./protections
import ./scopes
import ./settlements
import ./stored_proposals
import ./tree { Move }
import ./turns

pub fn add_routes(edit router: http.Router<Text>) {
  router.with(budgets.recording, group => group.change("POST /acquisitions", record))
  router.read("GET /acquisitions", list_acquisitions)
  router.with(budgets.reading_a_proposal, group => {
    group.query("GET /acquisitions/:id", show_acquisition)
  })

  router.with(
    budgets.accepting,
    group => group.change("POST /acquisitions/:id/accept", settlements.accept),
  )
  router.with(budgets.declining, group => {
    fallbacks.change(
      edit group,
      "POST /acquisitions/:id/decline",
      budgets.declining_in_full,
      settlements.decline,
    )
  })
}

data NewAcquisition is Json { company_id: CompanyId, acquirer_id: CompanyId }

// The tree changes at once, but no protection does.
fn record(manager: Staff<Text>, edit tx: Tx, new: NewAcquisition) -> Created<WithProposal> {
  claim never uses protections.add

  now = turns.wait(edit tx)
  move = tree.move_company(edit tx, manager, new.company_id, new_parent_id: new.acquirer_id)
  site_ids = scopes.site_ids(tree.units_under(edit tx, :company(new.company_id)))
  newcomer_ids = newcomers(edit tx, manager, move, time.date(now))
  stored = row.required(tx.execute_one<Stored>("""
    insert into {access.acquisitions(manager)} (
      company_id, acquirer_id, former_parent_id, recorded_by, recorded_at, site_ids, newcomer_ids)
    values (
      {new.company_id}, {new.acquirer_id}, {move.former_parent_id}, {access.account_id(manager)},
      {now}, {site_ids}::bigint[], {newcomer_ids}::uuid[])
    returning *
    """))

  proposal = stored.proposal(edit tx, manager, now)
  if proposal.items.is_empty() {
    id = stored.acquisition.id
    return Created(settlements.settle(edit tx, manager, id, :nothing_to_settle, proposal, now))
  }

  Created(stored.acquisition.with_proposal(proposal))
}

// The active claims that reach the company now that it has moved, and didn't before.
fn newcomers(edit tx: Tx, manager: Staff<Text>, move: Move, today: Date) -> List<ClaimId> {
  contests.claims_on(edit tx, manager, move.new_path + move.old_path, today)
    .filter(deal => deal.scope.reaches(move.new_path))
    .filter(deal => not deal.scope.reaches(move.old_path))
    .map(deal => deal.party.claim_id)
}

data Filter is http.Query { status: Status? = none }

fn list_acquisitions(manager: Staff<Text>, filter: Filter, paging: Paging) -> Page<Acquisition> {
  var rows = access.acquisitions(manager)
  if filter.status is some(status) { rows = rows.where("status = {status}") }
  db.page<Acquisition>(rows, "id desc", paging.page())
}

// A pending proposal follows the claims and the tree, and a settled one stays as it was.
fn show_acquisition(manager: Staff<Text>, edit tx: Tx, id: AcquisitionId) -> WithProposal {
  stored = error.found(tx.find<Stored>(access.acquisitions(manager), id))
  proposal: Proposal? = if stored.acquisition.status == :pending {
    stored.proposal(edit tx, manager, turns.now(edit tx))
  } else {
    stored_proposals.load(edit tx, manager, id)
  }

  stored.acquisition.with_proposal(proposal)
}
