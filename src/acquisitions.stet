// A stored acquisition, and how it's shown.
import error
import format
import json { Json }
import sql { Row }
import server/db { Tx }
import server/http { Staff }
import server/row_ids
import ./access { AccountId, AcquisitionId, ClaimId, CompanyId, SiteId }
import ./contests
import ./proposals { Proposal }

pub type Status = pending | accepted | declined | nothing_to_settle
pub Status is Row

pub data Acquisition is Json, Row {
  id: AcquisitionId,
  company_id: CompanyId,
  acquirer_id: CompanyId,
  former_parent_id: CompanyId?,
  recorded_by: AccountId,
  recorded_at: Moment,
  status: Status,
  settled_by: AccountId?,
  settled_at: Moment?,
}

// A proposal is only ever about the sites that changed hands, and the claims that newly covered
// them.
pub data Stored is Row {
  acquisition: Acquisition,
  site_ids: List<SiteId>,
  newcomer_ids: Set<ClaimId>,
}

pub fn Stored.proposal(self, edit tx: Tx, manager: Staff<Text>, now: Moment) -> Proposal {
  contests.proposal(edit tx, manager, @site_ids, now, @newcomer_ids)
}

pub data WithProposal is Json { acquisition: format.Flat<Acquisition>, proposal: Proposal? }

// Nothing that a proposal names is ever deleted, so a repeated request needn't look it all up.
pub WithProposal is row_ids.Searchable { skip proposal }

pub fn Acquisition.with_proposal(self, take proposal: Proposal?) -> WithProposal {
  WithProposal { acquisition: format.Flat(self), proposal }
}

pub fn find_pending(edit tx: Tx, manager: Staff<Text>, id: AcquisitionId) -> Stored {
  stored = error.found(tx.find<Stored>(access.acquisitions(manager), id))
  if stored.acquisition.status != :pending {
    fail error.conflict("That acquisition is already settled.", code: "already_settled")
  }

  stored
}
