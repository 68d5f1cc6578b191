// A stored claim, and how it's shown. `claim` is a keyword, so a variable that holds one is a
// `deal`.
import format
import json { Json }
import sql { Row }
import time { Date }
import server/row_ids
import ./access { AccountId, ClaimId, LineId, SiteId }
import ./grants { Outcome }
import ./scopes { Scope, Slot }

pub data Claim is Row {
  id: ClaimId,
  reseller_id: AccountId,
  scope: json.AsText<Scope>,
  value_cents: Int,
  outcome: Outcome,
  registered_at: Moment,
  last_day: Date,
  withdrawn_at: Moment?,
}

pub type Status = active | expired | withdrawn

pub fn Claim.status(self, today: Date) -> Status {
  if @withdrawn_at is not none {
    :withdrawn
  } else if @last_day < today {
    :expired
  } else {
    :active
  }
}

pub data Summary is Json {
  id: ClaimId,
  reseller_id: AccountId,
  scope: format.Flat<Scope>,
  value_cents: Int,
  outcome: Outcome,
  status: Status,
  registered_at: Moment,
  last_day: Date,
}

pub fn Claim.summary(self, today: Date) -> Summary {
  Summary {
    id: @id,
    reseller_id: @reseller_id,
    scope: format.Flat(@scope.value),
    value_cents: @value_cents,
    outcome: @outcome,
    status: @status(today),
    registered_at: @registered_at,
    last_day: @last_day,
  }
}

data LineAtSites { product_line_id: LineId, site_ids: List<SiteId> }

fn by_line(slots: [Slot]) -> List<LineAtSites> {
  slots
    .sorted_by(slot => (slot.product_line_id, slot.site_id))
    .group_by(slot => slot.product_line_id)
    .map((product_line_id, group) => LineAtSites {
      product_line_id,
      site_ids: group.map(slot => slot.site_id),
    })
}

pub data Detail is Json {
  summary: format.Flat<Summary>,
  protected: List<LineAtSites>,
  unprotected: List<LineAtSites>,  // What the claim covers but doesn't protect. It never says why.
}

// Sites are never deleted, so a repeated request needn't look each of them up.
pub Detail is row_ids.Searchable {
  skip protected
  skip unprotected
}

pub fn Claim.detail(self, today: Date, covered: [Slot], protected: [Slot]) -> Detail {
  held = Set.of(protected)
  Detail {
    summary: format.Flat(@summary(today)),
    protected: by_line(protected),
    unprotected: by_line(covered.filter(slot => not held.has(slot))),
  }
}
