// A stored claim, and how it's shown. `claim` is a keyword, so a variable that holds one is a
// `deal`.
import format
import json { Json }
import sql { Row }
import time { Date }
import server/row_ids
import ./access { AccountId, ClaimId, Claims, SiteId }
import ./grants { Outcome }
import ./partial_scopes { PartialScope }
import ./scopes { LineAtSites, Scope }

pub data Claim is Row {
  id: ClaimId,
  reseller_id: AccountId,
  scope: json.AsText<Scope>,
  value_cents: Int,
  outcome: Outcome,
  registered_at: Moment,
  last_day: Date,
  withdrawn_at: Moment?,
}

pub type Status = active | expired | withdrawn

pub fn Claim.status(self, today: Date) -> Status {
  if @withdrawn_at is not none {
    :withdrawn
  } else if @last_day < today {
    :expired
  } else {
    :active
  }
}

// `Claim.status` in SQL, for every statement that picks claims by it.
pub fn has_status(status: Status, today: Date) -> sql.Where<Claims> {
  match status {
    :active => "withdrawn_at is null and last_day >= {today}"
    :expired => "withdrawn_at is null and last_day < {today}"
    :withdrawn => "withdrawn_at is not null"
  }
}

// A claim, as a ruling names it.
pub data Party is Json, Row { claim_id: ClaimId, reseller_id: AccountId, last_day: Date }

pub fn Claim.party(self) -> Party {
  Party { claim_id: @id, reseller_id: @reseller_id, last_day: @last_day }
}

// A claim, as it's weighed against others. The lower its seniority, the earlier it was registered.
pub data ActiveClaim {
  party: Party,
  seniority: Int,
  scope: PartialScope,
  is_newcomer: Bool = false,  // A proposal sets this if its acquisition brought the claim here.
}

pub ActiveClaim is Row { skip is_newcomer }

pub data Summary is Json {
  id: ClaimId,
  reseller_id: AccountId,
  scope: format.Flat<Scope>,
  value_cents: Int,
  outcome: Outcome,
  status: Status,
  registered_at: Moment,
  last_day: Date,
}

pub fn Claim.summary(self, today: Date) -> Summary {
  Summary {
    id: @id,
    reseller_id: @reseller_id,
    scope: format.Flat(@scope.value),
    value_cents: @value_cents,
    outcome: @outcome,
    status: @status(today),
    registered_at: @registered_at,
    last_day: @last_day,
  }
}

pub data Detail is Json {
  summary: format.Flat<Summary>,
  protected: List<LineAtSites>,
  unprotected: List<LineAtSites>,  // What the claim covers but doesn't protect. It never says why.
}

// Sites are never deleted, so a repeated request needn't look each of them up.
pub Detail is row_ids.Searchable {
  skip protected
  skip unprotected
}

// `covered` and `protected` are in order of id, which is how they're shown.
pub fn Claim.detail(
  self,
  today: Date,
  covered: [SiteId],
  take protected: List<LineAtSites>,
) -> Detail {
  held = Map.of(protected, group => (group.product_line_id, Set.of(group.site_ids)))
  unprotected = @scope.value.product_lines.keys().sorted().map(line => LineAtSites {
    product_line_id: line,
    site_ids: covered.filter(id => not (held.get(line) is some(ids) and ids.has(id))),
  })

  Detail {
    summary: format.Flat(@summary(today)),
    protected,
    unprotected: unprotected.filter(group => not group.site_ids.is_empty()),
  }
}
