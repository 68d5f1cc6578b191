// A request to extend a claim, and when one may be made.
import json { Json }
import sql { Row }
import time { Date }
import ./access { AccountId, ClaimId, Claims, ExtensionId, Extensions }
import ./claims { Claim }

pub type Status = pending | approved | denied | lapsed
pub Status is Row

pub data Extension is Row {
  id: ExtensionId,
  claim_id: ClaimId,
  reseller_id: AccountId,
  days: Int,
  reason: Text,
  new_last_day: Date,
  requested_at: Moment,
  status: Status,
  answered_by: AccountId?,
  answered_at: Moment?,
}

pub Extension is Json { writes_null = true }

// The claim's last day when it asked. That can't change while the request is pending.
pub fn Extension.old_last_day(self) -> Date {
  claim result.day_number() + @days == @new_last_day.day_number()

  @new_last_day.plus_days(-@days) else panic("the days were added to a date")
}

// How long a request stays pending after its claim's last day.
const grace_days = 7

// The requests as they stand today. Nothing is saved when one lapses, so always read them this way.
pub fn as_of(
  today: Date,
  requests: sql.Rows<Extensions>,
  deals: sql.Rows<Claims>,
) -> sql.Rows<Extension> {
  """
    select extension.id, claim_id, extension.reseller_id, days, reason, new_last_day, requested_at,
      case when status = 'pending' and (
          withdrawn_at is not null or least(last_day + {grace_days}::int, new_last_day) < {today})
        then 'lapsed' else status end as status,
      answered_by, answered_at
    from {requests} join {deals} on claim.id = extension.claim_id
    """
}

pub type Days = Int where 1 <= it <= 90

// A claim can be extended once it has no more than this many days left, counting today.
pub const window_days = 30

// The longest that a claim may last, counting the day that it's registered.
pub const max_total_days = 270

pub type Refusal = not_active | already_pending | too_early | too_long

// The last day that a request for more days would give the claim.
pub fn new_last_day(deal: Claim, has_pending: Bool, days: Days, today: Date) -> Date {
  spec last = deal.last_day.day_number()
  spec first = time.date(deal.registered_at).day_number()
  claim if deal.withdrawn_at is not none or deal.last_day < today {
    fails Refusal.not_active
  } else if has_pending {
    fails Refusal.already_pending
  } else if last >= today.day_number() + 30 {
    fails Refusal.too_early
  } else if last + days >= first + 270 {
    fails Refusal.too_long
  } else {
    succeeds and result.day_number() == last + days
  }

  // No request would shorten a claim, or keep its rivals out past its 270th day.
  claim if succeeds { last < result.day_number() < first + 270 }

  if deal.status(today) != :active { fail Refusal.not_active }
  if has_pending { fail Refusal.already_pending }
  if day_count(today, deal.last_day) > window_days { fail Refusal.too_early }
  if day_count(time.date(deal.registered_at), deal.last_day) + days > max_total_days {
    fail Refusal.too_long
  }

  deal.last_day.plus_days(days) else panic("the calendar has ended")
}

fn day_count(first: Date, last: Date) -> Int { last.day_number() - first.day_number() + 1 }
