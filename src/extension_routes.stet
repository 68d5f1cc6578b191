// A reseller asks for more days on a claim, and a manager approves or denies them.
import error
import format
import json { Json }
import sql
import time { Date }
import uuid
import server/db { Page, Tx }
import server/http { Created, MaybeStaff, Staff }
import server/row
import server/verbs { Verbs }
import ./access { ClaimId, ExtensionId, Reseller }
import ./budgets
import ./claims { Claim, Party }
import ./extensions { Days, Extension, Refusal, Status }
import ./inputs { NoFields, Paging }
import ./protections
import ./turns
import ./waiting

pub fn add_routes(edit router: http.Router<Text>) {
  router.change("POST /claims/:id/extensions", ask)
  router.query("GET /extensions", list_extensions)
  router.change("POST /extensions/:id/deny", deny)
  router.with(budgets.reading_a_claim, group => group.query("GET /extensions/:id", show_extension))
  router.with(budgets.approving, group => group.change("POST /extensions/:id/approve", approve))
}

// ## Asking

type Reason = Text
  where not it.is_blank() and it.char_count() <= 500,
    "must have 1 to 500 characters, and not be blank"

data NewExtension is Json { days: Days, reason: Reason }

fn ask(reseller: Reseller, edit tx: Tx, id: ClaimId, new: NewExtension) -> Created<Extension> {
  claim never uses access.own_protections

  now = turns.wait(edit tx)
  today = time.date(now)
  (requests, deals) = (access.own_extensions(reseller), access.own_claims(reseller).read_only())
  deal = error.found(tx.find<Claim>(deals, id))
  pending = tx.one<ExtensionId>("""
    select id from {extensions.as_of(today, requests.read_only(), deals)}
    where claim_id = {id} and status = 'pending'
    """)
  new_last_day = extensions.new_last_day(deal, pending is not none, new.days, today) catch refusal {
    fail refusal_error(refusal)
  }

  Created(row.required(tx.execute_one<Extension>("""
    insert into {requests} (id, claim_id, reseller_id, days, reason, new_last_day, requested_at)
    values (
      {uuid.v4(Random.bytes(16))}, {id}, {deal.reseller_id}, {new.days}, {new.reason},
      {new_last_day}, {now})
    returning *
    """)))
}

fn refusal_error(refusal: Refusal) -> error.Error {
  match refusal {
    :not_active => error.conflict("That claim has expired or been withdrawn.", code: "not_active")
    :already_pending =>
      error.conflict("That claim already has a pending request.", code: "already_pending")
    :too_early => error.conflict(
      "That claim has more than {extensions.window_days} days left.",
      code: "too_early",
    )
    :too_long => error.conflict(
      "A claim can't last more than {extensions.max_total_days} days.",
      code: "too_long",
    )
  }
}

// ## Answering

fn approve(manager: Staff<Text>, edit tx: Tx, id: ExtensionId, _body: NoFields) -> Extension {
  claim never uses protections.add

  // The claim and its protection both move to the day that was just approved, and to no other.
  claim before answer(_, _, asked, status, at) {
    asked == id and status == :approved and last turns.wait returned began and at == began
  }

  claim before extend_claim(_, _, claim_id, day) {
    last answer returned request and claim_id == request.claim_id and day == request.new_last_day
  }

  // Protection that has ended is never stretched over past days. It starts again today.
  claim before protections.extend(_, _, given) {
    last answer returned request
      and given == request
      and last turns.wait returned began
      and request.old_last_day() >= time.date(began)
  }

  claim before protections.restore(_, _, given, first_day) {
    last answer returned request
      and given == request
      and last turns.wait returned began
      and first_day == time.date(began)
      and request.old_last_day() < first_day
  }

  claim if succeeds {
    extend_claim returned _ and (protections.extend returned _ or protections.restore returned _)
  }

  now = turns.wait(edit tx)
  today = time.date(now)
  approved = answer(edit tx, manager, id, :approved, now)
  extend_claim(edit tx, manager, approved.claim_id, approved.new_last_day)
  if approved.old_last_day() < today {
    protections.restore(edit tx, manager, approved, today)
  } else {
    protections.extend(edit tx, manager, approved)
  }

  approved
}

fn deny(manager: Staff<Text>, edit tx: Tx, id: ExtensionId, _body: NoFields) -> Extension {
  now = turns.wait(edit tx)
  answer(edit tx, manager, id, :denied, now)
}

// Records the answer if the request is still pending.
fn answer(
  edit tx: Tx,
  manager: Staff<Text>,
  id: ExtensionId,
  status: Status,
  now: Moment,
) -> Extension {
  requests = access.all_extensions(manager)
  current = extensions.as_of(time.date(now), requests.read_only(), access.all_claims(manager))
  if error.found(tx.find<Extension>(current, id)).status != :pending {
    fail error.conflict("That request has been answered, or has lapsed.", code: "not_pending")
  }

  row.required(tx.execute_one<Extension>("""
    update {requests}
    set status = {status}, answered_by = {access.account_id(manager)}, answered_at = {now}
    where id = {id} returning *
    """))
}

fn extend_claim(edit tx: Tx, manager: Staff<Text>, id: ClaimId, last_day: Date) {
  tx.must_change(
    "update {access.editable_claims(manager)} set last_day = {last_day} where id = {id}"
  )
}

// ## Reading

fn visible(user: MaybeStaff<Text>, today: Date) -> sql.Rows<Extension> {
  extensions.as_of(today, access.visible_extensions(user), access.visible_claims(user))
}

data Filter { status: Status? = none, claim_id: ClaimId? = none }
Filter is http.Query { null_is_none = false }

fn list_extensions(
  user: MaybeStaff<Text>,
  edit tx: Tx,
  filter: Filter,
  paging: Paging,
) -> Page<Extension> {
  var rows = visible(user, turns.today(edit tx))
  if filter.status is some(status) { rows = rows.where("status = {status}") }
  if filter.claim_id is some(id) { rows = rows.where("claim_id = {id}") }
  tx.page<Extension>(rows, "requested_at desc, id desc", paging.page())
}

data Detail is Json { request: format.Flat<Extension>, waiting: List<Party>? = none }

fn show_extension(user: MaybeStaff<Text>, edit tx: Tx, id: ExtensionId) -> Detail {
  today = turns.today(edit tx)
  request = error.found(tx.find<Extension>(visible(user, today), id))
  var detail = Detail { request: format.Flat(request) }
  if user.staff is some(manager) and request.status == :pending {
    detail.waiting = waiting.behind(edit tx, manager, request, today)
  }

  detail
}
