// Reading and withdrawing claims. A manager can read anyone's, but only its reseller can withdraw
// one.
import error
import json { Json }
import sql { Row }
import time { Date }
import server/db { Page, Tx }
import server/http { MaybeStaff }
import server/verbs { Verbs }
import ./access { AccountId, ClaimId, LineId, Reseller, Site, SiteId }
import ./budgets
import ./claims { Claim, Detail, Status, Summary }
import ./inputs { NoFields, Paging }
import ./protections
import ./scopes
import ./tree
import ./turns

pub fn add_routes(edit router: http.Router<Text>) {
  router.query("GET /claims", list_claims)
  router.with(budgets.reading_a_claim, group => group.query("GET /claims/:id", show_claim))
  router.with(budgets.withdrawing, group => group.change("POST /claims/:id/withdraw", withdraw))
  router.query("GET /sites/:id/protections", list_protections)
}

data Filter { status: Status? = none, ends_by: Date? = none }
Filter is http.Query { null_is_none = false }

fn list_claims(
  user: MaybeStaff<Text>,
  edit tx: Tx,
  filter: Filter,
  paging: Paging,
) -> Page<Summary> {
  today = turns.today(edit tx)
  var rows = access.visible_claims(user)
  if filter.ends_by is some(day) { rows = rows.where("last_day <= {day}") }
  if filter.status is some(status) { rows = rows.where(claims.has_status(status, today)) }
  page = tx.page<Claim>(rows, "registered_at desc, id desc", paging.page())
  Page { items: page.items.map(deal => deal.summary(today)), next: page.next }
}

fn show_claim(user: MaybeStaff<Text>, edit tx: Tx, id: ClaimId) -> Detail {
  today = turns.today(edit tx)
  deal = error.found(tx.find<Claim>(access.visible_claims(user), id))
  scope = deal.scope.value
  site_ids = scopes.site_ids(tree.units_under(edit tx, scope.target))
  covered = tree.covered_sites(edit tx, scope, site_ids)
  deal.detail(today, covered, protected: protections.of_claim(edit tx, user, id, today))
}

// The claim's protection lasts to the end of today, so that no day has two holders.
fn withdraw(reseller: Reseller, edit tx: Tx, id: ClaimId, _body: NoFields) -> Summary {
  now = turns.wait(edit tx)
  today = time.date(now)
  deal = error.found(tx.find<Claim>(access.own_claims(reseller), id))
  if deal.status(today) != :active {
    fail error.conflict("That claim has expired or been withdrawn.", code: "not_active")
  }

  withdrawn = Claim { ..copy deal, withdrawn_at: now, last_day: today }
  tx.save(access.own_claims(reseller), deal, withdrawn)
  protections.end(edit tx, reseller, id, today)
  withdrawn.summary(today)
}

data OnDay is http.Query { on: Date? = none }

data Protection is Json, Row {
  product_line_id: LineId,
  claim_id: ClaimId,
  reseller_id: AccountId,
  first_day: Date,
  last_day: Date,
}

// Who protects a site on one day, which may be in the past.
fn list_protections(
  user: MaybeStaff<Text>,
  edit tx: Tx,
  id: SiteId,
  query: OnDay,
  paging: Paging,
) -> Page<Protection> {
  site = error.found(tx.find<Site>(access.sites(), id))
  day = query.on else turns.today(edit tx)
  rows = access.visible_protections(user)
    .where("site_id = {site.id} and first_day <= {day} and last_day >= {day}")
  tx.page<Protection>(rows, "product_line_id, claim_id", paging.page())
}
