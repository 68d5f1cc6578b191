// A reseller registers a claim.
import error
import json { Json }
import time
import uuid
import server/db { Tx }
import server/http { Created }
import server/row
import server/verbs { Verbs }
import ./access { LineId, Reseller }
import ./claims { Claim, Detail }
import ./grants { Refusal }
import ./protections { NewProtection }
import ./scopes { Scope, Unit }
import ./tree
import ./turns

pub fn add_routes(edit router: http.Router<Text>) { router.change("POST /claims", register) }

// How long a claim lasts, counting the day that it's registered.
const term_days = 90

// The most that a target's sites times a claim's product lines may come to. Each is a row to save.
const max_slots = 200_000

// Any JSON reader keeps 15 digits exactly.
type Cents = Int where 0 <= it < 1_000_000_000_000_000
type ChosenLines = Set<LineId> where not it.is_empty(), "can't be empty"

data NewClaim is Json {
  target: Unit,
  carve_outs: Set<Unit> = Set(),
  product_lines: ChosenLines,
  value_cents: Cents,
}

fn register(reseller: Reseller, edit tx: Tx, new: NewClaim) -> Created<Detail> {
  now = turns.wait(edit tx)
  today = time.date(now)
  scope = Scope { target: new.target, carve_outs: new.carve_outs, product_lines: new.product_lines }
  units = tree.units_under(edit tx, scope.target)
  check_units(scope, units)
  check_lines(edit tx, scope.product_lines)
  site_ids = scopes.site_ids(units)
  check_size(site_ids.size * scope.product_lines.size)

  wanted = scope.slots(tree.places(edit tx, site_ids))
  taken = protections.taken(edit tx, site_ids, today)
  grant = grants.decide(wanted, taken) catch refusal { fail refusal_error(refusal) }

  last_day = today.plus_days(term_days - 1) else panic("the calendar has ended")
  deal = row.required(tx.execute_one<Claim>("""
    insert into {access.own_claims(reseller)} (id, scope, value_cents, outcome, registered_at, last_day)
    values (
      {uuid.v4(Random.bytes(16))}, {json.AsText(scope)}, {new.value_cents}, {grant.outcome},
      {now}, {last_day})
    returning *
    """))
  new_protections = grant.slots.map(slot => {
    NewProtection {
      slot,
      claim_id: deal.id,
      reseller_id: deal.reseller_id,
      first_day: today,
      last_day,
    }
  })

  protections.add(edit tx, access.own_protections(reseller), new_protections)
  Created(deal.detail(today, covered: wanted, protected: grant.slots))
}

// A refusal's words are fixed, so they say nothing of a rival.
fn refusal_error(refusal: Refusal) -> error.Error {
  match refusal {
    :no_sites => error.conflict("The claim covers no site.", code: "no_sites")
    :already_protected =>
      error.conflict("All that the claim covers is already protected.", code: "already_protected")
  }
}

// `units` has the target and all that's below it.
fn check_units(scope: Scope, units: [Unit]) {
  if units.is_empty() {
    fail error.bad_request("There's no such site or company.", code: "unknown_target")
  }

  if scope.carve_outs.has(scope.target) or not Set.of(units).has_all(scope.carve_outs) {
    fail error.bad_request("A carve-out has to be below the target.", code: "bad_carve_out")
  }
}

fn check_lines(edit tx: Tx, ids: Set<LineId>) {
  known = tx.all<LineId>("select id from {access.product_lines()} where id = any({ids})")
  if known.size != ids.size {
    fail error.bad_request("There's no such product line.", code: "unknown_product_line")
  }
}

fn check_size(slots: Int) {
  if slots > max_slots {
    fail error.bad_request(
      "The target's sites times the product lines can't exceed {max_slots}.",
      code: "too_large",
    )
  }
}
