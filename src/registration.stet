// A reseller registers a claim.
import error
import json { Json }
import time
import uuid
import server/db { Db, Tx }
import server/http { Created }
import server/row
import server/verbs { Verbs }
import ./access { LineId, Reseller }
import ./budgets
import ./claims { Claim, Detail }
import ./grants { Grant, Outcome, Refusal }
import ./protections { NewProtection }
import ./scopes { Scope, Slot, Unit }
import ./tree
import ./turns

pub fn add_routes(edit router: http.Router<Text>) {
  router.with(budgets.registering, group => group.change("POST /claims", register))
}

// How long a claim lasts, counting the day that it's registered.
const term_days = 90

// The most that a target's sites times a claim's product lines may come to. Each is a row to save.
const max_slots = 200_000

// Any JSON reader keeps 15 digits exactly.
type Cents = Int where 0 <= it < 1_000_000_000_000_000
type ChosenLines = Set<LineId> where not it.is_empty(), "can't be empty"

data NewClaim is Json {
  target: Unit,
  carve_outs: Set<Unit> = Set(),
  product_lines: ChosenLines,
  value_cents: Cents,
}

fn NewClaim.scope(self) -> Scope {
  claim result.target == @target
    and result.carve_outs == @carve_outs
    and result.product_lines == @product_lines

  Scope { target: @target, carve_outs: @carve_outs, product_lines: @product_lines }
}

fn register(reseller: Reseller, edit tx: Tx, new: NewClaim) -> Created<Detail> {
  // Of these, only `protections.taken` reads a rival's rows.
  claim never uses Db except [
    turns.wait,
    tree.units_under,
    tree.covered_sites,
    check_lines,
    protections.cooling_off,
    protections.taken,
    save_claim,
    protections.add,
  ]

  // It only asks about its own sites and product lines, as they stand today.
  claim before protections.taken(_, at_sites, lines, day) {
    identical(lines, new.product_lines)
      and last tree.covered_sites(_, _, among) returned _
      and at_sites == among
      and last turns.wait returned began
      and day == time.date(began)
  }

  claim before protections.cooling_off(_, whose, at_sites, lines, day) {
    identical(whose, reseller)
      and identical(lines, new.product_lines)
      and last tree.covered_sites returned asked
      and at_sites == asked
      and last turns.wait returned began
      and day == time.date(began)
  }

  // The decision is about what was asked for, and what was found to be taken or cooling off.
  claim before grant_or_refuse(asked, held, cooled) {
    (last tree.covered_sites(_, whose, _) returned covered
        and identical(whose, new.scope())
        and asked == scopes.slots(covered, new.product_lines))
      and last protections.taken returned found
      and identical(held, found)
      and last protections.cooling_off returned ended
      and identical(cooled, ended)
  }

  // Once it has looked at its rivals, it only fails with that decision's refusal, or if it can't
  // save.
  claim if fails {
    after protections.taken(_, _, _, _) returned _ {
      grant_or_refuse failed _ or save_claim failed _ or protections.add failed _
    }
  }

  claim every grant_or_refuse failed refusal {
    fails error.Error(sent) and identical(sent, refusal)
  }

  claim before save_claim(_, _, request, outcome, _) {
    identical(request, new) and last grant_or_refuse returned granted and outcome == granted.outcome
  }

  // It protects the granted slots from today until the claim ends, and replies with nothing but
  // those and the reseller's own claim.
  claim before protections.add(_, _, added) {
    last grant_or_refuse returned granted
      and added.map(each => each.slot) == granted.slots
      and last save_claim returned saved
      and last turns.wait returned began
      and every each in added {
        each.claim_id == saved.id
          and each.reseller_id == saved.reseller_id
          and each.first_day == time.date(began)
          and each.last_day == saved.last_day
      }
  }

  claim if succeeds {
    protections.add returned _
      and last turns.wait returned began
      and last tree.covered_sites returned asked
      and last grant_or_refuse returned granted
      and last save_claim returned saved
      and identical(
        result.value,
        saved.detail(time.date(began), asked, scopes.by_line(granted.slots)),
      )
  }

  now = turns.wait(edit tx)
  today = time.date(now)
  scope = new.scope()
  units = tree.units_under(edit tx, scope.target)
  check_units(scope, units)
  check_lines(edit tx, scope.product_lines)
  site_ids = scopes.site_ids(units)
  check_size(site_ids.size * scope.product_lines.size)

  covered = tree.covered_sites(edit tx, scope, site_ids)
  wanted = scopes.slots(covered, scope.product_lines)
  cooling = protections.cooling_off(edit tx, reseller, covered, scope.product_lines, today)
  taken = protections.taken(edit tx, site_ids, scope.product_lines, today)
  grant = grant_or_refuse(wanted, taken, cooling)
  deal = save_claim(edit tx, reseller, new, grant.outcome, now)
  new_protections = grant.slots.map(slot => NewProtection(slot, deal.party(), today))
  protections.add(edit tx, access.own_protections(reseller), new_protections)
  Created(deal.detail(today, covered, protected: scopes.by_line(grant.slots)))
}

fn save_claim(
  edit tx: Tx,
  reseller: Reseller,
  new: NewClaim,
  outcome: Outcome,
  now: Moment,
) -> Claim {
  last_day = time.date(now).plus_days(term_days - 1) else panic("the calendar has ended")
  row.required(tx.execute_one<Claim>("""
    insert into {access.own_claims(reseller)} (id, scope, value_cents, outcome, registered_at, last_day)
    values (
      {uuid.v4(Random.bytes(16))}, {json.AsText(new.scope())}, {new.value_cents}, {outcome},
      {now}, {last_day})
    returning *
    """))
}

fn grant_or_refuse(wanted: [Slot], taken: Set<Slot>, cooling: Set<Slot>) -> Grant {
  claim fails == every slot in wanted { taken.has(slot) or cooling.has(slot) }
  claim if succeeds { result == grants.decide(wanted, taken, cooling) }

  grants.decide(wanted, taken, cooling) catch refusal { fail refusal_error(refusal) }
}

type Answer = granted(Grant) | refused(error.Error)

fn answer(wanted: [Slot], taken: Set<Slot>, cooling: Set<Slot>) -> Answer {
  :granted(grant_or_refuse(wanted, taken, cooling) catch refusal { return :refused(refusal) })
}

// A grant, and every word of a refusal, depends on rivals only through which of the wanted slots
// are taken. Nothing calls this. It's here to be proved.
pub fn answer_keeps_rivals_secret(
  wanted: [Slot],
  taken: Set<Slot>,
  otherwise: Set<Slot>,
  cooling: Set<Slot>,
) -> ProofOnly<Bool> fails nothing {
  claim result

  if wanted.any(slot => taken.has(slot) != otherwise.has(slot)) { return proof_only(true) }
  (one, other) = (answer(wanted, taken, cooling), answer(wanted, otherwise, cooling))
  proof_only(identical(one, other))
}

// A refusal's words are fixed, so they say nothing of a rival.
fn refusal_error(refusal: Refusal) -> error.Error {
  match refusal {
    :no_sites => error.conflict("The claim covers no site.", code: "no_sites")
    :cooling_off => error.conflict(
      "All that the claim covers is cooling off after your earlier claims.",
      code: "cooling_off",
    )
    :already_protected =>
      error.conflict("All that the claim covers is already protected.", code: "already_protected")
  }
}

// `units` has the target and all that's below it.
fn check_units(scope: Scope, units: [Unit]) {
  if units.is_empty() {
    fail error.bad_request("There's no such site or company.", code: "unknown_target")
  }

  if scope.carve_outs.has(scope.target) or not Set.of(units).has_all(scope.carve_outs) {
    fail error.bad_request("A carve-out has to be below the target.", code: "bad_carve_out")
  }
}

fn check_lines(edit tx: Tx, ids: Set<LineId>) {
  known = tx.all<LineId>("select id from {access.product_lines()} where id = any({ids})")
  if known.size != ids.size {
    fail error.bad_request("There's no such product line.", code: "unknown_product_line")
  }
}

fn check_size(slots: Int) {
  if slots > max_slots {
    fail error.bad_request(
      "The target's sites times the product lines can't exceed {max_slots}.",
      code: "too_large",
    )
  }
}
