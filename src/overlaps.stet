// Finds each slot that an acquisition puts at stake, and has the seniority rules decide it. Trying
// every claim on every slot would take too long, so each of these lists narrows down the last:
// - `active` has the claims that were loaded for all of the places.
// - `on_path` has those that name one place's site, or one of its owners.
// - `reaching` has those that don't carve it out.
// - `asking` has those that are on one product line.
import ./access { LineId }
import ./claims { ActiveClaim, Party }
import ./fairness { has_all_asking, is_at_stake, is_fair, misses_nothing, respects_holder, settles }
import ./rulings { Ruling, Rulings }
import ./scopes { Place, Slot, Unit }
import ./seniority

// Rules on every slot that a newcomer covers at these places.
pub fn propose(places: [Place], active: [ActiveClaim], holders: Map<Slot, Party>) -> Rulings {
  // Nobody loses a slot that they protect.
  claim every ruling: Ruling {
    if result.has(ruling) { respects_holder(ruling, holders) }
  }

  // No overlap is missed, and nor is any claim that has a part in one, such as an older claim.
  claim every place in places { settles(result, place, active) }
  claim every ruling: Ruling {
    if result.has(ruling) {
      any place in places { is_fair(ruling, place, active, holders) }
    }
  }

  by_target = active.group_by(deal => deal.scope.target())
  var rulings = Rulings()
  for at, place in places {
    invariant every done in 0..at { settles(rulings, places[done], active) }
    invariant every ruling: Ruling {
      if rulings.has(ruling) {
        any each in places { is_fair(ruling, each, active, holders) }
      }
    }

    on_path = claims_on_path(place, by_target)
    prove every deal in on_path { active.has(deal) }
    prove every deal in active {
      by_target.get(deal.scope.target()) is some(deals) and deals.has(deal)
    }

    prove every deal in active {
      if deal.scope.reaches(place.path) { place.path.has(deal.scope.target()) }
    }

    prove every deal in active {
      if deal.scope.reaches(place.path) { on_path.has(deal) }
    }

    reaching = claims_reaching(place, on_path)
    prove every deal in reaching { active.has(deal) }
    prove every deal in active {
      if deal.scope.reaches(place.path) { reaching.has(deal) }
    }

    here = at_place(place, reaching, holders)
    proof fairness.reaching_claims_are_enough(here, place, reaching, active, holders)
    rulings.add_all(here)
  }

  rulings
}

// Rules on each product line at one place.
fn at_place(place: Place, reaching: [ActiveClaim], holders: Map<Slot, Party>) -> List<Ruling> {
  proved require every deal in reaching { deal.scope.reaches(place.path) }
  claim misses_nothing(result, place, reaching)
  claim every ruling in result { is_fair(ruling, place, reaching, holders) }

  asking_by_line = index_by_line(reaching)
  lines = asking_by_line.keys().sorted()
  var rulings = List<Ruling>()
  for at, line in lines {
    invariant every ruling in rulings { is_fair(ruling, place, reaching, holders) }
    invariant every done in 0..at {
      if is_at_stake(place, lines[done], reaching) {
        any ruling in rulings {
          ruling.slot == Slot { site_id: place.site_id, product_line_id: lines[done] }
        }
      }
    }

    asking = asking_by_line.get(line) else panic("it's one of the keys")
    prove every deal in asking { reaching.has(deal) and deal.scope.product_lines().has(line) }
    prove every deal in asking { deal.scope.reaches(place.path) }
    prove has_all_asking(asking, place, line, reaching)
    prove is_at_stake(place, line, asking) == is_at_stake(place, line, reaching)
    if seniority.decide(place, line, asking, holders) is some(ruling) {
      proof fairness.asking_claims_are_enough(ruling, place, asking, reaching, holders)
      rulings.push(ruling)
    }
  }

  rulings
}

// ## Narrowing down the claims

// The claims that name the site or one of its owners, oldest first. No other can cover it.
fn claims_on_path(place: Place, by_target: Map<Unit, List<ActiveClaim>>) -> List<ActiveClaim> {
  claim every deal in result {
    any unit in place.path { by_target.get(unit) is some(deals) and deals.has(deal) }
  }

  claim every unit in place.path {
    if by_target.get(unit) is some(deals) {
      every deal in deals { result.has(deal) }
    }
  }

  var found = List<ActiveClaim>()
  for unit in place.path {
    if by_target.get(unit) is some(deals) { found.extend(deals) }
  }

  found.sorted_by(deal => deal.seniority)
}

fn claims_reaching(place: Place, deals: [ActiveClaim]) -> List<ActiveClaim> {
  claim every deal in result { deals.has(deal) and deal.scope.reaches(place.path) }
  claim every deal in deals {
    if deal.scope.reaches(place.path) { result.has(deal) }
  }

  deals.filter(deal => deal.scope.reaches(place.path))
}

// The claims on each product line, in the same order, so that no line is tried on them all.
fn index_by_line(deals: [ActiveClaim]) -> Map<LineId, List<ActiveClaim>> {
  claim every line, group in result {
    every deal in group { deals.has(deal) and deal.scope.product_lines().has(line) }
  }

  claim every deal in deals {
    every line in deal.scope.product_lines() { result.get(line) is some(group) and group.has(deal) }
  }

  var groups = Map<LineId, List<ActiveClaim>>()
  for deal in deals {
    for line in deal.scope.product_lines() { groups.get_or_insert(line, []).push(deal) }
  }

  groups
}
