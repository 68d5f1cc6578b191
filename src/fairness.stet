// What it means for rulings to be fair and complete. Only claims and proofs use these terms, and
// they're kept apart from the code that they judge.
import ./access { LineId }
import ./claims { ActiveClaim, Party }
import ./overlaps { propose }
import ./rulings { Ruling, Rulings }
import ./scopes { Place, Slot }

// ## Terms

pub spec fn respects_holder(ruling: Ruling, holders: Map<Slot, Party>) -> Bool {
  if holders.get(ruling.slot) is some(holder) {
    ruling.keeper == holder and ruling.basis == :already_protected
  } else {
    ruling.basis == if ruling.others.is_empty() { :uncontested } else { :seniority }
  }
}

pub spec fn asks_for(deal: ActiveClaim, place: Place, line: LineId) -> Bool {
  deal.scope.reaches(place.path) and deal.scope.product_lines().has(line)
}

// The keeper asks for the slot, and no older claim does.
spec fn goes_to_oldest(ruling: Ruling, place: Place, active: [ActiveClaim]) -> Bool {
  line = ruling.slot.product_line_id
  any winner in active {
    winner.party == ruling.keeper and asks_for(winner, place, line) and every other in active {
      if asks_for(other, place, line) { winner.seniority <= other.seniority }
    }
  }
}

// The others are exactly the claims that ask for the slot and don't get it.
spec fn lists_overlaps(ruling: Ruling, place: Place, active: [ActiveClaim]) -> Bool {
  line = ruling.slot.product_line_id
  (every deal in active {
    if asks_for(deal, place, line) {
      deal.party.claim_id == ruling.keeper.claim_id or ruling.others.has(deal.party)
    }
  })
    and every party in ruling.others {
      party.claim_id != ruling.keeper.claim_id
        and any deal in active { deal.party == party and asks_for(deal, place, line) }
    }
}

pub spec fn is_at_stake(place: Place, line: LineId, active: [ActiveClaim]) -> Bool {
  any deal in active { deal.is_newcomer and asks_for(deal, place, line) }
}

pub spec fn is_fair(
  ruling: Ruling,
  place: Place,
  active: [ActiveClaim],
  holders: Map<Slot, Party>,
) -> Bool {
  ruling.slot.site_id == place.site_id
    and is_at_stake(place, ruling.slot.product_line_id, active)
    and respects_holder(ruling, holders)
    and (holders.has(ruling.slot) or goes_to_oldest(ruling, place, active))
    and lists_overlaps(ruling, place, active)
}

pub spec fn misses_nothing(rulings: [Ruling], place: Place, active: [ActiveClaim]) -> Bool {
  every line: LineId {
    if is_at_stake(place, line, active) {
      any ruling in rulings {
        ruling.slot == Slot { site_id: place.site_id, product_line_id: line }
      }
    }
  }
}

pub spec fn settles(rulings: Rulings, place: Place, active: [ActiveClaim]) -> Bool {
  every line: LineId {
    if is_at_stake(place, line, active) {
      any ruling: Ruling {
        rulings.has(ruling)
          and ruling.slot == Slot { site_id: place.site_id, product_line_id: line }
      }
    }
  }
}

// ## The harm that must never happen

// A free site that my claim covers never goes to a younger claim.
pub proof fn no_younger_claim_gets_my_site(
  places: [Place],
  active: [ActiveClaim],
  holders: Map<Slot, Party>,
  place: Place,
  mine: ActiveClaim,
  younger: ActiveClaim,
) {
  require active.has(mine) and mine.seniority < younger.seniority

  // An id names only one site or claim.
  require every each in places {
    if each.site_id == place.site_id { identical(each, place) }
  }

  require every deal in active {
    if deal.party.claim_id == younger.party.claim_id { identical(deal, younger) }
  }

  claim every ruling: Ruling {
    if propose(places, active, holders).has(ruling)
        and ruling.slot.site_id == place.site_id
        and not holders.has(ruling.slot)
        and asks_for(mine, place, ruling.slot.product_line_id) {
      ruling.keeper.claim_id != younger.party.claim_id
    }
  }
}

// ## Lemmas
// overlaps.stet may narrow down the active claims, since that changes no ruling.

// Whether `reaching` only leaves out active claims that don't reach the place.
pub spec fn has_all_reaching(reaching: [ActiveClaim], place: Place, active: [ActiveClaim]) -> Bool {
  (every deal in reaching { active.has(deal) }) and every deal in active {
    if deal.scope.reaches(place.path) { reaching.has(deal) }
  }
}

pub proof fn reaching_claims_are_enough(
  rulings: [Ruling],
  place: Place,
  reaching: [ActiveClaim],
  active: [ActiveClaim],
  holders: Map<Slot, Party>,
) {
  require has_all_reaching(reaching, place, active)
  claim every ruling in rulings {
    if is_fair(ruling, place, reaching, holders) { is_fair(ruling, place, active, holders) }
  }

  claim if misses_nothing(rulings, place, reaching) { misses_nothing(rulings, place, active) }
}

// Whether `asking` only leaves out reaching claims that don't ask for the slot.
pub spec fn has_all_asking(
  asking: [ActiveClaim],
  place: Place,
  line: LineId,
  reaching: [ActiveClaim],
) -> Bool {
  (every deal in asking { reaching.has(deal) }) and every deal in reaching {
    if asks_for(deal, place, line) { asking.has(deal) }
  }
}

pub proof fn asking_claims_are_enough(
  ruling: Ruling,
  place: Place,
  asking: [ActiveClaim],
  reaching: [ActiveClaim],
  holders: Map<Slot, Party>,
) {
  require has_all_asking(asking, place, ruling.slot.product_line_id, reaching)
  require is_fair(ruling, place, asking, holders)
  claim is_fair(ruling, place, reaching, holders)
}
