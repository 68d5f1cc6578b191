// The seniority rules, which say who keeps a slot that several claims cover.
import json { Json }
import sql { Row }
import time { Date }
import ./access { AccountId, ClaimId, LineId }
import ./scopes { Place, Scope, Slot, Unit }

// A claim, as a ruling names it.
pub data Party is Json, Row { claim_id: ClaimId, reseller_id: AccountId, last_day: Date }

// An active claim. The lower its seniority, the earlier it was registered.
pub data Contender {
  party: Party,
  seniority: Int,
  scope: Frozen<Scope>,
  is_newcomer: Bool,  // It covers the sites in question only because the tree has changed.
}

pub type Basis = already_protected | seniority | uncontested
pub Basis is Json

pub data Ruling { slot: Slot, keeper: Party, basis: Basis, others: List<Party> }

fn Contender.covers(self, place: Place, line: LineId) -> Bool {
  @scope.product_lines.has(line) and @scope.reaches(place.path)
}

// Rules on one product line at one site. There's nothing to rule on unless a newcomer covers it.
fn rule(place: Place, line: LineId, active: [Contender], holders: Map<Slot, Party>) -> Ruling? {
  claim (result is not none) == any deal in active { deal.is_newcomer and deal.covers(place, line) }
  claim if result is some(ruling) {
    ruling.slot == Slot { site_id: place.site_id, product_line_id: line }
      and respects_holder(ruling, holders)
  }

  // A free slot goes to a claim that covers it, and no older one does.
  claim if result is some(ruling) and not holders.has(ruling.slot) {
    any winner in active {
      winner.party == ruling.keeper and winner.covers(place, line) and every other in active {
        if other.covers(place, line) { winner.seniority <= other.seniority }
      }
    }
  }

  contenders = active.filter(deal => deal.covers(place, line))
  if not contenders.any(deal => deal.is_newcomer) { return none }

  // A holder keeps its slot, however young its claim is.
  slot = Slot { site_id: place.site_id, product_line_id: line }
  oldest = try contenders.min_by(deal => deal.seniority)
  keeper = holders.get(slot) else oldest.party
  others = contenders.map(deal => deal.party).filter(party => party.claim_id != keeper.claim_id)
  Ruling { slot, keeper, basis: basis(holders.has(slot), not others.is_empty()), others }
}

table basis(is_held: Bool, is_contested: Bool) -> Basis {
  true  | _     => :already_protected
  false | true  => :seniority
  false | false => :uncontested
}

spec fn respects_holder(ruling: Ruling, holders: Map<Slot, Party>) -> Bool {
  if holders.get(ruling.slot) is some(holder) {
    ruling.keeper == holder and ruling.basis == :already_protected
  } else {
    ruling.basis != :already_protected
  }
}

// Rules on every slot that a newcomer covers at these places.
pub fn propose(places: [Place], active: [Contender], holders: Map<Slot, Party>) -> List<Ruling> {
  // Nobody loses a slot that they protect.
  claim every ruling in result { respects_holder(ruling, holders) }

  by_target = active.group_by(deal => deal.scope.target)
  var rulings = List<Ruling>()
  for place in places {
    nearby = on_path(place, by_target)
    for line in lines_of(nearby) {
      if rule(place, line, nearby, holders) is some(ruling) { rulings.push(ruling) }
    }
  }

  rulings
}

// The claims that name the site or one of its owners, oldest first. No other can cover it.
fn on_path(place: Place, by_target: Map<Unit, List<Contender>>) -> List<Contender> {
  var found = List<Contender>()
  for unit in place.path {
    if by_target.get(unit) is some(deals) { found.extend(deals) }
  }

  found.sorted_by(deal => deal.seniority)
}

fn lines_of(deals: [Contender]) -> List<LineId> {
  var lines = Set<LineId>()
  for deal in deals { lines.add_all(deal.scope.product_lines) }
  lines.keys().sorted()
}
