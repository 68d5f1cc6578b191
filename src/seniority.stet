// The seniority rules, which say who keeps a slot that several claims cover.
import json { Json }
import sql { Row }
import time { Date }
import ./access { AccountId, ClaimId, LineId, SiteId }
import ./partial_scopes { PartialScope }
import ./scopes { Place, Slot, Unit }

// A claim, as a ruling names it.
pub data Party is Json, Row { claim_id: ClaimId, reseller_id: AccountId, last_day: Date }

// The lower a claim's seniority, the earlier it was registered.
pub data ActiveClaim {
  party: Party,
  seniority: Int,
  scope: PartialScope,
  is_newcomer: Bool = false,  // A proposal sets this if its acquisition brought the claim here.
}

pub ActiveClaim is Row { skip is_newcomer }

pub type Basis = already_protected | seniority | uncontested
pub Basis is Json

pub data Ruling { slot: Slot, keeper: Party, basis: Basis, others: List<Party> }

// All that a ruling says, apart from its site.
pub data Terms { product_line_id: LineId, keeper: Party, basis: Basis, others: List<Party> }

pub fn Ruling.terms(self) -> Terms {
  Terms { product_line_id: @slot.product_line_id, keeper: @keeper, basis: @basis, others: @others }
}

// A set of rulings. An acquisition can bring millions, so those with the same terms share them.
pub type Rulings { pub readonly sites: Map<Terms, List<SiteId>> = Map() }
  claim every _, site_ids in @sites { not site_ids.is_empty() }

pub spec fn Rulings.has(self, ruling: Ruling) -> Bool {
  @sites.get(ruling.terms()) is some(site_ids) and site_ids.has(ruling.slot.site_id)
}

pub fn Rulings.new() -> Rulings { Rulings {} }

pub fn Rulings.merge(edit self, other: Rulings) {
  claim every ruling: Ruling {
    @has(ruling) == ((old self).has(ruling) or other.has(ruling))
  }

  for terms, site_ids in other.sites {
    invariant every ruling: Ruling {
      @has(ruling)
        == ((old self).has(ruling) or (other.has(ruling) and not _rest.has(ruling.terms())))
    }

    @sites.get_or_insert(terms, []).extend(site_ids)
  }
}

fn Rulings.add_all(edit self, new: [Ruling]) {
  claim every ruling: Ruling { @has(ruling) == ((old self).has(ruling) or new.has(ruling)) }

  for at, added in new {
    invariant every ruling: Ruling {
      @has(ruling) == ((old self).has(ruling) or new[..at].has(ruling))
    }

    @sites.get_or_insert(added.terms(), []).push(added.slot.site_id)
  }
}

// Rules on one product line at one site. There's nothing to rule on unless a newcomer covers it.
fn rule(
  place: Place,
  line: LineId,
  contenders: [ActiveClaim],
  holders: Map<Slot, Party>,
) -> Ruling? {
  proved require every deal in contenders { asks_for(deal, place, line) }
  claim (result is not none) == is_at_stake(place, line, contenders)
  claim if result is some(ruling) {
    ruling.slot.product_line_id == line and is_fair(ruling, place, contenders, holders)
  }

  if not contenders.any(deal => deal.is_newcomer) { return none }

  // A holder keeps its slot, however young its claim is.
  slot = Slot { site_id: place.site_id, product_line_id: line }
  oldest = try contenders.min_by(deal => deal.seniority)
  keeper = holders.get(slot) else oldest.party
  others = contenders.map(deal => deal.party).filter(party => party.claim_id != keeper.claim_id)
  prove every party in others {
    any deal in contenders { deal.party == party }
  }

  Ruling { slot, keeper, basis: basis(holders.has(slot), not others.is_empty()), others }
}

table basis(is_held: Bool, is_contested: Bool) -> Basis {
  true  | _     => :already_protected
  false | true  => :seniority
  false | false => :uncontested
}

// Rules on every slot that a newcomer covers at these places.
pub fn propose(places: [Place], active: [ActiveClaim], holders: Map<Slot, Party>) -> Rulings {
  // Nobody loses a slot that they protect.
  claim every ruling: Ruling {
    if result.has(ruling) { respects_holder(ruling, holders) }
  }

  // No overlap is missed, and nor is any claim that has a part in one, such as an older claim.
  claim every place in places { settles(result, place, active) }
  claim every ruling: Ruling {
    if result.has(ruling) {
      any place in places { is_fair(ruling, place, active, holders) }
    }
  }

  by_target = active.group_by(deal => deal.scope.target())
  var rulings = Rulings()
  for at, place in places {
    invariant every done in 0..at { settles(rulings, places[done], active) }
    invariant every ruling: Ruling {
      if rulings.has(ruling) {
        any each in places { is_fair(ruling, each, active, holders) }
      }
    }

    named = on_path(place, by_target)
    prove every deal in named { active.has(deal) }
    prove every deal in active {
      by_target.get(deal.scope.target()) is some(deals) and deals.has(deal)
    }

    prove every deal in active {
      if deal.scope.reaches(place.path) { place.path.has(deal.scope.target()) }
    }

    prove every deal in active {
      if deal.scope.reaches(place.path) { named.has(deal) }
    }

    nearby = reaching(place, named)
    here = rule_on_site(place, nearby, holders)
    proof nearby_claims_are_enough(here, place, nearby, active, holders)
    rulings.add_all(here)
  }

  rulings
}

// A free site that my claim covers never goes to a younger claim.
pub proof fn no_younger_claim_gets_my_site(
  places: [Place],
  active: [ActiveClaim],
  holders: Map<Slot, Party>,
  place: Place,
  mine: ActiveClaim,
  younger: ActiveClaim,
) {
  require active.has(mine) and mine.seniority < younger.seniority

  // An id names only one site or claim.
  require every each in places {
    if each.site_id == place.site_id { identical(each, place) }
  }

  require every deal in active {
    if deal.party.claim_id == younger.party.claim_id { identical(deal, younger) }
  }

  claim every ruling: Ruling {
    if propose(places, active, holders).has(ruling)
        and ruling.slot.site_id == place.site_id
        and not holders.has(ruling.slot)
        and asks_for(mine, place, ruling.slot.product_line_id) {
      ruling.keeper.claim_id != younger.party.claim_id
    }
  }
}

fn rule_on_site(place: Place, nearby: [ActiveClaim], holders: Map<Slot, Party>) -> List<Ruling> {
  proved require every deal in nearby { deal.scope.reaches(place.path) }
  claim misses_nothing(result, place, nearby)
  claim every ruling in result { is_fair(ruling, place, nearby, holders) }

  wanting = by_line(nearby)
  lines = wanting.keys().sorted()
  var rulings = List<Ruling>()
  for at, line in lines {
    invariant every ruling in rulings { is_fair(ruling, place, nearby, holders) }
    invariant every done in 0..at {
      if is_at_stake(place, lines[done], nearby) {
        any ruling in rulings {
          ruling.slot == Slot { site_id: place.site_id, product_line_id: lines[done] }
        }
      }
    }

    contenders = wanting.get(line) else panic("it's one of the keys")
    prove every deal in contenders { nearby.has(deal) and deal.scope.product_lines().has(line) }
    prove every deal in contenders { deal.scope.reaches(place.path) }
    prove has_all_asking(contenders, place, line, nearby)
    prove is_at_stake(place, line, contenders) == is_at_stake(place, line, nearby)
    if rule(place, line, contenders, holders) is some(ruling) {
      proof one_lines_claims_are_enough(ruling, place, contenders, nearby, holders)
      rulings.push(ruling)
    }
  }

  rulings
}

// The claims that name the site or one of its owners, oldest first. No other can cover it.
fn on_path(place: Place, by_target: Map<Unit, List<ActiveClaim>>) -> List<ActiveClaim> {
  claim every deal in result {
    any unit in place.path { by_target.get(unit) is some(deals) and deals.has(deal) }
  }

  claim every unit in place.path {
    if by_target.get(unit) is some(deals) {
      every deal in deals { result.has(deal) }
    }
  }

  var found = List<ActiveClaim>()
  for unit in place.path {
    if by_target.get(unit) is some(deals) { found.extend(deals) }
  }

  found.sorted_by(deal => deal.seniority)
}

fn reaching(place: Place, deals: [ActiveClaim]) -> List<ActiveClaim> {
  claim every deal in result { deals.has(deal) and deal.scope.reaches(place.path) }
  claim every deal in deals {
    if deal.scope.reaches(place.path) { result.has(deal) }
  }

  deals.filter(deal => deal.scope.reaches(place.path))
}

// The claims on each product line, in the same order, so that no line is tried on them all.
fn by_line(deals: [ActiveClaim]) -> Map<LineId, List<ActiveClaim>> {
  claim every line, group in result {
    every deal in group { deals.has(deal) and deal.scope.product_lines().has(line) }
  }

  claim every deal in deals {
    every line in deal.scope.product_lines() { result.get(line) is some(group) and group.has(deal) }
  }

  var groups = Map<LineId, List<ActiveClaim>>()
  for deal in deals {
    for line in deal.scope.product_lines() { groups.get_or_insert(line, []).push(deal) }
  }

  groups
}

// ## What the claims above mean

spec fn respects_holder(ruling: Ruling, holders: Map<Slot, Party>) -> Bool {
  if holders.get(ruling.slot) is some(holder) {
    ruling.keeper == holder and ruling.basis == :already_protected
  } else {
    ruling.basis == if ruling.others.is_empty() { :uncontested } else { :seniority }
  }
}

spec fn asks_for(deal: ActiveClaim, place: Place, line: LineId) -> Bool {
  deal.scope.reaches(place.path) and deal.scope.product_lines().has(line)
}

// The keeper asks for the slot, and no older claim does.
spec fn goes_to_oldest(ruling: Ruling, place: Place, active: [ActiveClaim]) -> Bool {
  line = ruling.slot.product_line_id
  any winner in active {
    winner.party == ruling.keeper and asks_for(winner, place, line) and every other in active {
      if asks_for(other, place, line) { winner.seniority <= other.seniority }
    }
  }
}

// The others are exactly the claims that ask for the slot and don't get it.
spec fn lists_overlaps(ruling: Ruling, place: Place, active: [ActiveClaim]) -> Bool {
  line = ruling.slot.product_line_id
  (every deal in active {
    if asks_for(deal, place, line) {
      deal.party.claim_id == ruling.keeper.claim_id or ruling.others.has(deal.party)
    }
  })
    and every party in ruling.others {
      party.claim_id != ruling.keeper.claim_id
        and any deal in active { deal.party == party and asks_for(deal, place, line) }
    }
}

spec fn is_at_stake(place: Place, line: LineId, active: [ActiveClaim]) -> Bool {
  any deal in active { deal.is_newcomer and asks_for(deal, place, line) }
}

spec fn is_fair(
  ruling: Ruling,
  place: Place,
  active: [ActiveClaim],
  holders: Map<Slot, Party>,
) -> Bool {
  ruling.slot.site_id == place.site_id
    and is_at_stake(place, ruling.slot.product_line_id, active)
    and respects_holder(ruling, holders)
    and (holders.has(ruling.slot) or goes_to_oldest(ruling, place, active))
    and lists_overlaps(ruling, place, active)
}

spec fn misses_nothing(rulings: [Ruling], place: Place, active: [ActiveClaim]) -> Bool {
  every line: LineId {
    if is_at_stake(place, line, active) {
      any ruling in rulings {
        ruling.slot == Slot { site_id: place.site_id, product_line_id: line }
      }
    }
  }
}

spec fn settles(rulings: Rulings, place: Place, active: [ActiveClaim]) -> Bool {
  every line: LineId {
    if is_at_stake(place, line, active) {
      any ruling: Ruling {
        rulings.has(ruling)
          and ruling.slot == Slot { site_id: place.site_id, product_line_id: line }
      }
    }
  }
}

// Whether `nearby` only leaves out active claims that don't reach the place.
spec fn has_all_reaching(nearby: [ActiveClaim], place: Place, active: [ActiveClaim]) -> Bool {
  (every deal in nearby { active.has(deal) }) and every deal in active {
    if deal.scope.reaches(place.path) { nearby.has(deal) }
  }
}

proof fn nearby_claims_are_enough(
  rulings: [Ruling],
  place: Place,
  nearby: [ActiveClaim],
  active: [ActiveClaim],
  holders: Map<Slot, Party>,
) {
  require has_all_reaching(nearby, place, active)
  claim every ruling in rulings {
    if is_fair(ruling, place, nearby, holders) { is_fair(ruling, place, active, holders) }
  }

  claim if misses_nothing(rulings, place, nearby) { misses_nothing(rulings, place, active) }
}

// Whether `contenders` only leaves out nearby claims that don't ask for the slot.
spec fn has_all_asking(
  contenders: [ActiveClaim],
  place: Place,
  line: LineId,
  nearby: [ActiveClaim],
) -> Bool {
  (every deal in contenders { nearby.has(deal) }) and every deal in nearby {
    if asks_for(deal, place, line) { contenders.has(deal) }
  }
}

proof fn one_lines_claims_are_enough(
  ruling: Ruling,
  place: Place,
  contenders: [ActiveClaim],
  nearby: [ActiveClaim],
  holders: Map<Slot, Party>,
) {
  require has_all_asking(contenders, place, ruling.slot.product_line_id, nearby)
  require is_fair(ruling, place, contenders, holders)
  claim is_fair(ruling, place, nearby, holders)
}
