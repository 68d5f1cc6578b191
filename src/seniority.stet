// The seniority rules, which say who keeps a slot that several claims cover. overlaps.stet applies
// them to all that an acquisition brings, and fairness.stet says what's proved of them.
import ./access { LineId }
import ./claims { ActiveClaim, Party }
import ./fairness { asks_for, is_at_stake, is_fair }
import ./rulings { Basis, Ruling }
import ./scopes { Place, Slot }

// Decides one product line at one site, among the active claims that ask for it.
pub fn decide(
  place: Place,
  line: LineId,
  asking: [ActiveClaim],
  holders: Map<Slot, Party>,
) -> Ruling? {
  proved require every deal in asking { asks_for(deal, place, line) }
  claim (result is not none) == is_at_stake(place, line, asking)
  claim if result is some(ruling) {
    ruling.slot.product_line_id == line and is_fair(ruling, place, asking, holders)
  }

  // There's nothing to decide unless the acquisition brought a claim here.
  if not asking.any(deal => deal.is_newcomer) { return none }

  // A holder keeps its slot, however young its claim is. A free slot goes to the oldest claim.
  slot = Slot { site_id: place.site_id, product_line_id: line }
  oldest = try asking.min_by(deal => deal.seniority)
  keeper = holders.get(slot) else oldest.party
  others = asking.map(deal => deal.party).filter(party => party.claim_id != keeper.claim_id)
  prove every party in others {
    any deal in asking { deal.party == party }
  }

  Ruling { slot, keeper, basis: basis(holders.has(slot), not others.is_empty()), others }
}

table basis(is_held: Bool, is_contested: Bool) -> Basis {
  true  | _     => :already_protected
  false | true  => :seniority
  false | false => :uncontested
}
