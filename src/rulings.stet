// What the seniority rules say of a slot, and a set that holds millions of those.
import json { Json }
import ./access { LineId, SiteId }
import ./claims { Party }
import ./scopes { Slot }

pub type Basis = already_protected | seniority | uncontested
pub Basis is Json

pub data Ruling { slot: Slot, keeper: Party, basis: Basis, others: List<Party> }

// All that a ruling says, apart from its site.
pub data Terms { product_line_id: LineId, keeper: Party, basis: Basis, others: List<Party> }

pub fn Ruling.terms(self) -> Terms {
  Terms { product_line_id: @slot.product_line_id, keeper: @keeper, basis: @basis, others: @others }
}

// A set of rulings. An acquisition can bring millions, so those with the same terms share them.
pub type Rulings { pub readonly sites: Map<Terms, List<SiteId>> = Map() }
  claim every _, site_ids in @sites { not site_ids.is_empty() }

pub spec fn Rulings.has(self, ruling: Ruling) -> Bool {
  @sites.get(ruling.terms()) is some(site_ids) and site_ids.has(ruling.slot.site_id)
}

pub fn Rulings.new() -> Rulings { Rulings {} }

pub fn Rulings.merge(edit self, other: Rulings) {
  claim every ruling: Ruling {
    @has(ruling) == ((old self).has(ruling) or other.has(ruling))
  }

  for terms, site_ids in other.sites {
    invariant every ruling: Ruling {
      @has(ruling)
        == ((old self).has(ruling) or (other.has(ruling) and not _rest.has(ruling.terms())))
    }

    @sites.get_or_insert(terms, []).extend(site_ids)
  }
}

pub fn Rulings.add_all(edit self, new: [Ruling]) {
  claim every ruling: Ruling { @has(ruling) == ((old self).has(ruling) or new.has(ruling)) }

  for at, added in new {
    invariant every ruling: Ruling {
      @has(ruling) == ((old self).has(ruling) or new[..at].has(ruling))
    }

    @sites.get_or_insert(added.terms(), []).push(added.slot.site_id)
  }
}
