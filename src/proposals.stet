// Rulings as a manager reads them, with the sites that are ruled alike put together.
import codec
import json { Json }
import sha256
import ./access { LineId, SiteId }
import ./claims { Party }
import ./rulings { Basis, Ruling, Rulings }

pub data Item is Json {
  product_line_id: LineId,
  site_ids: List<SiteId>,
  keeper: Party,
  basis: Basis,
  others: List<Party>,  // The claims that overlap with the keeper here.
}

pub fn Item.free_sites(self) -> [SiteId] {
  if @basis == :already_protected { [] } else { @site_ids }
}

// The version is a hash of the items, so that a manager accepts exactly what they read.
pub data Proposal { version: Text, items: List<Item> }
pub Proposal is Json { is_saved = true }

pub fn Proposal.of(rulings: Rulings) -> Proposal {
  // It shows every ruling, and nothing else.
  claim every ruling: Ruling {
    rulings.has(ruling) == any item in result.items { item.shows(ruling) }
  }

  claim result.items.is_empty() == rulings.sites.is_empty()
  claim result.version == codec.hex(sha256.sha256(json.encode(result.items)))

  items = rulings.sites.map((terms, site_ids) => Item {
    product_line_id: terms.product_line_id,
    site_ids,
    keeper: terms.keeper,
    basis: terms.basis,
    others: terms.others,
  })

  Proposal { version: codec.hex(sha256.sha256(json.encode(items))), items }
}

// How many slots accepting it would newly protect.
pub fn Proposal.free_slot_count(self) -> Int { @items.sum(item => item.free_sites().size) }

// The text that's hashed leaves nothing out, so only a collision gives other items the same
// version.
pub proof fn version_covers_everything(items: List<Item>) {
  claim json.try_decode<List<Item>>(json.encode(items)) == items
}

pub spec fn Item.shows(self, ruling: Ruling) -> Bool {
  @product_line_id == ruling.slot.product_line_id
    and @site_ids.has(ruling.slot.site_id)
    and @keeper == ruling.keeper
    and @basis == ruling.basis
    and @others == ruling.others
}
