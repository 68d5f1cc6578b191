// Rulings as a manager reads them, with the sites that are ruled alike put together.
import codec
import json { Json }
import sha256
import ./access { LineId, SiteId }
import ./seniority { Basis, Party, Ruling }

pub data Item is Json {
  product_line_id: LineId,
  site_ids: List<SiteId>,
  keeper: Party,
  basis: Basis,
  others: List<Party>,  // The claims that overlap with the keeper here.
}

// The version is a hash of the items, so that a manager accepts exactly what they read.
pub data Proposal { version: Text, items: List<Item> }
pub Proposal is Json { is_saved = true }

pub fn Proposal.of(rulings: [Ruling]) -> Proposal {
  items = rulings
    .group_by(ruling => (ruling.slot.product_line_id, ruling.keeper, ruling.basis, ruling.others))
    .map(((product_line_id, keeper, basis, others), alike) => {
      Item {
        product_line_id,
        site_ids: alike.map(ruling => ruling.slot.site_id),
        keeper,
        basis,
        others,
      }
    })

  Proposal { version: codec.hex(sha256.sha256(json.encode(items))), items }
}
