// How a settled acquisition's proposal is stored. A pending one's is worked out afresh each time.
import json
import server/db { Tx }
import server/http { Staff }
import server/row
import ./access { AcquisitionId }
import ./proposals { Proposal }

// One statement can't have more than 256 MB of values.
const part_bytes = 200_000_000

// Call this just before settling, in the same transaction. The database refuses a change to a
// settled acquisition, and a pending one that still has a proposal at the commit.
pub fn save(edit tx: Tx, manager: Staff<Text>, id: AcquisitionId, proposal: Proposal) {
  text = json.encode(proposal)
  var rest = text[..]
  while not rest.is_empty() {
    part = rest.first_bytes(part_bytes)
    tx.must_change("""
      update {access.acquisitions(manager)} set proposal_text = concat(proposal_text, {part}::text)
      where id = {id}
      """)
    rest = rest[part.size..]
  }
}

// Older builds saved proposals in `settled_proposal`, which is jsonb and can't hold the largest.
// Those stay there, since a settlement is final. Returns none if it was declined without one.
pub fn load(edit tx: Tx, manager: Staff<Text>, id: AcquisitionId) -> Proposal? {
  kept = row.required(tx.one<json.AsText<Proposal>?>("""
    select coalesce(proposal_text, settled_proposal::text) from {access.acquisitions(manager)} where id = {id}
    """))
  kept?.value
}
