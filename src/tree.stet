// Walks the corporate family trees in the database.
import error
import server/db { Tx }
import ./access { CompanyId }

// The most levels that a family may have, which bounds the cost of each walk.
const max_levels = 100

pub fn check_levels(levels: Int) {
  if levels > max_levels {
    fail error.conflict("A family can't have more than {max_levels} levels.", code: "too_deep")
  }
}

// Returns the company and then its owners, nearest first. Fails with 400 if it doesn't exist.
pub fn lineage(edit tx: Tx, company_id: CompanyId) -> List<CompanyId> {
  companies = access.companies()
  found = tx.all<CompanyId>("""
    with recursive up as (
      select id, parent_id, 0 as steps from {companies} where id = {company_id}
      union all
      select c.id, c.parent_id, up.steps + 1 from up join {companies} c on c.id = up.parent_id)
    select id from up order by steps
    """)
  if found.is_empty() {
    fail error.bad_request("There's no such company.", code: "unknown_company")
  }

  found
}
