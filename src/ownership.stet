// Walks up from a company through its owners, and shows which moves keep a family a tree.
import ./access { CompanyId }

// The parent of each company that has one.
pub type Parents = Map<CompanyId, CompanyId>

// Whether this is a company, and then all of its owners, nearest first.
pub spec fn is_lineage(parents: Parents, ids: [CompanyId]) -> Bool {
  ids.size > 0 and every at in 0..ids.size { parents.get(ids[at]) == ids.get(at + 1) }
}

// Returns the company and then its owners, or none if that's more than `max_levels` companies. So
// it ends even if the owners go round in a circle.
pub fn lineage(parents: Parents, id: CompanyId, max_levels: Size) -> List<CompanyId>? {
  claim terminates
  claim if result is some(ids) { is_lineage(parents, ids) and ids[0] == id }
  claim every ids: List<CompanyId> {
    if is_lineage(parents, ids) and ids[0] == id and ids.size <= max_levels { result is not none }
  }

  var found = List<CompanyId>(), next = id
  for level in 0..max_levels {
    invariant every ids: List<CompanyId> {
      if is_lineage(parents, ids) and ids[0] == id { ids.get(level) == next }
    }

    found.push(next)
    next = parents.get(next) else return found
  }

  none
}

// Whether each of these companies is owned by one of them. Some company owns itself, directly or
// through others, exactly if there's such a list.
spec fn is_circle(parents: Parents, ids: [CompanyId]) -> Bool {
  ids.size > 0 and every id in ids { parents.get(id) is some(parent) and ids.has(parent) }
}

// Giving a company a parent that it doesn't own makes no new circle, in a forest of any size.
pub proof fn a_move_makes_no_circle(
  before: Parents,
  after: Parents,
  moved: CompanyId,
  new_owners: [CompanyId],
  circle: [CompanyId],
) {
  require is_lineage(before, new_owners) and not new_owners.has(moved)
  require after.get(moved) == new_owners[0]
  require every other: CompanyId { other == moved or after.get(other) == before.get(other) }
  claim if is_circle(after, circle) { is_circle(before, circle) }

  // A circle with the moved company would have all its new owners, but the last has no parent.
  if is_circle(after, circle) and circle.has(moved) {
    prove every at in 0..new_owners.size { circle.has(new_owners[at]) }
    prove not circle.has(new_owners[new_owners.size - 1])
  }
}
