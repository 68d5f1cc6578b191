// Company 3 belongs to 2, which belongs to 1. Company 6 belongs to 5, and 4 and 5 to each other.
fn walk_up(from: Int, max_levels: Size) -> List<CompanyId>? {
  pairs = [(3, 2), (2, 1), (6, 5), (5, 4), (4, 5)]
  parents = Map.of(pairs, ((id, parent)) => (CompanyId(id), CompanyId(parent)))
  lineage(parents, CompanyId(from), max_levels)
}

expect walk_up(1, max_levels: 1) == [CompanyId(1)]
expect walk_up(3, max_levels: 3) == [CompanyId(3), CompanyId(2), CompanyId(1)]
expect walk_up(3, max_levels: 2) is none
expect walk_up(6, max_levels: 100) is none
