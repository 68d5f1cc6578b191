// Walks and changes the corporate family trees in the database.
import error
import sql { Row }
import server/db { Tx }
import server/http { Staff }
import ./access { Company, CompanyId, Site, SiteId }
import ./ownership { Parents }
import ./scopes { Place, Scope, Unit }

// The most levels that a family may have, which bounds the cost of each walk. No walk goes further,
// so each would end even if the stored owners went round in a circle.
const max_levels = 100

pub fn check_levels(levels: Int) {
  if levels > max_levels {
    fail error.conflict("A family can't have more than {max_levels} levels.", code: "too_deep")
  }
}

// Returns the company and then its owners, nearest first. Fails with 400 if it doesn't exist.
pub fn lineage(edit tx: Tx, company_id: CompanyId) -> List<CompanyId> {
  claim if succeeds {
    last parents_above returned parents
      and ownership.is_lineage(parents, result)
      and result[0] == company_id
  }

  if tx.find<Company>(access.companies(), company_id) is none {
    fail error.bad_request("There's no such company.", code: "unknown_company")
  }

  lineage_among(parents_above(edit tx, Set.of([company_id])), company_id)
}

fn lineage_among(parents: Parents, company_id: CompanyId) -> List<CompanyId> {
  ownership.lineage(parents, company_id, max_levels) else fail damaged_family(company_id)
}

fn damaged_family(company_id: CompanyId) -> error.Error {
  error.other("the family of company {company_id} is circular, or has too many levels")
}

// A company's level is 1 at the top of the walk.
data Descendant is Row { id: CompanyId, level: Int }

fn descendants(edit tx: Tx, company_id: CompanyId) -> List<Descendant> {
  companies = access.companies()
  found = tx.all<Descendant>("""
    with recursive down as (
      select id, 1 as level from {companies} where id = {company_id}
      union all
      select c.id, down.level + 1 from down join {companies} c on c.parent_id = down.id
      where down.level <= {max_levels})
    select id, level from down
    """)
  if found.any(company => company.level > max_levels) { fail damaged_family(company_id) }
  found
}

// Returns the unit and every company and site below it, or nothing if it doesn't exist.
pub fn units_under(edit tx: Tx, top: Unit) -> List<Unit> {
  match top {
    :site(id) => if tx.find<Site>(access.sites(), id) is none { [] } else { [top] }
    :company(id) => {
      companies = descendants(edit tx, id).map(company => company.id)
      sites = tx.all<SiteId>("select id from {access.sites()} where company_id = any({companies})")
      as_units(companies) + sites.map(site => Unit.site(site))
    }
  }
}

data Ownership is Row { id: CompanyId, parent_id: CompanyId }

// The parent of each of these companies, and of each company above them. `union` visits a
// company only once.
fn parents_above(edit tx: Tx, company_ids: Set<CompanyId>) -> Parents {
  companies = access.companies()
  found = tx.all<Ownership>("""
    with recursive up as (
      select id, parent_id from {companies} where id = any({company_ids})
      union
      select c.id, c.parent_id from up join {companies} c on c.id = up.parent_id)
    select id, parent_id from up where parent_id is not null
    """)
  Map.of(found, company => (company.id, company.parent_id))
}

// Returns where these sites stand today, in order of id.
pub fn places(edit tx: Tx, site_ids: [SiteId]) -> List<Place> {
  sites = tx.all<Site>("select * from {access.sites()} where id = any({site_ids}) order by id")
  parents = parents_above(edit tx, Set.of(sites.map(site => site.company_id)))
  sites.map(site => {
    owners = lineage_among(parents, site.company_id)
    Place { site_id: site.id, path: [Unit.site(site.id)] + as_units(owners) }
  })
}

// What's known about a site can be large: its path, and its holder for each product line. So that's
// loaded for this many sites at a time.
const batch_size = 1000

// Splits the sites into batches, in order of id.
pub fn batches(site_ids: [SiteId]) -> List<List<SiteId>> {
  claim result.flat_map(batch => batch) == site_ids.sorted()

  site_ids.sorted().chunks(batch_size).map(batch => copy batch)
}

// Those of these sites that the scope covers, in order of id.
pub fn covered_sites(edit tx: Tx, scope: Scope, site_ids: [SiteId]) -> List<SiteId> {
  claim if succeeds {
    every id: SiteId {
      result.has(id) == any places returned found { scope.sites(found).has(id) }
    }
  }

  var covered = List<SiteId>()
  for batch in batches(site_ids) { covered.append(scope.sites(places(edit tx, batch))) }
  covered
}

// Each path starts at the company that moved, and goes up through its owners.
pub data Move { former_parent_id: CompanyId?, old_path: List<Unit>, new_path: List<Unit> }

// Puts a company, with all that's below it, under a new parent.
pub fn move_company(
  edit tx: Tx,
  manager: Staff<Text>,
  id: CompanyId,
  new_parent_id: CompanyId,
) -> Move {
  old_lineage = lineage(edit tx, id)
  new_owners = lineage(edit tx, new_parent_id)
  if new_owners.has(id) {
    fail error.conflict("The company would own itself.", code: "circular_ownership")
  }

  former_parent_id = old_lineage.get(1)
  if former_parent_id == new_parent_id {
    fail error.conflict("The acquirer is already the company's parent.", code: "already_owned")
  }

  lowest =
    descendants(edit tx, id).max_by(company => company.level) else panic("the company exists")
  check_levels(new_owners.size + lowest.level)

  set_parent(edit tx, manager, id, new_parent_id)
  Move { former_parent_id, old_path: as_units(old_lineage), new_path: as_units([id] + new_owners) }
}

fn set_parent(edit tx: Tx, manager: Staff<Text>, id: CompanyId, parent_id: CompanyId) {
  companies = access.editable_companies(manager)
  tx.must_change("update {companies} set parent_id = {parent_id} where id = {id}")
}

fn as_units(company_ids: [CompanyId]) -> List<Unit> { company_ids.map(id => Unit.company(id)) }
