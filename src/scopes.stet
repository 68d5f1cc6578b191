// What a claim asks for, and which sites that covers.
import json { Json }
import sql { Row }
import ./access { CompanyId, LineId, SiteId }

// A node of a family tree. A company stands for all that's below it.
pub type Unit = site(SiteId) | company(CompanyId)
pub Unit is Json

pub fn site_ids(units: [Unit]) -> List<SiteId> {
  units.filter_map(unit => if unit is :site(id) { some(id) } else { none })
}

pub fn company_ids(units: [Unit]) -> List<CompanyId> {
  units.filter_map(unit => if unit is :company(id) { some(id) } else { none })
}

pub data Scope { target: Unit, carve_outs: Set<Unit>, product_lines: Set<LineId> }
pub Scope is Json { is_saved = true }

// A site and its path up the tree: the site, its company, and then that company's owners.
pub data Place { site_id: SiteId, path: List<Unit> }

// The sites of these places, and all their owners.
pub fn units_of(places: [Place]) -> List<Unit> {
  var units = Set<Unit>()
  for place in places { units.extend(place.path) }
  units.keys()
}

// One product line at one site. This is what a claim protects.
pub data Slot is Row { site_id: SiteId, product_line_id: LineId }

// One product line's slots. A claim can have millions, and they take far less memory this way.
pub data LineAtSites is Json, Row { product_line_id: LineId, site_ids: List<SiteId> }

pub fn by_line(listed: [Slot]) -> List<LineAtSites> {
  listed
    .sorted_by(slot => (slot.product_line_id, slot.site_id))
    .group_by(slot => slot.product_line_id)
    .map((product_line_id, group) => LineAtSites {
      product_line_id,
      site_ids: group.map(slot => slot.site_id),
    })
}

// Whether a walk up the path comes to the target before any carve-out. A carve-out that has since
// become the target's owner is never reached, so it doesn't empty the scope.
// `scope_queries.reaches_new_site` is the same rule in SQL, so change both together.
pub fn Scope.reaches(self, path: [Unit]) -> Bool {
  claim result == any at in 0..path.size {
    path[at] == @target and every below in 0..=at { not @carve_outs.has(path[below]) }
  }

  for unit in path {
    if @carve_outs.has(unit) { return false }
    if unit == @target { return true }
  }

  false
}

// The sites that the scope covers among these places.
pub fn Scope.sites(self, places: [Place]) -> List<SiteId> {
  claim every id: SiteId {
    result.has(id) == any place in places { place.site_id == id and @reaches(place.path) }
  }

  places.filter(place => @reaches(place.path)).map(place => place.site_id)
}

// Each of these product lines at each of these sites.
pub fn slots(at_sites: [SiteId], lines: Set<LineId>) -> List<Slot> {
  claim every slot: Slot {
    result.has(slot) == (at_sites.has(slot.site_id) and lines.has(slot.product_line_id))
  }

  at_sites.flat_map(site_id => lines.map(product_line_id => Slot { site_id, product_line_id }))
}
