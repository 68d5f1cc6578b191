// The part of a claim's scope that was loaded for some places. A family can have any number of
// claims, each with tens of thousands of carve-outs, so whatever weighs them reads only this.
import sql { Row }
import ./access { CompanyId, LineId, SiteId }
import ./scopes { Place, Scope, Unit }

// It lacks the carve-outs elsewhere, so it only answers for the places that it was loaded for. A
// newcomer's also lacks the product lines that weren't asked about. Its copies share one set of
// each.
pub type PartialScope { loaded: Frozen<Scope> }

// A whole scope has every part.
pub fn PartialScope.of(take scope: Scope) -> PartialScope {
  claim result.target() == scope.target and result.product_lines() == scope.product_lines
  claim every unit: Unit { result.carves_out(unit) == scope.carve_outs.has(unit) }

  PartialScope { loaded: Frozen.of(scope) }
}

pub fn PartialScope.target(self) -> Unit { @loaded.target }
pub fn PartialScope.product_lines(self) -> read Set<LineId> { @loaded.product_lines }
pub spec fn PartialScope.carves_out(self, unit: Unit) -> Bool { @loaded.carve_outs.has(unit) }

pub fn PartialScope.reaches(self, path: [Unit]) -> Bool {
  claim result == any at in 0..path.size {
    path[at] == @target() and every below in 0..=at { not @carves_out(path[below]) }
  }

  @loaded.reaches(path)
}

pub fn PartialScope.sites(self, places: [Place]) -> List<SiteId> {
  claim every id: SiteId {
    result.has(id) == any place in places { place.site_id == id and @reaches(place.path) }
  }

  @loaded.sites(places)
}

// A row that has a PartialScope has these columns for it.
pub data Columns is Row {
  site_id: SiteId?,
  company_id: CompanyId?,
  product_line_ids: List<LineId>,
  carved_site_ids: List<SiteId>,
  carved_company_ids: List<CompanyId>,
}

pub PartialScope is StandIn {
  fn from_stand_in(take row: Columns) -> PartialScope? {
    target = row.site_id.map(id => Unit.site(id)) else row.company_id.map(id => Unit.company(id))
    carve_outs = row.carved_site_ids.map(id => Unit.site(id))
      + row.carved_company_ids.map(id => Unit.company(id))
    PartialScope.of(Scope {
      target: try target,
      carve_outs: Set.of(carve_outs),
      product_lines: Set.of(row.product_line_ids),
    })
  }

  fn stand_in(self) -> Columns {
    Columns {
      site_id: scopes.site_ids([@target()]).first(),
      company_id: scopes.company_ids([@target()]).first(),
      product_line_ids: @product_lines().keys(),
      carved_site_ids: scopes.site_ids(@loaded.carve_outs.keys()),
      carved_company_ids: scopes.company_ids(@loaded.carve_outs.keys()),
    }
  }
}
