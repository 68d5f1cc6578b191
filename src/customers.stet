// The customers' companies and sites. Managers add them, and every account can read them.
import error
import json { Json }
import time
import server/db { Page, Tx }
import server/http { Created, SignedIn, Staff }
import server/row
import server/verbs { Verbs }
import ./access { Company, CompanyId, Site, SiteId }
import ./contests
import ./inputs { Name, Paging }
import ./tree
import ./turns

pub fn add_routes(edit router: http.Router<Text>) {
  router.read("GET /companies", list_companies)
  router.query("GET /companies/:id", show_company)
  router.change("POST /companies", add_company)
  router.read("GET /sites", list_sites)
  router.query("GET /sites/:id", show_site)
  router.change("POST /companies/:id/sites", add_site)
}

data CompanyFilter is http.Query { parent_id: CompanyId? = none, name: Name? = none }

fn list_companies(_: SignedIn<Text>, filter: CompanyFilter, paging: Paging) -> Page<Company> {
  var rows = access.companies()
  if filter.parent_id is some(parent_id) { rows = rows.where("parent_id = {parent_id}") }
  if filter.name is some(part) {
    rows = rows.where("name ilike '%' || {db.escape_like(part)} || '%'")
  }

  db.page<Company>(rows, "id", paging.page())
}

fn show_company(_: SignedIn<Text>, edit tx: Tx, id: CompanyId) -> Company {
  error.found(tx.find<Company>(access.companies(), id))
}

data NewCompany is Json { name: Name, parent_id: CompanyId? = none }

fn add_company(manager: Staff<Text>, edit tx: Tx, new: NewCompany) -> Created<Company> {
  _ = turns.wait(edit tx)
  if new.parent_id is some(parent_id) {
    tree.check_levels(tree.lineage(edit tx, parent_id).size + 1)
  }

  Created(row.required(tx.execute_one<Company>("""
    insert into {access.editable_companies(manager)} (name, parent_id)
    values ({new.name}, {new.parent_id}) returning *
    """)))
}

data SiteFilter is http.Query { company_id: CompanyId? = none }

fn list_sites(_: SignedIn<Text>, filter: SiteFilter, paging: Paging) -> Page<Site> {
  var rows = access.sites()
  if filter.company_id is some(company_id) { rows = rows.where("company_id = {company_id}") }
  db.page<Site>(rows, "id", paging.page())
}

fn show_site(_: SignedIn<Text>, edit tx: Tx, id: SiteId) -> Site {
  error.found(tx.find<Site>(access.sites(), id))
}

data NewSite is Json { name: Name }

// The oldest active claims that cover the new site protect it at once.
fn add_site(manager: Staff<Text>, edit tx: Tx, id: CompanyId, new: NewSite) -> Created<Site> {
  today = time.date(turns.wait(edit tx))
  company = error.found(tx.find<Company>(access.companies(), id))
  site = row.required(tx.execute_one<Site>("""
    insert into {access.editable_sites(manager)} (company_id, name)
    values ({company.id}, {new.name}) returning *
    """))

  contests.protect_new_site(edit tx, manager, site, today)
  Created(site)
}
