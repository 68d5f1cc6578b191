// The statements that read parts of other resellers' scopes (partial_scopes.stet). No other module
// may use the tables that they start from (package.stet).
import sql { Row }
import time { Date }
import server/http { Staff }
import ./access { ClaimId, CompanyId, LineId, SiteId }
import ./reservations { Newcomer }
import ./scopes { Unit }

// Tests whether `id` is in the array `sorted`, so a statement has to have both names.
// `width_bucket` searches by halves for the last item that isn't greater, where `= any` may try
// every item.
const id_is_in_sorted: Sql = "sorted[width_bucket(id, sorted)] = id"

// The same search skips the carved-out sites that are below or above all of the wanted ones.
const carved_sites_in_range: Sql = """
  claim_scope.carved_site_ids[
    width_bucket(wanted.sites[1], claim_scope.carved_site_ids) :
    width_bucket(wanted.sites[cardinality(wanted.sites)], claim_scope.carved_site_ids)]
  """

pub data ScopeSets is Row {
  claim_id: ClaimId,
  product_line_ids: List<LineId>,
  carved_site_ids: List<SiteId>,
  carved_company_ids: List<CompanyId>,
}

// Each claim's product lines, and those of its carve-outs that are among these units.
fn cut_down_to(units: [Unit]) -> sql.Rows<ScopeSets> {
  """
    select claim_id, product_line_ids,
      array(
        select id from unnest({carved_sites_in_range}) id, (select wanted.sites as sorted) searched
        where {id_is_in_sorted}) as carved_site_ids,
      array(
        select id from unnest(claim_scope.carved_company_ids) id, (select wanted.companies as sorted) searched
        where {id_is_in_sorted}) as carved_company_ids
    from {access.all_scopes()}, (
      select {scopes.site_ids(units).sorted()}::bigint[] as sites,
        {scopes.company_ids(units).sorted()}::bigint[] as companies) wanted
    """
}

// These rows name their claims, so they're for managers alone.
pub fn parts_for(_manager: Staff<Text>, units: [Unit]) -> sql.Rows<ScopeSets> { cut_down_to(units) }

// `Scope.reaches` in SQL, for a new site that has these owners, nearest first. No claim can name or
// carve out the site itself yet. The slice has the owners as far up as the claim's target, so a
// carve-out above that doesn't count.
pub fn reaches_new_site(owners: [CompanyId]) -> sql.Fragment<ScopeSets> {
  """
    company_id = any({owners})
      and not carved_company_ids && ({owners}::bigint[])[:array_position({owners}::bigint[], company_id)]
    """
}

// The newcomers at these units' sites, as far as they bear on those units and on these product
// lines. The order is fixed, so that the rows can be read in pages. It's built in four stages:
// - `acquired` has, for each acquisition, those of the sites that it bought.
// - `pending_by_claim` has, for each claim, the pending ones among those in which it's a newcomer.
// - `newcomer` swaps each active claim's id for the part of its scope that matters. Thousands of
//   claims may be the same that far, and then they share a row.
// - The result lists each one's sites. That comes last, so that it's done once for a shared row.
pub fn pending_newcomers(
  units: [Unit],
  lines: Set<LineId>,
  today: Date,
  rows_already_read: Int,
) -> sql.Rows<Newcomer> {
  """
    with acquired as materialized (
      select acquisition_id as id, array_agg(site_id) as site_ids from {access.acquired_sites()}
      where site_id = any({scopes.site_ids(units)}) group by acquisition_id),
    pending_by_claim as (
      select claim_id, array_agg(acquired.id order by acquired.id) as acquisition_ids
      from acquired join {access.pending_acquisitions()} pending on pending.id = acquired.id
      cross join unnest(newcomer_ids) claim_id
      group by claim_id),
    newcomer as (
      select distinct site_id, company_id, carved_site_ids, carved_company_ids, acquisition_ids,
        array(
          select id from unnest(part.product_line_ids) id, (select wanted.lines as sorted) searched
          where {id_is_in_sorted}) as product_line_ids
      from pending_by_claim
      join {access.active_targets(today)} active on active.id = pending_by_claim.claim_id
      join {cut_down_to(units)} part on part.claim_id = pending_by_claim.claim_id
      cross join (select {lines.keys().sorted()}::bigint[] as lines) wanted)
    select site_id, company_id, product_line_ids, carved_site_ids, carved_company_ids,
      array(
        select distinct unnest(acquired.site_ids) from acquired, (select newcomer.acquisition_ids as sorted) searched
        where {id_is_in_sorted}) as site_ids
    from newcomer where cardinality(product_line_ids) > 0
    order by site_id, company_id, carved_site_ids, carved_company_ids, acquisition_ids, product_line_ids
    offset {rows_already_read}
    """
}
