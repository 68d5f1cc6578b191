// Who is calling, and which rows they may reach. A statement takes each table from one of these
// functions, and the library adds the owner's condition, so a handler can't forget it.

import error
import json { Json }
import keys
import sql { Row }
import time { Date }
import uuid { Uuid }
import server/auth
import server/http { MaybeStaff, SignedIn, Staff }
import server/row_ids { Id }
import server/tables
import server/verbs
import ./claims

// ## Callers
// A handler that takes a Staff is for channel managers alone.

// In order of rank, since the library knows a role by its number.
pub type Role = reseller | manager
pub Role is Json
pub Role is Row

// The first migration adds this account, which is a manager.
const admin_id: Str = "1"

data TokenOwner is Row { id: Int, role: Role }

// The admin's token is a setting. Every other is stored, as its hash.
pub fn sign_in(request: http.SignInRequest, admin_token: keys.Key) -> auth.SignIn<Text> {
  proof = auth.verify_key("ADMIN_TOKEN", request.bearer(), admin_token) catch e {
    return auth.key_unavailable(e)
  }

  if proof is not none {
    return auth.by_proof_lookup(proof, _ => :found(copy admin_id, Int(Role.manager)))
  }

  auth.by_hash(request.bearer(), hash => {
    owner = Accounts.whole().find_by_token<TokenOwner>("token_hash", hash) else return :unknown
    :found("{owner.id}", Int(owner.role))
  })
}

// A caller who isn't a manager. Managers settle claims, so they can't have any of their own.
pub check Reseller { owner: auth.Owner }

pub Reseller is verbs.Caller<Text> {
  checks = ["reseller"]
  fn admit(take by: SignedIn<Text>, _given: (), edit _tx: verbs.NoDatabase) -> Reseller {
    if by.role != Int(Role.reseller) { fail error.forbidden("Only a reseller may do that.") }
    Reseller { owner: by.owner() }
  }
}

// ## Accounts

pub type Accounts {}
pub type AccountId = Id<Accounts>

Accounts is tables.OfMember {
  name = "account"
  member_column = "id"
}

pub Accounts is row_ids.Table {
  Key = Int
  fn column() -> row_ids.Column { Accounts.whole().ids_in("id") }
}

pub fn all_accounts(manager: Staff<Text>) -> sql.Writable<Accounts, sql.Everyone> {
  Accounts.whole().for_staff(manager)
}

pub fn account_id(manager: Staff<Text>) -> AccountId {
  AccountId(manager.id.to_int() else panic("sign_in only returns accounts' ids"))
}

// ## What can be claimed
// Every account reads these tables, and only managers change them.

pub type ProductLines {}
pub type LineId = Id<ProductLines>
pub data ProductLine is Json, Row { id: LineId, name: Text }

ProductLines is tables.Unowned {
  name = "product_line"
  Public = ProductLine
}

pub ProductLines is row_ids.Table {
  Key = Int
  fn column() -> row_ids.Column { ProductLines.whole().ids_in("id") }
}

pub fn product_lines() -> sql.Rows<ProductLine> { ProductLines.readable() }

pub fn editable_product_lines(manager: Staff<Text>) -> sql.Writable<ProductLines, sql.Everyone> {
  ProductLines.whole().for_staff(manager)
}

pub type Companies {}
pub type CompanyId = Id<Companies>
pub data Company is Json, Row { id: CompanyId, name: Text, parent_id: CompanyId? }

Companies is tables.Unowned {
  name = "company"
  Public = Company
}

pub Companies is row_ids.Table {
  Key = Int
  fn column() -> row_ids.Column { Companies.whole().ids_in("id") }
}

pub fn companies() -> sql.Rows<Company> { Companies.readable() }

pub fn editable_companies(manager: Staff<Text>) -> sql.Writable<Companies, sql.Everyone> {
  Companies.whole().for_staff(manager)
}

pub type Sites {}
pub type SiteId = Id<Sites>
pub data Site is Json, Row { id: SiteId, name: Text, company_id: CompanyId }

Sites is tables.Unowned {
  name = "site"
  Public = Site
  fixed = ["company_id"]
}

pub Sites is row_ids.Table {
  Key = Int
  fn column() -> row_ids.Column { Sites.whole().ids_in("id") }
}

pub fn sites() -> sql.Rows<Site> { Sites.readable() }

pub fn editable_sites(manager: Staff<Text>) -> sql.Writable<Sites, sql.Everyone> {
  Sites.whole().for_staff(manager)
}

// ## Claims and what they protect
// Each row belongs to one reseller.

pub type Claims {}
pub type ClaimId = Id<Claims>

Claims is tables.OfMember {
  name = "claim"
  member_column = "reseller_id"
  fixed = ["seniority", "scope", "registered_at"]
}

// The ids are random, since gaps in a sequence would count a rival's claims.
pub Claims is row_ids.Table {
  Key = Uuid
  fn column() -> row_ids.Column { Claims.whole().ids_in("id") }
}

pub fn own_claims(reseller: Reseller) -> sql.Writable<Claims> { Claims.writable(reseller.owner) }

pub fn editable_claims(manager: Staff<Text>) -> sql.Writable<Claims, sql.Everyone> {
  Claims.whole().for_staff(manager)
}

pub fn all_claims(manager: Staff<Text>) -> sql.Rows<Claims> {
  Claims.whole().for_staff(manager).read_only()
}

// Managers see everyone's claims, and a reseller only its own.
pub fn visible_claims(user: MaybeStaff<Text>) -> sql.Rows<Claims> {
  if user.staff is some(manager) { return all_claims(manager) }
  Claims.readable(user.caller.owner())
}

pub data ClaimTarget is Row { id: ClaimId, site_id: SiteId?, company_id: CompanyId? }

// What every active claim names, and not whose it is, when it ends or what it's worth.
pub fn active_targets(today: Date) -> sql.Rows<ClaimTarget> {
  Claims.whole().any_owner_read<ClaimTarget>(claims.has_status(:active, today))
}

// Each claim's product lines and carve-outs, as sorted arrays.
pub type ClaimScopes {}
ClaimScopes is tables.Shared { name = "claim_scope" }

pub fn all_scopes() -> sql.Rows<ClaimScopes> { ClaimScopes.rows().read_only() }

pub type Protections {}

// It's Shared, since one reseller's new row can conflict with another's.
Protections is tables.Shared {
  name = "protection"
  fixed = ["claim_id", "reseller_id", "site_id", "product_line_id", "first_day"]
}

fn protections_of(owner: auth.Owner) -> sql.Writable<Protections, sql.Everyone> {
  Protections.rows().restrict_to("reseller_id = {owner.id}::bigint")
}

pub fn own_protections(reseller: Reseller) -> sql.Writable<Protections, sql.Everyone> {
  protections_of(reseller.owner)
}

pub fn all_protections(_manager: Staff<Text>) -> sql.Writable<Protections, sql.Everyone> {
  Protections.rows()
}

pub fn visible_protections(user: MaybeStaff<Text>) -> sql.Rows<Protections> {
  if user.staff is not none { return Protections.rows().read_only() }
  protections_of(user.caller.owner()).read_only()
}

pub data TakenSlot is Row { site_id: SiteId, product_line_id: LineId }

// These two columns are all that a reseller's request can read of its rivals' protections.
pub fn taken_slots(today: Date) -> sql.Rows<TakenSlot> {
  "select site_id, product_line_id from {Protections.rows()} where last_day >= {today}"
}

// ## Requests to extend a claim
// Each belongs to its claim's reseller.

pub type Extensions {}
pub type ExtensionId = Id<Extensions>

// It's Shared, since a row also names the manager who answered it.
Extensions is tables.Shared {
  name = "extension"
  fixed = ["claim_id", "reseller_id", "days", "reason", "new_last_day", "requested_at"]
}

// The ids are random, since gaps in a sequence would count a rival's requests.
pub Extensions is row_ids.Table {
  Key = Uuid
  fn column() -> row_ids.Column { Extensions.whole().ids_in("id") }
}

fn extensions_of(owner: auth.Owner) -> sql.Writable<Extensions, sql.Everyone> {
  Extensions.rows().restrict_to("reseller_id = {owner.id}::bigint")
}

pub fn own_extensions(reseller: Reseller) -> sql.Writable<Extensions, sql.Everyone> {
  extensions_of(reseller.owner)
}

pub fn all_extensions(_manager: Staff<Text>) -> sql.Writable<Extensions, sql.Everyone> {
  Extensions.rows()
}

pub fn visible_extensions(user: MaybeStaff<Text>) -> sql.Rows<Extensions> {
  if user.staff is not none { return Extensions.rows().read_only() }
  extensions_of(user.caller.owner()).read_only()
}

// ## Acquisitions
// Their proposals name rival resellers, so only managers reach whole rows.

pub type Acquisitions {}
pub type AcquisitionId = Id<Acquisitions>

Acquisitions is tables.Shared { name = "acquisition" }

pub Acquisitions is row_ids.Table {
  Key = Int
  fn column() -> row_ids.Column { Acquisitions.whole().ids_in("id") }
}

pub fn acquisitions(_manager: Staff<Text>) -> sql.Writable<Acquisitions, sql.Everyone> {
  Acquisitions.rows()
}

pub data PendingAcquisition is Row { id: AcquisitionId, newcomer_ids: List<ClaimId> }

pub fn pending_acquisitions() -> sql.Rows<PendingAcquisition> {
  "select id, newcomer_ids from {Acquisitions.rows()} where status = 'pending'"
}

// The sites that each acquisition bought.
pub type AcquiredSites {}
AcquiredSites is tables.Shared { name = "acquired_site" }

pub fn acquired_sites() -> sql.Rows<AcquiredSites> { AcquiredSites.rows().read_only() }

pub data PendingSite is Row { site_id: SiteId }

// Those of these sites that a pending acquisition is about.
pub fn pending_sites(site_ids: [SiteId]) -> sql.Rows<PendingSite> {
  """
    select distinct site_id from {AcquiredSites.rows()}
    join {Acquisitions.rows()} on acquisition.id = acquisition_id
    where site_id = any({site_ids}) and status = 'pending'
    """
}
