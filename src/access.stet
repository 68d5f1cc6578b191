// Who is calling, and which rows they may reach. A statement takes each table from one of these
// functions, and the library adds the owner's condition, so a handler can't forget it.

import json { Json }
import keys
import sql { Row }
import server/auth
import server/http { MaybeStaff, SignedIn, Staff }
import server/row_ids { Id }
import server/tables

// ## Callers
// A handler that takes a Staff is for channel managers alone.

// In order of rank, since the library knows a role by its number.
pub type Role = reseller | manager
pub Role is Json
pub Role is Row

// The first migration adds this account, which is a manager.
const admin_id: Str = "1"

data TokenOwner is Row { id: Int, role: Role }

// The admin's token is a setting. Every other is stored, as its hash.
pub fn sign_in(request: http.SignInRequest, admin_token: keys.Key) -> auth.SignIn<Text> {
  proof = auth.verify_key("ADMIN_TOKEN", request.bearer(), admin_token) catch e {
    return auth.key_unavailable(e)
  }

  if proof is not none {
    return auth.by_proof_lookup(proof, _ => :found(copy admin_id, Int(Role.manager)))
  }

  auth.by_hash(request.bearer(), hash => {
    owner = Accounts.whole().find_by_token<TokenOwner>("token_hash", hash) else return :unknown
    :found("{owner.id}", Int(owner.role))
  })
}

// ## Accounts

pub type Accounts {}
pub type AccountId = Id<Accounts>

Accounts is tables.OfMember {
  name = "account"
  member_column = "id"
}

pub Accounts is row_ids.Table {
  Key = Int
  fn column() -> row_ids.Column { Accounts.whole().ids_in("id") }
}

pub fn all_accounts(manager: Staff<Text>) -> sql.Writable<Accounts, sql.Everyone> {
  Accounts.whole().for_staff(manager)
}

// ## What can be claimed
// Every account reads these tables, and only managers change them.

pub type ProductLines {}
pub type LineId = Id<ProductLines>
pub data ProductLine is Json, Row { id: LineId, name: Text }

ProductLines is tables.Unowned {
  name = "product_line"
  Public = ProductLine
}

pub ProductLines is row_ids.Table {
  Key = Int
  fn column() -> row_ids.Column { ProductLines.whole().ids_in("id") }
}

pub fn product_lines() -> sql.Rows<ProductLine> { ProductLines.readable() }

pub fn editable_product_lines(manager: Staff<Text>) -> sql.Writable<ProductLines, sql.Everyone> {
  ProductLines.whole().for_staff(manager)
}

pub type Companies {}
pub type CompanyId = Id<Companies>
pub data Company is Json, Row { id: CompanyId, name: Text, parent_id: CompanyId? }

Companies is tables.Unowned {
  name = "company"
  Public = Company
}

pub Companies is row_ids.Table {
  Key = Int
  fn column() -> row_ids.Column { Companies.whole().ids_in("id") }
}

pub fn companies() -> sql.Rows<Company> { Companies.readable() }

pub fn editable_companies(manager: Staff<Text>) -> sql.Writable<Companies, sql.Everyone> {
  Companies.whole().for_staff(manager)
}

pub type Sites {}
pub type SiteId = Id<Sites>
pub data Site is Json, Row { id: SiteId, name: Text, company_id: CompanyId }

Sites is tables.Unowned {
  name = "site"
  Public = Site
  fixed = ["company_id"]
}

pub Sites is row_ids.Table {
  Key = Int
  fn column() -> row_ids.Column { Sites.whole().ids_in("id") }
}

pub fn sites() -> sql.Rows<Site> { Sites.readable() }

pub fn editable_sites(manager: Staff<Text>) -> sql.Writable<Sites, sql.Everyone> {
  Sites.whole().for_staff(manager)
}
