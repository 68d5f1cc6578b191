// Managers add accounts, and hand out their tokens. A reseller is one account.
import json { Json }
import sql { Row }
import server/auth
import server/db { Page, Tx }
import server/http { Created, Staff }
import server/row
import server/verbs { Verbs }
import ./access { AccountId, Role }
import ./inputs { Name, NoFields, Paging }

pub fn add_routes(edit router: http.Router<Text>) {
  router.read("GET /accounts", list_accounts)
  router.change("POST /accounts", add_account)

  // A token is never stored, so a retry can't be sent the same one. It gets a new one.
  router.change("POST /accounts/:id/token", replace_token, key: :ignored)
}

data NewAccount is Json { name: Name, role: Role }
data Account is Json, Row { id: AccountId, name: Text, role: Role }

fn list_accounts(manager: Staff<Text>, paging: Paging) -> Page<Account> {
  db.page<Account>(access.all_accounts(manager), "id", paging.page())
}

fn add_account(manager: Staff<Text>, edit tx: Tx, new: NewAccount) -> Created<Account> {
  Created(row.required(tx.execute_one<Account>("""
    insert into {access.all_accounts(manager)} (name, role) values ({new.name}, {new.role})
    returning *
    """)))
}

// The account's last token stops working.
fn replace_token(
  manager: Staff<Text>,
  edit tx: Tx,
  id: AccountId,
  _body: NoFields,
) -> http.Response {
  token = auth.new_token()
  tx.must_change(
    "update {access.all_accounts(manager)} set token_hash = {token.hash} where id = {id}"
  )
  http.json_with_token(201, "token", token)
}
