// Steps that the scenes share. A scene runs the real server beside an empty database, on a
// simulated network and a clock that starts on 2027-03-01.
import json { Json }
import sql
import time { Date }
import server/db
import server/scenarios { Reply, TestClient, as_user, day, kill, start, wait }
import server/test_db

pub const admin_token: Str = "the admin's token for tests"

// The first migration adds the admin's account, and a scene adds its resellers in this order.
pub const admin_id = 1
pub const ann_id = 2
pub const bo_id = 3
pub const cy_id = 4

fn with_token(name: Str, token: Str) -> TestClient {
  as_user(name).with_header("authorization", "Bearer {token}")
}

pub fn admin() -> TestClient { with_token("admin", admin_token) }

pub fn add_account(name: Str, role: Str) -> TestClient {
  body = json.object().put("name", name).put("role", role).finish()
  sign_in(name, admin().post("/accounts", body).int_at("id"))
}

pub fn sign_in(name: Str, id: Int) -> TestClient {
  with_token(name, admin().post("/accounts/{id}/token", "").text_at("token"))
}

pub fn add_reseller(name: Str) -> TestClient { add_account(name, "reseller") }

fn named(name: Str) -> Text { json.object().put("name", name).finish() }

pub fn add_line(name: Str) -> Int { admin().post("/product-lines", named(name)).int_at("id") }

pub fn add_company(name: Str, parent_id: Int? = none) -> Int {
  body = json.object().put("name", name).put("parent_id", parent_id).finish()
  admin().post("/companies", body).int_at("id")
}

pub fn add_site(name: Str, company_id: Int) -> Int {
  admin().post("/companies/{company_id}/sites", named(name)).int_at("id")
}

// Adds product lines 1 and 2, and these companies. Each has one site, whose id is the same as its
// own.
//
//     1 Acme                4 Bolt            6 Cog
//       2 Acme East           5 Bolt Labs
//         3 Acme Boston
pub fn add_customers() {
  for name in ["Pumps", "Valves"] { _ = add_line(name) }
  families: [(Str, Int?)] = [
    ("Acme", none),
    ("Acme East", 1),
    ("Acme Boston", 2),
    ("Bolt", none),
    ("Bolt Labs", 4),
    ("Cog", none),
  ]
  for (name, parent_id) in families { _ = add_site("{name} plant", add_company(name, parent_id)) }
}

// A refusal's status and code, as in "409 too_deep".
pub fn refusal(reply: Reply) -> Text { "{reply.status()} {reply.text_at("code")}" }

pub fn site(id: Int) -> Text { json.object().put("site", id).finish() }
pub fn company(id: Int) -> Text { json.object().put("company", id).finish() }

// A claim's scope, as it's stored.
pub fn scope_on_pumps(target: Str, carve_outs: [Text] = []) -> Text {
  "\{\"target\": {target}, \"carve_outs\": [{carve_outs.join(",")}], \"product_lines\": [1]\}"
}

pub fn register(
  reseller: TestClient,
  target: Str,
  lines: [Int] = [1],
  carve_outs: [Text] = [],
  value_cents: Int = 500_000,
) -> Reply {
  reseller.post(
    "/claims",
    """
      \{"target": {target}, "product_lines": {json.encode(lines)},
        "carve_outs": [{carve_outs.join(",")}], "value_cents": {value_cents}\}
      """,
  )
}

data LineAtSites is Json { product_line_id: Int, site_ids: List<Int> }

// The sites where a claim's reply says that it protects a product line.
pub fn protected(reply: Reply, line: Int = 1) -> List<Int> { sites_in(reply, "protected", line) }

pub fn unprotected(reply: Reply, line: Int = 1) -> List<Int> {
  sites_in(reply, "unprotected", line)
}

fn sites_in(reply: Reply, field: Str, line: Int) -> List<Int> {
  json.decode<List<LineAtSites>>(reply.json_at(field))
    .filter(group => group.product_line_id == line)
    .flat_map(group => group.site_ids)
}

// The path of the claim that a registration made.
pub fn claim_path(registered: Reply) -> Text { "/claims/{registered.text_at("id")}" }

pub fn withdraw(reseller: TestClient, path: Str) -> Reply { reseller.post("{path}/withdraw", "") }

// One field of each item in a list.
pub fn in_list(page: Reply, field: Str = "id") -> List<Text> {
  List.filled_by(page.int_at("items.size"), at => page.text_at("items.{at}.{field}"))
}

pub fn acquire(company_id: Int, acquirer_id: Int) -> Reply {
  body = json.object().put("company_id", company_id).put("acquirer_id", acquirer_id).finish()
  admin().post("/acquisitions", body)
}

pub data Named is Json { claim_id: Text, reseller_id: Int, last_day: Date }

pub data ProposalItem is Json {
  product_line_id: Int,
  site_ids: List<Int>,
  keeper: Named,
  basis: Text,
  others: List<Named>,
}

pub fn proposal_items(reply: Reply) -> List<ProposalItem> {
  json.decode<List<ProposalItem>>(reply.json_at("proposal.items"))
}

// A line for each item of an acquisition's proposal.
pub fn proposed(reply: Reply) -> List<Text> {
  names = Map.of_pairs([(ann_id, "ann"), (bo_id, "bo"), (cy_id, "cy")])
  proposal_items(reply).map(item => {
    keeper = names[item.keeper.reseller_id]
    others = item.others.map(other => " over {names[other.reseller_id]}").join("")
    "line {item.product_line_id} at {item.site_ids}: {keeper}{others}, {item.basis}"
  })
}

// Accepts the proposal that a reply about an acquisition showed.
pub fn accept(shown: Reply) -> Reply {
  body = json.object().put("version", shown.text_at("proposal.version")).finish()
  admin().post("/acquisitions/{shown.int_at("id")}/accept", body)
}

pub fn decline(shown: Reply) -> Reply {
  admin().post("/acquisitions/{shown.int_at("id")}/decline", "")
}

// Asks for more days on the claim at this path.
pub fn ask(
  reseller: TestClient,
  path: Str,
  days: Int,
  reason: Str = "The tender is late",
) -> Reply {
  reseller.post("{path}/extensions", json.object().put("days", days).put("reason", reason).finish())
}

pub fn request_path(asked: Reply) -> Text { "/extensions/{asked.text_at("id")}" }

pub fn approve(asked: Reply) -> Reply { admin().post("{request_path(asked)}/approve", "") }
pub fn deny(asked: Reply) -> Reply { admin().post("{request_path(asked)}/deny", "") }

// The claims that a manager is shown waiting behind a pending request.
pub fn waiting_behind(asked: Reply) -> List<Named> {
  json.decode<List<Named>>(admin().get(request_path(asked)).json_at("waiting"))
}

// The reseller, the first day and the last day of each protection that a site has today, or on
// another day.
pub fn spans(site_id: Int, on: Int? = none) -> List<(Int, Text, Text)> {
  query = on.map(number => "?on={on_day(number)}") else ""
  page = admin().get("/sites/{site_id}/protections{query}")
  List.filled_by(page.int_at("items.size"), at => {
    (
      page.int_at("items.{at}.reseller_id"),
      page.text_at("items.{at}.first_day"),
      page.text_at("items.{at}.last_day"),
    )
  })
}

// A scene begins on day 1.
pub fn on_day(number: Int) -> Text {
  "{Date { year: 2027, month: 3, day: 1 }.plus_days(number - 1) else panic("a scene is short")}"
}

// Time passes quickest while the server is off.
pub fn skip_days(days: Int) {
  kill()
  wait(day * days)
  start([])
}

// Ann claims Acme East, which has sites 2 and 3, and asks for more days on day 85. Returns her
// claim's path and her request, on the day `until`.
pub fn leave_unanswered(ann: TestClient, until: Int, days: Int = 30) -> (Text, Reply) {
  path = claim_path(register(ann, company(2)))
  skip_days(84)
  asked = ask(ann, path, days)
  skip_days(until - 85)
  (path, asked)
}

// Sends the statements in one transaction. Returns "saved", or the rule that refused them.
pub fn attempt(statements: [sql.Statement]) -> Text {
  with db.Pool = db.new_pool(), db.Db = test_db.of_scene() {
    db.transaction(tx => for statement in statements { tx.execute(statement) }) catch e {
      if e.cause is :duplicate(name) | :constraint(name) { return name }
      return "{e}".trim_prefix("it broke the rule ")
    }
  }

  "saved"
}
