import keys { FakeKeys }
import sql
import tasks
import server/access_test { Customer }
import server/db { Schema }
import server/scenarios { Reply, TestClient, anonymous, day, host, move_clock, wait }
import server/test_db
import server/two_worlds
import ./access { LineId, SiteId }
import ./helpers {
  accept, acquire, add_account, add_company, add_customers, add_line, add_reseller, add_site, admin,
  admin_id, admin_token, ann_id, approve, bo_id, withdraw, scope_on_pumps, ask, claim_path, company,
  decline, deny, in_list, on_day, proposed, protected, refusal, register, request_path, sign_in,
  site, skip_days, spans, unprotected, waiting_behind,
}
import ./random_play
import ./scopes { Slot }

with scenarios

// The test database accepts any client, so its password is empty.
with Keys, KeyChecks =
  FakeKeys.with_keys([("DATABASE_URL", "".bytes), ("ADMIN_TOKEN", admin_token.bytes)])

fn with_server(scene: fn()) { test_db.run(main, database.Migrations.steps, scene) }

// The database has only run the first few migrations, and has these rows, when the server starts.
fn with_server_on(migrated: Size, rows: [Sql], scene: fn()) {
  test_db.run(main, database.Migrations.steps[..migrated], inserts: rows, scene)
}

// ## Accounts

test "only managers see accounts and hand out tokens, and a new token ends the last one" {
  with_server(() => {
    (ann, meg) = (add_reseller("ann"), add_account("meg", "manager"))
    expect meg.get("/accounts").text_at("items.1.name") == "ann"
    expect ann.get("/accounts").status() == 403 and anonymous().get("/accounts").status() == 401
    expect ann.post("/accounts", `{"name":"eve","role":"manager"}`).status() == 403
    expect ann.post("/accounts/{ann_id}/token", "").status() == 403
    expect meg.post("/accounts/{ann_id}/token", "").status() == 201
    expect ann.get("/accounts").status() == 401
  })
}

test "the health check needs no token" {
  with_server(() => { expect anonymous().get("/healthz").status() == 200 })
}

// ## Customers and product lines

test "resellers browse the customers, and only managers add to them" {
  with_server(() => {
    add_customers()
    ann = add_reseller("ann")
    expect ann.get("/product-lines").text_at("items.1.name") == "Valves"
    expect ann.get("/companies?name=bolt").int_at("items.size") == 2
    expect ann.get("/companies?parent_id=1").json_at("items")
      == `[{"id":2,"name":"Acme East","parent_id":1}]`
    expect ann.get("/companies/3").int_at("parent_id") == 2
    expect ann.get("/sites?company_id=5").text_at("items.0.name") == "Bolt Labs plant"
    expect ann.get("/sites/6").int_at("company_id") == 6
    for path in ["/product-lines", "/companies", "/companies/1/sites"] {
      expect ann.post(path, `{"name":"New"}`).status() == 403
      expect admin().post(path, `{"name":" "}`).status() == 400
    }

    expect refusal(admin().post("/product-lines", `{"name":"Pumps"}`)) == "409 name_taken"
    expect refusal(admin().post("/companies", `{"name":"New","parent_id":7}`))
      == "400 unknown_company"
    expect admin().post("/companies/7/sites", `{"name":"New"}`).status() == 404
  })
}

test "a search by name ignores case, and has no wildcards" {
  with_server(() => {
    for name in ["100% Steel", "100 Steel", "A_B", "AxB"] { _ = add_company(name) }
    expect in_list(admin().get("/companies?name=%25"), "name") == ["100% Steel"]
    expect in_list(admin().get("/companies?name=a_b"), "name") == ["A_B"]
    expect in_list(admin().get("/companies?name=STEEL"), "name") == ["100% Steel", "100 Steel"]
  })
}

test "a family has at most 100 levels" {
  with_server(() => {
    var lowest = add_company("Top")
    for _ in 1..100 { lowest = add_company("Subsidiary", lowest) }
    expect refusal(admin().post("/companies", `{"name":"New","parent_id":100}`)) == "409 too_deep"

    pair = add_company("Two levels")
    _ = add_company("Subsidiary", pair)
    expect refusal(acquire(pair, acquirer_id: 99)) == "409 too_deep"
    expect acquire(pair, acquirer_id: 98).status() == 201

    // The walks down and up both reach the last level.
    _ = (add_line("Pumps"), add_site("Mine", lowest))
    expect protected(register(add_reseller("ann"), company(1))) == [1]
  })
}

// ## Registering claims

// Plays a scene with the customers of `add_customers`, and the resellers Ann, Bo and Cy.
fn with_resellers(scene: fn(TestClient, TestClient, TestClient)) {
  with_server(() => {
    add_customers()
    scene(add_reseller("ann"), add_reseller("bo"), add_reseller("cy"))
  })
}

// Like `with_resellers`, but Acme, Bolt and Cog are independent companies 1 to 3. Each has one
// site, whose id is the same as its own.
fn with_independent_companies(scene: fn(TestClient, TestClient, TestClient)) {
  with_server(() => {
    _ = add_line("Pumps")
    for (name, town) in [("Acme", "Akron"), ("Bolt", "Boise"), ("Cog", "Cary")] {
      _ = add_site(town, add_company(name))
    }

    scene(add_reseller("ann"), add_reseller("bo"), add_reseller("cy"))
  })
}

test "a claim on a company covers its subsidiaries, apart from its carve-outs" {
  with_resellers((ann, bo, _) => {
    whole = register(ann, company(1))
    expect whole.status() == 201 and whole.text_at("outcome") == "granted"
    expect protected(whole) == [1, 2, 3] and protected(whole, line: 2) == []

    carved = register(bo, company(1), lines: [2], carve_outs: [company(2)])
    expect carved.text_at("outcome") == "granted" and protected(carved, line: 2) == [1]
    expect protected(register(bo, company(4), carve_outs: [site(4)])) == [5]
  })
}

test "a claim is trimmed to what's free, and refused if nothing is" {
  with_resellers((ann, bo, cy) => {
    expect protected(register(ann, site(2))) == [2]
    trimmed = register(bo, company(1), lines: [1, 2])
    expect trimmed.text_at("outcome") == "trimmed"
    expect protected(trimmed) == [1, 3] and protected(trimmed, line: 2) == [1, 2, 3]
    expect trimmed.json_at("unprotected") == `[{"product_line_id":1,"site_ids":[2]}]`

    expect refusal(register(cy, company(2))) == "409 already_protected"
    expect refusal(register(ann, site(2))) == "409 already_protected"
    expect refusal(register(cy, company(6), carve_outs: [site(6)])) == "409 no_sites"
  })
}

test "a claim has to come from a reseller, and name things that exist" {
  with_resellers((ann, _, _) => {
    expect register(admin(), site(1)).status() == 403
    expect register(ann, site(1), lines: []).status() == 400
    expect register(ann, site(1), value_cents: -1).status() == 400
    expect refusal(register(ann, site(1), lines: [1, 3])) == "400 unknown_product_line"
    for target in [site(7), company(7)] {
      expect refusal(register(ann, target)) == "400 unknown_target"
    }

    for unit in [company(1), company(2), site(4), site(7)] {
      expect refusal(register(ann, company(2), carve_outs: [unit])) == "400 bad_carve_out"
    }
  })
}

test "a deal's value has at most 15 digits, and comes back exactly" {
  with_resellers((ann, _, _) => {
    expect register(ann, site(1), value_cents: 1_000_000_000_000_000).status() == 400
    largest = register(ann, site(1), value_cents: 999_999_999_999_999)
    expect largest.status() == 201 and largest.json_at("value_cents") == "999999999999999"
  })
}

test "protection lasts through its 90th day" {
  with_resellers((ann, bo, _) => {
    expect register(ann, site(1)).text_at("last_day") == "2027-05-29"
    skip_days(89)
    expect register(bo, site(1)).status() == 409
    skip_days(1)
    expect register(bo, site(1)).status() == 201
  })
}

test "when resellers claim at once, each site goes to exactly one of them" {
  with_resellers((ann, bo, cy) => {
    resellers = [ann, bo, cy]
    replies = tasks.map_index(3, i => register(resellers[i], company(3 - i)))
    var sites = List<Int>()
    for reply in replies {
      if reply.status() == 201 { sites += protected(reply) }
    }

    expect sites.sorted() == [1, 2, 3]
    expect replies.all(reply => reply.status() == 201 or refusal(reply) == "409 already_protected")
  })
}

test "a retry with an idempotency key isn't refused by its own first try" {
  with_resellers((ann, _, _) => {
    retrying = ann.with_header("idempotency-key", "k")
    _ = simulate(only: [:lost_reply], () => register(retrying, company(1)))
    expect protected(register(retrying, company(1))) == [1, 2, 3]
    expect test_db.rows("select id from claim").size == 1
  })
}

// ## Reading and withdrawing claims

test "managers see every claim, and a reseller only its own" {
  with_resellers((ann, bo, _) => {
    registered = register(ann, company(1), carve_outs: [site(2)])
    path = claim_path(registered)
    for reader in [ann, admin()] {
      expect reader.get(path).body == registered.body
      expect reader.get("/claims").int_at("items.0.value_cents") == 500_000
      expect reader.get("/sites/3/protections").int_at("items.0.reseller_id") == ann_id
    }

    expect bo.get(path).status() == 404 and withdraw(bo, path).status() == 404
    expect bo.get("/claims").int_at("items.size") == 0
    expect bo.get("/sites/3/protections").int_at("items.size") == 0
  })
}

test "a withdrawn claim frees its sites on the next day, and its past days stay on record" {
  with_resellers((ann, bo, _) => {
    (path, kept) = (claim_path(register(ann, site(1))), claim_path(register(ann, site(2))))
    expect withdraw(ann, path).text_at("status") == "withdrawn"
    expect refusal(withdraw(ann, path)) == "409 not_active"
    expect register(bo, site(1)).status() == 409

    skip_days(1)
    expect protected(register(bo, company(1))) == [1, 3]
    expect protected(ann.get(path)) == [] and protected(ann.get(kept)) == [2]
    expect admin().get("/sites/1/protections").int_at("items.0.reseller_id") == bo_id
    expect admin().get("/sites/1/protections?on=2027-03-01").int_at("items.0.reseller_id") == ann_id

    skip_days(89)
    expect ann.get(kept).text_at("status") == "expired"
    expect refusal(withdraw(ann, kept)) == "409 not_active"
  })
}

test "a claim can be withdrawn on its last day" {
  with_resellers((ann, _, _) => {
    path = claim_path(register(ann, site(1)))
    skip_days(89)
    expect withdraw(ann, path).text_at("last_day") == "2027-05-29"
  })
}

test "claims are filtered by status and by last day" {
  with_resellers((ann, bo, _) => {
    expired = register(ann, site(1)).text_at("id")
    skip_days(1)
    ending = register(ann, site(2)).text_at("id")
    skip_days(89)  // It's 2027-05-30.
    (withdrawn, rivals) =
      (register(ann, site(3)).text_at("id"), register(bo, site(4)).text_at("id"))
    _ = withdraw(ann, "/claims/{withdrawn}")

    expect in_list(admin().get("/claims?status=active")) == [rivals, ending]
    expect in_list(ann.get("/claims?status=active")) == [ending]
    expect in_list(ann.get("/claims?status=expired")) == [expired]
    expect in_list(ann.get("/claims?status=withdrawn")) == [withdrawn]
    expect in_list(admin().get("/claims?ends_by=2027-05-29")) == [expired]
    expect in_list(admin().get("/claims?ends_by=2027-05-30&status=active")) == [ending]
    expect in_list(bo.get("/claims?ends_by=9999-12-31")) == [rivals]
    expect in_list(bo.get("/claims?ends_by=0001-01-01")) == []

    path = "/claims?ends_by=2027-05-30&limit=2"
    first = admin().get(path)
    expect in_list(first) == [withdrawn, ending]
    expect in_list(admin().get("{path}&after={first.text_at("next")}")) == [expired]

    skip_days(1)
    expect in_list(ann.get("/claims?status=expired")) == [ending, expired]
    for status in ["pending", ""] { expect ann.get("/claims?status={status}").status() == 400 }
    for date in ["2027-02-30", "0000-01-01", "soon", ""] {
      expect ann.get("/claims?ends_by={date}").status() == 400
    }
  })
}

// Starts another copy of the server on the same database.
fn start_copy(name: Str, clock_error: Duration) {
  url = test_db.url.replace("127.0.0.1", "server")
  host(name).move_clock(clock_error)
  host(name).start_service("HOST=0.0.0.0 HOSTS={name} PORT=8090 DATABASE_URL={url}")
  wait(5s)
}

test "protection stays within its claim's days, even if one copy's clock is behind" {
  with_resellers((ann, _, _) => {
    path = claim_path(register(ann, company(6)))
    start_copy("behind", clock_error: -24h)
    expect admin().with_host("behind").post("/companies/6/sites", `{"name":"Annex"}`).status()
      == 201
    expect ann.get("/sites/7/protections").text_at("items.0.first_day") == "2027-03-01"
    expect withdraw(ann.with_host("behind"), path).text_at("last_day") == "2027-03-01"
  })
}

test "every copy shows the same holders, claims and proposals, whatever its clock says" {
  clock_error = each(-24h, 24h)
  with_resellers((ann, bo, _) => {
    ended = claim_path(register(bo, site(6)))
    skip_days(1)
    ending = claim_path(register(ann, company(1)))
    _ = acquire(6, acquirer_id: 1)
    skip_days(89)  // Bo's claim ended yesterday, and this is the last day of Ann's.

    start_copy("other", clock_error)
    for path in ["/claims", ended, ending, "/sites/6/protections", "/acquisitions/1"] {
      expect admin().with_host("other").get(path).body == admin().get(path).body
    }
  })
}

// ## New sites

test "a new site goes to the oldest active claim that covers it, until that claim ends" {
  with_resellers((ann, bo, cy) => {
    withdrawn = claim_path(register(cy, company(3)))
    older = claim_path(register(ann, company(2)))
    younger = claim_path(register(bo, company(1), lines: [1, 2]))
    _ = withdraw(cy, withdrawn)

    expect add_site("Annex", 3) == 7
    expect protected(cy.get(withdrawn)) == [3] and protected(ann.get(older)) == [2, 7]
    expect protected(bo.get(younger)) == [1] and protected(bo.get(younger), line: 2) == [1, 2, 3, 7]

    skip_days(89)
    expect add_site("Depot", 3) == 8
    expect protected(ann.get(older)) == [2, 7, 8]
    skip_days(1)
    expect add_site("Yard", 3) == 9
    expect protected(register(cy, company(3))) == [3, 7, 8, 9]
  })
}

test "a carve-out keeps a claim from a new site, unless it has become the target's owner" {
  with_resellers((ann, bo, _) => {
    _ = register(ann, company(1), carve_outs: [company(3)])
    _ = register(bo, company(1), lines: [1, 2])
    expect spans(add_site("Annex", 3)).map(span => span.0) == [bo_id, bo_id]
    expect spans(add_site("Depot", 2)).map(span => span.0) == [ann_id, bo_id]

    _ = (acquire(3, acquirer_id: 6), acquire(1, acquirer_id: 3))
    expect spans(add_site("Yard", 2)).map(span => span.0) == [ann_id, bo_id]
    expect spans(add_site("Mill", 3)).is_empty()
  })
}

// ## Recording acquisitions

test "an acquisition moves a company and finds the overlaps, but changes no protection" {
  with_resellers((ann, bo, _) => {
    (older, younger) = (register(ann, company(1)), register(bo, company(5), lines: [1, 2]))
    recorded = acquire(4, acquirer_id: 2)
    expect proposed(recorded)
      == ["line 1 at [4]: ann, uncontested", "line 1 at [5]: bo over ann, already_protected"]
    expect admin().get("/acquisitions/1").body == recorded.body
    expect admin().get("/acquisitions").int_at("items.0.company_id") == 4
    expect ann.get("/companies/4").int_at("parent_id") == 2
    expect protected(ann.get(claim_path(older))) == [1, 2, 3]
    expect bo.get(claim_path(younger)).body == younger.body
    expect ann.get("/acquisitions/1").status() == 403
  })
}

test "a free site is proposed for the oldest active claim that covers it" {
  with_resellers((ann, bo, cy) => {
    withdrawn = claim_path(register(cy, company(3)))
    _ = (register(bo, company(2)), register(ann, company(1)), withdraw(cy, withdrawn))
    expect proposed(acquire(4, acquirer_id: 3)) == ["line 1 at [4, 5]: bo over ann, seniority"]
  })
}

test "a claim on a seller keeps the subsidiary that's sold" {
  with_resellers((ann, bo, _) => {
    _ = register(ann, company(1))
    seller = claim_path(register(bo, company(4)))
    recorded = acquire(5, acquirer_id: 1)
    expect recorded.int_at("former_parent_id") == 4
    expect proposed(recorded) == ["line 1 at [5]: bo over ann, already_protected"]
    expect protected(bo.get(seller)) == [4, 5]
  })
}

test "a purchase by a carved-out subsidiary, or a move inside a claim, brings no overlap" {
  with_resellers((ann, _, _) => {
    _ = register(ann, company(4), carve_outs: [company(5)])
    expect proposed(acquire(6, acquirer_id: 5)) == []
    _ = register(ann, company(1))
    expect proposed(acquire(3, acquirer_id: 1)) == []
  })
}

// Sites are loaded a thousand at a time, so these carve-outs are at the ends of their batches.
test "carve-outs count wherever they fall among thousands of sites, in any order" {
  with_server(() => {
    _ = add_line("Pumps")
    acme = add_company("Acme")
    (bolt, cog) = (add_company("Bolt", acme), add_company("Cog"))
    expect attempt([
      "insert into site (name, company_id) select 'Site', {bolt} from generate_series(1, 2001)",
    ]) == "saved"
    _ = (add_site("Akron", acme), add_site("Cary", cog))
    (ann, bo, cy) = (add_reseller("ann"), add_reseller("bo"), add_reseller("cy"))

    carved: List<Int> = [2001, 1, 1001, 1000]
    path = claim_path(register(bo, company(bolt)))
    expect register(ann, company(acme), carve_outs: carved.map(site)).text_at("outcome")
      == "trimmed"
    _ = withdraw(bo, path)
    skip_days(1)
    expect acquire(bolt, acquirer_id: cog).text_at("status") == "nothing_to_settle"

    rest = List.filled_by(2001, at => at + 1).filter(id => not carved.has(id))
    expect proposed(acquire(bolt, acquirer_id: acme)) == ["line 1 at {rest}: ann, uncontested"]
    trimmed = register(cy, company(bolt))
    expect trimmed.status() == 201 and trimmed.text_at("outcome") == "trimmed"
    expect protected(trimmed) == carved.sorted()
  })
}

test "no company comes to own itself, even if two acquisitions are recorded at once" {
  with_resellers((_, _, _) => {
    expect refusal(acquire(1, acquirer_id: 1)) == "409 circular_ownership"
    expect refusal(acquire(1, acquirer_id: 3)) == "409 circular_ownership"
    expect refusal(acquire(2, acquirer_id: 1)) == "409 already_owned"
    expect refusal(acquire(7, acquirer_id: 1)) == "400 unknown_company"
    expect refusal(acquire(1, acquirer_id: 7)) == "400 unknown_company"

    deals = [(1, 5), (4, 3)]
    statuses = tasks.map_index(2, i => acquire(deals[i].0, acquirer_id: deals[i].1).status())
    expect statuses.sorted() == [201, 409]
  })
}

// ## Settling acquisitions

test "accepting a proposal protects the free sites, and leaves the held ones alone" {
  with_resellers((ann, bo, cy) => {
    (older, younger) = (register(ann, company(1)), register(bo, company(5)))
    recorded = acquire(4, acquirer_id: 1)
    expect admin().get("/acquisitions?status=pending").int_at("items.size") == 1

    skip_days(10)
    expect accept(recorded).text_at("status") == "accepted"
    expect protected(ann.get(claim_path(older))) == [1, 2, 3, 4]
    expect bo.get(claim_path(younger)).body == younger.body
    expect refusal(register(cy, site(4))) == "409 already_protected"

    gained = ann.get("/sites/4/protections")
    expect gained.text_at("items.0.first_day") == "2027-03-11"
    expect gained.text_at("items.0.last_day") == older.text_at("last_day")

    expect proposed(admin().get("/acquisitions/1")) == proposed(recorded)
    expect admin().get("/acquisitions?status=pending").int_at("items.size") == 0
    expect refusal(accept(recorded)) == "409 already_settled"
  })
}

test "a proposal that has changed has to be read again" {
  with_resellers((ann, bo, _) => {
    older = claim_path(register(ann, company(1)))
    recorded = acquire(4, acquirer_id: 1)
    younger = claim_path(register(bo, site(5), lines: [1, 2]))
    expect refusal(accept(recorded)) == "409 proposal_changed"
    expect protected(ann.get(older)) == [1, 2, 3]

    expect accept(admin().get("/acquisitions/1")).status() == 200
    expect protected(ann.get(older)) == [1, 2, 3, 4, 5]
    expect protected(bo.get(younger)) == [] and protected(bo.get(younger), line: 2) == [5]
  })
}

test "a proposal that has lost its only claim stays pending, and accepting it protects nothing" {
  with_independent_companies((ann, _, _) => {
    path = claim_path(register(ann, company(1)))
    recorded = acquire(2, acquirer_id: 1)
    _ = withdraw(ann, path)
    emptied = admin().get("/acquisitions/1")
    expect emptied.text_at("status") == "pending" and proposed(emptied) == []
    expect refusal(accept(recorded)) == "409 proposal_changed"

    accepted = accept(emptied)
    expect accepted.status() == 200 and accepted.text_at("status") == "accepted"
    expect spans(2) == []
  })
}

test "a claim whose proposal was declined can win the same site by seniority in another" {
  with_independent_companies((ann, bo, cy) => {
    (older, _) = (register(ann, company(1)), register(bo, company(3)))
    (first, _) = (acquire(2, acquirer_id: 1), acquire(1, acquirer_id: 3))
    expect decline(first).status() == 200
    expect refusal(register(cy, site(2))) == "409 already_protected"

    second = admin().get("/acquisitions/2")
    expect proposed(second)
      == ["line 1 at [1]: ann over bo, already_protected", "line 1 at [2]: ann over bo, seniority"]
    expect accept(second).status() == 200 and protected(ann.get(claim_path(older))) == [1, 2]
  })
}

test "a bought company's new sites are protected at once, whatever becomes of the proposal" {
  with_independent_companies((ann, _, cy) => {
    path = claim_path(register(ann, company(1)))
    recorded = acquire(2, acquirer_id: 1)
    butte = add_site("Butte", 2)
    expect protected(ann.get(path)) == [1, butte]
    expect admin().get("/acquisitions/1").body == recorded.body

    expect decline(recorded).status() == 200
    bend = add_site("Bend", 2)
    expect protected(ann.get(path)) == [1, butte, bend]
    granted = register(cy, site(2))
    expect granted.status() == 201 and granted.text_at("outcome") == "granted"
  })
}

test "a declined proposal's sites aren't handed out by an earlier acquisition" {
  with_resellers((ann, _, _) => {
    path = claim_path(register(ann, company(1)))
    (first, second) = (acquire(4, acquirer_id: 1), acquire(6, acquirer_id: 4))
    expect admin().post("/acquisitions/2/decline", "").text_at("status") == "declined"
    expect refusal(accept(second)) == "409 already_settled"
    expect accept(first).status() == 200
    expect protected(ann.get(path)) == [1, 2, 3, 4, 5]
  })
}

test "declining is for managers, counts once, and can be retried under a key" {
  with_resellers((ann, _, _) => {
    _ = (register(ann, company(1)), acquire(4, acquirer_id: 1), acquire(6, acquirer_id: 1))
    expect ann.post("/acquisitions/1/decline", "").status() == 403
    expect anonymous().post("/acquisitions/1/decline", "").status() == 401
    expect admin().post("/acquisitions/3/decline", "").status() == 404

    keyed = admin().with_header("idempotency-key", "the first try")
    first = keyed.post("/acquisitions/1/decline", "")
    expect proposed(first) == ["line 1 at [4, 5]: ann, uncontested"]
    expect keyed.post("/acquisitions/1/decline", "").body == first.body
    expect refusal(keyed.post("/acquisitions/2/decline", "")) == "409 key_reused"
    expect refusal(decline(first)) == "409 already_settled"

    statuses = tasks.map_index(3, _ => admin().post("/acquisitions/2/decline", "").status())
    expect statuses.sorted() == [200, 409, 409]
  })
}

test "an acquisition that touches no claim doesn't wait for a manager" {
  with_resellers((_, _, _) => {
    expect acquire(4, acquirer_id: 1).text_at("status") == "nothing_to_settle"
  })
}

test "when a settlement and a new claim race for a site, the keeper gets it" {
  with_resellers((ann, bo, _) => {
    _ = register(ann, company(1))
    recorded = acquire(6, acquirer_id: 1)
    replies = tasks.map_index(2, i => if i == 0 { accept(recorded) } else { register(bo, site(6)) })
    expect replies[0].status() == 200 and refusal(replies[1]) == "409 already_protected"
    expect admin().get("/sites/6/protections").int_at("items.0.reseller_id") == ann_id
  })
}

// ## Reservations
// In most of these Ann claims Acme for line 1, and then Acme buys Bolt, which has sites 4 and 5.

test "a reserved slot is refused like a protected one, even to the keeper's reseller" {
  with_resellers((ann, _, cy) => {
    path = claim_path(register(ann, company(1)))
    recorded = acquire(4, acquirer_id: 1)
    refused = register(cy, site(1))
    expect refusal(refused) == "409 already_protected"
    for reseller in [cy, ann] {
      reply = register(reseller, site(4))
      expect reply.status() == 409 and reply.body == refused.body
    }

    expect unprotected(ann.get(path)) == [4, 5]
    expect accept(recorded).status() == 200
    expect protected(ann.get(path)) == [1, 2, 3, 4, 5]
  })
}

test "a claim is trimmed of reserved slots, and the proposal then lists it as an overlap" {
  with_resellers((ann, _, cy) => {
    _ = (register(ann, company(1)), acquire(4, acquirer_id: 1))
    trimmed = register(cy, company(4), lines: [1, 2])
    expect trimmed.status() == 201 and trimmed.text_at("outcome") == "trimmed"
    expect trimmed.json_at("protected") == `[{"product_line_id":2,"site_ids":[4,5]}]`
    expect trimmed.json_at("unprotected") == `[{"product_line_id":1,"site_ids":[4,5]}]`

    listed = admin().get("/sites/4/protections")
    expect listed.int_at("items.size") == 1 and listed.int_at("items.0.product_line_id") == 2
    expect listed.text_at("items.0.claim_id") == trimmed.text_at("id")
    expect proposed(admin().get("/acquisitions/1")) == ["line 1 at [4, 5]: ann over cy, seniority"]
  })
}

test "declining a proposal releases its slots" {
  with_resellers((ann, _, cy) => {
    _ = register(ann, company(1))
    expect decline(acquire(4, acquirer_id: 1)).status() == 200
    expect register(cy, site(4)).text_at("outcome") == "granted"
  })
}

test "a withdrawal releases reserved slots at once, and protected ones when the day ends" {
  with_resellers((ann, _, cy) => {
    path = claim_path(register(ann, company(1)))
    _ = (acquire(4, acquirer_id: 1), withdraw(ann, path))
    expect register(cy, site(4)).text_at("outcome") == "granted"
    expect refusal(register(cy, site(1))) == "409 already_protected"
  })
}

test "a reservation lasts through the last day of the claim that it's for" {
  with_resellers((ann, _, cy) => {
    _ = (register(ann, company(1)), acquire(4, acquirer_id: 1))
    skip_days(89)
    expect refusal(register(cy, site(4))) == "409 already_protected"
    skip_days(1)
    expect register(cy, site(4)).text_at("outcome") == "granted"
  })
}

test "a held slot in a proposal is reserved once its protection ends" {
  with_resellers((ann, bo, cy) => {
    (older, holder) = (register(ann, company(1)), register(bo, site(4)))
    _ = (acquire(4, acquirer_id: 1), withdraw(bo, claim_path(holder)))
    skip_days(1)
    expect refusal(register(cy, site(4))) == "409 already_protected"

    expect accept(admin().get("/acquisitions/1")).status() == 200
    gained = ann.get("/sites/4/protections")
    expect gained.text_at("items.0.first_day") == "2027-03-02"
    expect gained.text_at("items.0.last_day") == older.text_at("last_day")
  })
}

test "a site that's sold on, or moved under a carve-out, is released" {
  new_owner = each(6, 3)
  with_resellers((ann, _, cy) => {
    _ = (register(ann, company(1), carve_outs: [company(3)]), acquire(4, acquirer_id: 1))
    _ = acquire(5, acquirer_id: new_owner)
    expect refusal(register(cy, site(4))) == "409 already_protected"
    expect register(cy, site(5)).text_at("outcome") == "granted"
  })
}

test "a pending proposal doesn't reserve the sites of a later one that was declined" {
  with_resellers((ann, _, cy) => {
    _ = (register(ann, company(1)), acquire(4, acquirer_id: 1), decline(acquire(6, acquirer_id: 4)))
    expect protected(register(cy, company(4))) == [6]
  })
}

// ## Asking for more days

test "only a claim's reseller asks, with good input, in its last 30 days and once at a time" {
  with_resellers((ann, bo, _) => {
    registered = register(ann, company(1))
    path = claim_path(registered)
    skip_days(59)
    expect refusal(ask(ann, path, 30)) == "409 too_early"

    skip_days(1)
    for days in [-1, 0, 91] { expect ask(ann, path, days).status() == 400 }
    for reason in ["", " \n", "a\u{0}", "é".repeat(501)] {
      expect ask(ann, path, 30, reason).status() == 400
    }

    for body in [`{"days":30}`, `{"reason":"Late"}`, `{"days":1.5,"reason":"Late"}`] {
      expect ann.post("{path}/extensions", body).status() == 400
    }

    asked = ask(ann, path, 30, "é".repeat(500))
    expect asked.status() == 201 and asked.text_at("status") == "pending"
    expect asked.text_at("claim_id") == registered.text_at("id")
      and asked.int_at("reseller_id") == ann_id
    expect asked.int_at("days") == 30 and asked.text_at("new_last_day") == on_day(120)
    expect asked.text_at("reason") == "é".repeat(500)
    expect asked.text_at("requested_at").starts_with(on_day(61))
    expect asked.json_at("answered_by") == "null" and asked.json_at("answered_at") == "null"
    expect ann.get(path).body == registered.body

    expect refusal(ask(ann, path, 30)) == "409 already_pending"
    expect ask(bo, path, 30).status() == 404 and ask(admin(), path, 30).status() == 403
  })
}

test "a request protects nothing, and lapses seven days after its claim expires" {
  with_resellers((ann, bo, _) => {
    path = claim_path(register(ann, company(1)))
    skip_days(89)
    asked = ask(ann, path, 30)
    expect in_list(admin().get("/extensions?status=pending")) == [asked.text_at("id")]

    skip_days(1)
    expect register(bo, site(2)).text_at("outcome") == "granted"
    skip_days(6)
    expect ann.get(request_path(asked)).text_at("status") == "pending"

    skip_days(1)
    expect ann.get(request_path(asked)).text_at("status") == "lapsed"
    expect in_list(admin().get("/extensions?status=pending")) == []
    expect in_list(admin().get("/extensions?status=lapsed")) == [asked.text_at("id")]
    for reply in [approve(asked), deny(asked)] { expect refusal(reply) == "409 not_pending" }
    expect refusal(ask(ann, path, 30)) == "409 not_active"
    expect refusal(register(ann, site(1))) == "409 cooling_off"
    expect register(bo, site(1)).text_at("outcome") == "granted"
  })
}

test "managers see every request, newest first, and a reseller only its own" {
  with_resellers((ann, bo, cy) => {
    (anns, bos) = (register(ann, site(1)), register(bo, site(2)))
    skip_days(60)
    (first, second) = (ask(ann, claim_path(anns), 1), ask(bo, claim_path(bos), 90))
    (older, newer) = (first.text_at("id"), second.text_at("id"))

    page = admin().get("/extensions?limit=1")
    expect in_list(page) == [newer]
    expect in_list(admin().get("/extensions?after={page.text_at("next")}")) == [older]
    expect in_list(ann.get("/extensions")) == [older] and in_list(cy.get("/extensions")) == []
    expect ann.get(request_path(first)).body == first.body
    expect bo.get(request_path(first)).status() == 404

    of_anns = "/extensions?claim_id={anns.text_at("id")}"
    expect in_list(admin().get(of_anns)) == [older] and in_list(bo.get(of_anns)) == []
    expect in_list(admin().get("{of_anns}&status=denied")) == []
    for filter in ["status=active", "status=", "claim_id=1", "claim_id="] {
      expect ann.get("/extensions?{filter}").status() == 400
    }
  })
}

test "only a manager is shown who's waiting, and only while the request is pending" {
  with_resellers((ann, bo, _) => {
    registered = register(ann, company(2))
    skip_days(49)
    trimmed = register(bo, company(1))
    expect protected(trimmed) == [1]
    skip_days(11)
    asked = ask(ann, claim_path(registered), 30)
    path = request_path(asked)
    expect admin().get(path).json_at("waiting")
      == "[\{\"claim_id\":\"{trimmed.text_at("id")}\",\"reseller_id\":{bo_id},\"last_day\":\"{on_day(139)}\"\}]"
    for reply in [asked, ann.get(path), admin().get("/extensions")] {
      expect not reply.contains("waiting")
    }

    expect bo.get(path).status() == 404 and in_list(bo.get("/extensions")) == []

    ending = "/claims?status=active&ends_by={on_day(90)}"
    expect in_list(admin().get(ending)) == [registered.text_at("id")]
    _ = approve(asked)
    expect in_list(admin().get(ending)) == [] and not admin().get(path).contains("waiting")

    skip_days(39)  // She's still senior to Bo.
    expect spans(add_site("Annex", 2)) == [(ann_id, on_day(100), on_day(120))]
  })
}

test "a claim only waits if it's a rival's, active, and covers a slot that's protected" {
  with_resellers((ann, bo, cy) => {
    buyer = register(cy, company(4))
    _ = register(bo, site(1))  // So at site 1 Ann only protects line 2.
    path = claim_path(register(ann, company(1), lines: [1, 2]))
    skip_days(60)
    asked = ask(ann, path, 30)
    expect waiting_behind(asked) == []

    // Each of these has a product line of its own, so that it isn't refused.
    _ = register(ann, site(2), lines: [1, add_line("Hoses")])
    _ = withdraw(bo, claim_path(register(bo, site(2), lines: [1, add_line("Seals")])))
    _ = register(bo, company(1), lines: [1, add_line("Tanks")], carve_outs: [company(2)])
    expect waiting_behind(asked) == []

    late = register(bo, company(1), lines: [2, add_line("Taps")])
    _ = acquire(3, acquirer_id: 4)
    expect waiting_behind(asked).map(each => each.claim_id)
      == [buyer.text_at("id"), late.text_at("id")]
  })
}

// ## Answering requests

test "an approval moves the last day of a claim and its protection, and is final" {
  with_resellers((ann, bo, _) => {
    path = claim_path(register(ann, company(1)))
    _ = register(ann, site(6))
    skip_days(60)
    asked = ask(ann, path, 30)
    for verb in ["approve", "deny"] {
      expect ann.post("{request_path(asked)}/{verb}", "").status() == 403
    }

    approved = approve(asked)
    expect approved.status() == 200 and approved.text_at("status") == "approved"
    expect approved.int_at("answered_by") == admin_id
    expect approved.text_at("answered_at").starts_with(on_day(61))
    for reply in [approve(asked), deny(asked)] { expect refusal(reply) == "409 not_pending" }
    expect ann.get(path).text_at("last_day") == on_day(120)
    expect spans(1) == [(ann_id, on_day(1), on_day(120))]
      and spans(6) == [(ann_id, on_day(1), on_day(90))]

    skip_days(59)
    expect refusal(register(bo, site(1))) == "409 already_protected"
    skip_days(1)
    expect register(bo, site(1)).text_at("outcome") == "granted"
    expect ann.get(request_path(asked)).body == approved.body
  })
}

test "a claim is extended again and again, up to 270 days" {
  with_resellers((ann, _, _) => {
    registered = register(ann, company(1))
    path = claim_path(registered)
    skip_days(60)
    _ = approve(ask(ann, path, 90))
    skip_days(90)
    _ = approve(ask(ann, path, 60))
    expect ann.get(path).text_at("last_day") == on_day(240)
    expect refusal(ask(ann, path, 31)) == "409 too_early"

    skip_days(60)
    expect refusal(ask(ann, path, 31)) == "409 too_long"
    last = ask(ann, path, 30)
    expect refusal(ask(ann, path, 31)) == "409 already_pending"
    expect in_list(ann.get("/extensions?claim_id={registered.text_at("id")}"), "new_last_day")
      == [on_day(270), on_day(240), on_day(180)]
    expect approve(last).status() == 200 and spans(1) == [(ann_id, on_day(1), on_day(270))]
  })
}

test "a denial leaves the claim as it was, and a withdrawal lapses the next request at once" {
  with_resellers((ann, _, _) => {
    registered = register(ann, company(1))
    path = claim_path(registered)
    skip_days(69)
    denied = deny(ask(ann, path, 30))
    expect denied.status() == 200 and refusal(approve(denied)) == "409 not_pending"
    expect ann.get(path).body == registered.body and spans(1) == [(ann_id, on_day(1), on_day(90))]

    again = ask(ann, path, 30)
    _ = withdraw(ann, path)
    expect in_list(ann.get("/extensions"), "status") == ["lapsed", "denied"]
    expect refusal(approve(again)) == "409 not_pending"
    expect refusal(ask(ann, path, 30)) == "409 not_active"
  })
}

test "proposals, reservations, new sites and withdrawal go by the new last day" {
  with_resellers((ann, _, cy) => {
    path = claim_path(register(ann, company(1)))
    skip_days(69)
    recorded = acquire(4, acquirer_id: 1)
    _ = approve(ask(ann, path, 30))
    expect refusal(accept(recorded)) == "409 proposal_changed"

    skip_days(30)
    expect refusal(register(cy, site(4))) == "409 already_protected"
    expect accept(admin().get("/acquisitions/1")).status() == 200
    for id in [4, add_site("Annex", 1)] { expect spans(id) == [(ann_id, on_day(100), on_day(120))] }
    expect withdraw(ann, path).status() == 200
    expect spans(1) == [(ann_id, on_day(1), on_day(100))]
  })
}

test "an approval covers a site that was gained after the request, and adds none" {
  with_resellers((ann, bo, _) => {
    (rivals, path) = (claim_path(register(bo, site(2))), claim_path(register(ann, company(1))))
    skip_days(60)
    asked = ask(ann, path, 30)
    skip_days(1)
    annex = add_site("Annex", 1)
    skip_days(1)
    _ = (acquire(1, acquirer_id: 4), withdraw(bo, rivals))
    skip_days(1)
    expect approve(asked).status() == 200
    expect spans(1) == [(ann_id, on_day(1), on_day(120))]
    expect spans(annex) == [(ann_id, on_day(62), on_day(120))]
    expect protected(ann.get(path)) == [1, 3, annex] and spans(2) == []
  })
}

test "a site that was sold is extended too, and then cools off" {
  with_resellers((ann, _, _) => {
    path = claim_path(register(ann, company(2)))
    skip_days(1)
    settled = accept(acquire(6, acquirer_id: 2))
    skip_days(1)
    _ = acquire(6, acquirer_id: 1)
    skip_days(58)
    _ = approve(ask(ann, path, 10))
    expect spans(6) == [(ann_id, on_day(2), on_day(100))]
    expect admin().get("/acquisitions/1").body == settled.body

    skip_days(53)
    expect refusal(register(ann, site(6))) == "409 cooling_off"
    skip_days(1)
    expect register(ann, site(6)).text_at("outcome") == "granted"
  })
}

test "of several requests or answers at once, just one counts" {
  with_resellers((ann, _, _) => {
    path = claim_path(register(ann, company(1)))
    skip_days(80)
    replies = tasks.map_index(3, _ => ask(ann, path, 5)).sorted_by(reply => reply.status())
    (asked, refused) = (replies[0], replies[1..])
    expect asked.status() == 201 and refused.all(reply => refusal(reply) == "409 already_pending")

    answers = tasks.map_index(3, i => if i == 1 { deny(asked) } else { approve(asked) })
    expect answers.map(reply => reply.status()).sorted() == [200, 409, 409]
    last_day = if answers[1].status() == 200 { 90 } else { 95 }
    expect spans(1) == [(ann_id, on_day(1), on_day(last_day))]
  })
}

test "when an approval and a withdrawal race, the claim ends today" {
  approver = each(0, 1)
  with_resellers((ann, _, _) => {
    path = claim_path(register(ann, company(1)))
    skip_days(60)
    asked = ask(ann, path, 30)
    replies =
      tasks.map_index(2, i => if i == approver { approve(asked) } else { withdraw(ann, path) })

    status = ann.get(request_path(asked)).text_at("status")
    expect (replies[approver].status(), status) is (200, "approved") | (409, "lapsed")
    expect replies[1 - approver].status() == 200 and spans(1) == [(ann_id, on_day(1), on_day(61))]
  })
}

// ## Late answers

// Ann claims Acme East, which has sites 2 and 3, and asks for more days on day 85. Returns her
// claim's path and her request, on the day `until`.
fn leave_unanswered(ann: TestClient, until: Int, days: Int = 30) -> (Text, Reply) {
  path = claim_path(register(ann, company(2)))
  skip_days(84)
  asked = ask(ann, path, days)
  skip_days(until - 85)
  (path, asked)
}

test "a late approval makes an expired claim active until the day that it asked for" {
  with_resellers((ann, bo, _) => {
    (path, asked) = leave_unanswered(ann, until: 91)
    expect ann.get(path).text_at("status") == "expired" and protected(ann.get(path)) == []
    expect in_list(admin().get("/extensions?status=pending")) == [asked.text_at("id")]
    approved = approve(asked)
    expect approved.status() == 200 and approved.text_at("status") == "approved"
    expect refusal(approve(asked)) == "409 not_pending"
    shown = ann.get(path)
    expect shown.text_at("status") == "active" and shown.text_at("last_day") == on_day(120)
    expect protected(shown) == [2, 3]
    expect refusal(register(ann, site(2))) == "409 already_protected"

    skip_days(29)
    expect refusal(register(bo, site(2))) == "409 already_protected"
    skip_days(1)
    expect register(bo, site(2)).text_at("outcome") == "granted"
  })
}

test "a claim that's approved on the seventh day is extended again, and its gap stays a gap" {
  with_resellers((ann, _, _) => {
    (path, asked) = leave_unanswered(ann, until: 97)
    expect approve(asked).status() == 200
    skip_days(3)
    shown = ann.get(path)
    expect shown.text_at("status") == "active" and shown.text_at("last_day") == on_day(120)
    expect protected(shown) == [2, 3]

    expect approve(ask(ann, path, 10)).status() == 200
    expect ann.get(path).text_at("last_day") == on_day(130)
    expect spans(2, on: 90) == [(ann_id, on_day(1), on_day(90))]
    expect spans(2, on: 91) == [] and spans(2, on: 96) == []
    expect spans(2) == [(ann_id, on_day(97), on_day(130))]

    skip_days(44)
    expect refusal(register(ann, site(2))) == "409 cooling_off"
    skip_days(1)
    expect register(ann, site(2)).text_at("outcome") == "granted"
  })
}

test "a claim that was approved late is withdrawn as usual" {
  later = each(0, 2)
  with_resellers((ann, bo, _) => {
    (path, asked) = leave_unanswered(ann, until: 93)
    _ = approve(asked)
    skip_days(later)
    expect withdraw(ann, path).status() == 200
    expect spans(2, on: 90) == [(ann_id, on_day(1), on_day(90))]
    expect spans(2) == [(ann_id, on_day(93), on_day(93 + later))]
    expect refusal(register(ann, site(2))) == "409 already_protected"

    skip_days(1)
    expect refusal(register(ann, site(2))) == "409 cooling_off"
    expect register(bo, site(2)).text_at("outcome") == "granted"
  })
}

test "a claim is expired like any other while its request waits, and once that's denied" {
  with_resellers((ann, _, _) => {
    (path, asked) = leave_unanswered(ann, until: 92)
    expect refusal(ask(ann, path, 30)) == "409 not_active"
    expect refusal(withdraw(ann, path)) == "409 not_active"
    expect refusal(register(ann, site(2))) == "409 cooling_off"

    skip_days(1)
    denied = deny(asked)
    expect denied.status() == 200 and denied.text_at("status") == "denied"
    shown = ann.get(path)
    expect shown.text_at("status") == "expired" and shown.text_at("last_day") == on_day(90)

    skip_days(11)
    expect refusal(register(ann, site(2))) == "409 cooling_off"
    skip_days(1)
    expect register(ann, site(2)).text_at("outcome") == "granted"
  })
}

test "a request lapses once its new last day has passed" {
  with_resellers((ann, _, _) => {
    (_, asked) = leave_unanswered(ann, until: 93, days: 3)
    expect ann.get(request_path(asked)).text_at("status") == "pending"
    skip_days(1)
    expect ann.get(request_path(asked)).text_at("status") == "lapsed"
    expect refusal(approve(asked)) == "409 not_pending"
  })
}

test "a request can be approved on its new last day" {
  with_resellers((ann, _, _) => {
    (_, asked) = leave_unanswered(ann, until: 93, days: 3)
    expect approve(asked).status() == 200 and spans(2) == [(ann_id, on_day(93), on_day(93))]
  })
}

test "a withdrawn claim's request gets no extra week" {
  with_resellers((ann, _, _) => {
    (path, asked) = leave_unanswered(ann, until: 88)
    _ = withdraw(ann, path)
    expect ann.get(request_path(asked)).text_at("status") == "lapsed"
    skip_days(1)
    expect refusal(approve(asked)) == "409 not_pending"
  })
}

test "an expired claim's request shows who's waiting, and its approval keeps its seniority" {
  with_resellers((ann, bo, _) => {
    path = claim_path(register(ann, company(2)))
    skip_days(49)
    trimmed = register(bo, company(1))
    expect protected(trimmed) == [1]
    skip_days(35)
    asked = ask(ann, path, 30)
    skip_days(6)
    expect waiting_behind(asked).map(each => each.claim_id) == [trimmed.text_at("id")]
    expect approve(asked).status() == 200

    skip_days(9)
    expect spans(add_site("Annex", 2)) == [(ann_id, on_day(100), on_day(120))]
  })
}

test "a late approval leaves out what a rival has taken, and later ones don't bring it back" {
  with_resellers((ann, bo, cy) => {
    (path, asked) = leave_unanswered(ann, until: 92)
    rivals = register(bo, site(3))
    expect waiting_behind(asked).map(each => each.claim_id) == [rivals.text_at("id")]
    skip_days(1)
    expect approve(asked).status() == 200
    expect protected(ann.get(path)) == [2] and unprotected(ann.get(path)) == [3]
    expect spans(3) == [(bo_id, on_day(92), on_day(181))]

    again = ask(ann, path, 10)
    expect waiting_behind(again) == []
    _ = withdraw(bo, claim_path(rivals))
    skip_days(30)
    expect approve(again).status() == 200
    expect spans(2) == [(ann_id, on_day(123), on_day(130))]
    expect protected(register(cy, company(2))) == [3]
  })
}

test "a late approval gives back a slot that a rival held until yesterday, but not until tonight" {
  with_resellers((ann, bo, _) => {
    (_, asked) = leave_unanswered(ann, until: 92)
    _ = withdraw(bo, claim_path(register(bo, site(2))))
    skip_days(1)
    _ = withdraw(bo, claim_path(register(bo, site(3))))
    expect approve(asked).status() == 200
    expect spans(2, on: 92) == [(bo_id, on_day(92), on_day(92))]
    expect spans(2) == [(ann_id, on_day(93), on_day(120))]
      and spans(3) == [(bo_id, on_day(93), on_day(93))]
  })
}

test "a late approval gives back a reserved slot, but not one that a settlement handed out" {
  with_resellers((ann, bo, cy) => {
    (path, asked) = leave_unanswered(ann, until: 92)
    _ = (register(bo, company(4)), register(cy, company(6)))
    _ = accept(acquire(3, acquirer_id: 6))
    recorded = acquire(2, acquirer_id: 4)
    expect proposed(recorded) == ["line 1 at [2]: bo, uncontested"]

    expect approve(asked).status() == 200 and protected(ann.get(path)) == [2]
    expect refusal(accept(recorded)) == "409 proposal_changed"
    expect proposed(admin().get("/acquisitions/2"))
      == ["line 1 at [2]: ann over bo, already_protected"]
  })
}

test "a late approval gives back a site that was sold, and adds none that came meanwhile" {
  with_resellers((ann, _, _) => {
    (path, asked) = leave_unanswered(ann, until: 92)
    _ = (acquire(3, acquirer_id: 4), acquire(6, acquirer_id: 2), add_site("Annex", 2))
    expect approve(asked).status() == 200
    expect protected(ann.get(path)) == [2, 3] and unprotected(ann.get(path)) == [6, 7]
  })
}

test "when a late approval and a rival's claim race, the first gets all of the slots" {
  approver = each(0, 1)
  with_resellers((ann, bo, _) => {
    (path, asked) = leave_unanswered(ann, until: 92)
    replies =
      tasks.map_index(2, i => if i == approver { approve(asked) } else { register(bo, company(2)) })
    expect replies[approver].status() == 200 and ann.get(path).text_at("status") == "active"
    rivals = replies[1 - approver]
    expect rivals.status() == 201 or refusal(rivals) == "409 already_protected"
    (holder, last_day) = if rivals.status() == 201 { (bo_id, 181) } else { (ann_id, 120) }
    for id in [2, 3] { expect spans(id) == [(holder, on_day(92), on_day(last_day))] }
  })
}

// ## Cooling off

test "an expired claim's slots cool off for 14 days" {
  with_resellers((ann, _, _) => {
    _ = register(ann, company(1))
    skip_days(90)
    trimmed = register(ann, site(1), lines: [1, 2])
    expect trimmed.text_at("outcome") == "trimmed"
    expect unprotected(trimmed) == [1] and protected(trimmed, line: 2) == [1]
    expect refusal(register(ann, site(1))) == "409 cooling_off"
    expect refusal(register(ann, site(1), lines: [1, 2])) == "409 already_protected"

    skip_days(13)
    expect refusal(register(ann, site(1))) == "409 cooling_off"
    skip_days(1)
    expect register(ann, site(1)).text_at("outcome") == "granted"
  })
}

test "a withdrawn claim's slots cool off, unless it was registered on the same day" {
  with_resellers((ann, bo, _) => {
    path = claim_path(register(ann, company(1)))
    skip_days(1)
    annex = add_site("Annex", 1)  // She only protects it for a day, but her claim is older.
    _ = withdraw(ann, path)
    expect refusal(register(ann, site(1))) == "409 already_protected"

    skip_days(1)
    expect withdraw(bo, claim_path(register(bo, site(1)))).status() == 200
    for id in [1, annex] { expect refusal(register(ann, site(id))) == "409 cooling_off" }
    skip_days(1)
    expect register(bo, site(1)).text_at("outcome") == "granted"
  })
}

test "cooling off leaves out what a claim only covered, and proposals and new sites ignore it" {
  with_resellers((ann, bo, _) => {
    _ = (register(bo, site(5)), register(ann, company(4)))
    skip_days(90)
    again = register(ann, company(4))
    expect protected(again) == [5]
    expect add_site("Annex", 4) == 7

    _ = register(ann, company(1))
    expect accept(acquire(4, acquirer_id: 1)).status() == 200
    expect protected(ann.get(claim_path(again))) == [4, 5, 7]
  })
}

// ## Bodies that a route has no use for

test "an answer to a request takes no fields" {
  with_resellers((ann, _, _) => {
    path = claim_path(register(ann, site(1)))
    skip_days(84)
    asked = ask(ann, path, 30)
    (approval, denial) = ("{request_path(asked)}/approve", "{request_path(asked)}/deny")
    expect refusal(admin().post(approval, `{"days": 5}`)) == "400 unknown_name"
    expect refusal(admin().post(denial, `{"reason": "no progress"}`)) == "400 unknown_name"
    expect admin().post(approval, "[]").status() == 400
    expect admin().post(approval, "5 days", :text).status() == 400
    for verb in [approval, denial] { expect ann.post(verb, `{"days": 5}`).status() == 403 }
    expect ann.get(request_path(asked)).text_at("status") == "pending"
    expect ann.get(path).text_at("last_day") == on_day(90)

    expect approve(asked).status() == 200 and ann.get(path).text_at("last_day") == on_day(120)
  })
}

test "withdrawing, declining and issuing a token take no fields" {
  with_resellers((ann, bo, _) => {
    registered = register(ann, site(1), lines: [1, 2])
    _ = (register(ann, company(4)), acquire(6, acquirer_id: 4))
    path = claim_path(registered)
    for (caller, wrong_role, route, body) in [
      (ann, admin(), "{path}/withdraw", `{"product_lines": [2]}`),
      (admin(), ann, "/acquisitions/1/decline", `{"site_ids": [6]}`),
      (admin(), ann, "/accounts/{ann_id}/token", `{"expires": "2027-02-01"}`),
    ] {
      expect refusal(caller.post(route, body)) == "400 unknown_name"
      expect wrong_role.post(route, body).status() == 403
    }

    expect ann.get(path).body == registered.body
    expect admin().get("/acquisitions/1").text_at("status") == "pending"

    rivals = bo.post("{path}/withdraw", `{"x": 1}`)
    nobodys = bo.post("/claims/00000000-0000-4000-8000-000000000000/withdraw", `{"x": 1}`)
    expect rivals.status() == nobodys.status() and rivals.body == nobodys.body

    // `curl -d` calls any body a form.
    expect admin().post("/acquisitions/1/decline", "\{}", :form).text_at("status") == "declined"
  })
}

// This finds each route by itself, including any that are added later. It doesn't know which role
// and which kind of id a route takes, so it tries them all.
test "every route that changes something refuses a body that it can't use in full" {
  with_resellers((ann, _, _) => {
    for (method, pattern) in scenarios.served_routes() {
      if method is "GET" | "HEAD" { continue }
      expect method == "POST"
      for body in [
        `{"surplus": 1}`,
        `{"surplus": null}`,
        "[]",
        "null",
        "5",
        `"a"`,
        "a",
        "\{",
        " ",
      ] {
        replies = ["1", "00000000-0000-4000-8000-000000000000"]
          .flat_map(
            id => [admin(), ann].map(caller => caller.post(pattern.replace(":id", id), body))
          )
          .filter(reply => reply.status() is not 403 | 404)
        expect not replies.is_empty() and replies.all(reply => reply.status() == 400)
        expect replies.all(reply => reply.contains("surplus") == body.contains("surplus"))
      }
    }
  })
}

test "a body may have 1 MiB, and no more" {
  with_server(() => {
    body = `{"name":"Acme"}`
    expect admin().post("/companies", body.pad_end(1_048_576)).status() == 201
    expect admin().post("/companies", body.pad_end(1_048_577)).status() == 413
  })
}

test "a claim's target and carve-outs have no field that's ignored" {
  with_resellers((ann, _, _) => {
    for unit in [`{"company": 2, "site": 3}`, `{"company": 2, "surplus": 1}`] {
      expect register(ann, unit).status() == 400
      expect register(ann, company(1), carve_outs: [unit]).status() == 400
    }
  })
}

// ## What the database itself refuses
// These send what no route does, as a mistake in a later one might.

// Sends the statements in one transaction. Returns "saved", or the rule that refused them.
fn attempt(statements: [sql.Statement]) -> Text {
  with db.Pool = db.new_pool(), db.Db = test_db.of_scene() {
    db.transaction(tx => for statement in statements { tx.execute(statement) }) catch e {
      if e.cause is :duplicate(name) | :constraint(name) { return name }
      return "{e}".trim_prefix("it broke the rule ")
    }
  }

  "saved"
}

fn give_bo_site_1(from: Str, to: Str, line: Int = 1) -> Text {
  attempt([
    """
      insert into protection (claim_id, reseller_id, site_id, product_line_id, first_day, last_day)
      select id, reseller_id, 1, {line}, {from}::date, {to}::date from claim where reseller_id = {bo_id}
      """,
  ])
}

test "the database refuses a second holder, and the loss of an active claim's site" {
  with_resellers((ann, bo, _) => {
    _ = register(ann, site(1))
    skip_days(1)
    _ = register(bo, site(2))
    expect give_bo_site_1("2027-05-29", "2027-05-30") == "one_holder_a_day"
    expect give_bo_site_1("2027-05-30", "2027-05-30") == "saved"

    expect attempt(["delete from protection"]) == "protection_is_kept"
    expect attempt(["update protection set last_day = first_day"])
      == "protection_ends_with_its_claim"
    expect attempt([
      "update protection set last_day = last_day - 1 where reseller_id = {ann_id}",
      "update claim set last_day = last_day - 1 where reseller_id = {ann_id}",
    ]) == "only_withdrawal_shortens_protection"
    expect ann.get("/sites/1/protections").text_at("items.0.last_day") == "2027-05-29"
  })
}

test "the database keeps new protection within its claim's days and product lines" {
  with_resellers((_, bo, _) => {
    path = claim_path(register(bo, site(2)))
    rule = "protection_fits_its_claim"
    expect give_bo_site_1("2027-02-28", "2027-05-29") == rule
    expect give_bo_site_1("2027-03-01", "2027-05-30") == rule
    expect give_bo_site_1("2027-03-01", "2027-05-28") == rule
    expect give_bo_site_1("2027-03-01", "2027-05-29", line: 2) == rule

    skip_days(1)
    expect give_bo_site_1("2027-03-01", "2027-05-29") == rule  // That day has passed.
    _ = withdraw(bo, path)
    expect give_bo_site_1("2027-03-02", "2027-03-02") == rule
  })
}

fn withdraw_all(on: Str, ends_protection: Bool = true) -> Text {
  attempt([
    "update claim set withdrawn_at = {on}::timestamp at time zone 'UTC', last_day = {on}::date",
    "update protection set last_day = {on}::date where {ends_protection}",
  ])
}

test "the database lets a withdrawal neither add days, nor take away days that have passed" {
  with_resellers((ann, _, _) => {
    _ = register(ann, site(1))
    skip_days(10)
    claim_rule = "claim_is_withdrawn_or_extended_in_time"
    expect withdraw_all("2027-03-10") == claim_rule
    expect withdraw_all("2027-05-30") == claim_rule
    expect withdraw_all("2027-03-11", ends_protection: false) == claim_rule
    expect attempt(["update claim set seniority = 0"]) == claim_rule
    expect withdraw_all("2027-03-11") == "saved"
    expect attempt(["update claim set withdrawn_at = null"]) == claim_rule

    for days in [1, -1] {
      expect attempt(["update protection set last_day = last_day + {days}::int"])
        == "protection_ends_with_its_claim"
    }

    place_rule = "protection_stays_in_place"
    expect attempt(["update protection set first_day = first_day + 1"]) == place_rule
    expect attempt(["update protection set site_id = 2"]) == place_rule
    expect attempt(["update protection set product_line_id = 2"]) == place_rule
  })
}

fn extend_all(
  days: Int,
  status: Str = "approved",
  by: Int = admin_id,
  moves_protection: Bool = true,
) -> Text {
  attempt([
    "update claim set last_day = last_day + {days}::int where {days}::int > 0",
    "update protection set last_day = last_day + {days}::int where {moves_protection}",
    "update extension set status = {status}, answered_by = {by}, answered_at = now() where status = 'pending'",
  ])
}

test "the database only lengthens a claim by what a manager approves, once, and up to 270 days" {
  with_resellers((ann, _, _) => {
    path = claim_path(register(ann, site(1)))
    skip_days(60)
    _ = ask(ann, path, 90)
    claim_rule = "claim_is_withdrawn_or_extended_in_time"
    answer_rule = "request_is_answered_once_by_a_manager"
    expect extend_all(90, status: "denied") == claim_rule
    expect extend_all(91) == "approval_extends_its_claim"
    expect extend_all(90, moves_protection: false) == claim_rule
    expect extend_all(0, moves_protection: false) == "approval_extends_its_claim"
    expect extend_all(90, by: ann_id) == answer_rule
    expect extend_all(90) == "saved"
    expect extend_all(90) == claim_rule
    expect attempt(["update extension set status = 'denied'"]) == answer_rule
    expect attempt(["delete from extension"]) == "request_is_kept"

    expect add_request(90) == "saved" and add_request(1) == "one_pending_request"
    expect extend_all(90) == "saved"
    expect add_request(1) == "saved" and extend_all(1) == claim_rule
  })
}

fn add_request(days: Int) -> Text {
  attempt([
    """
      insert into extension (id, claim_id, reseller_id, days, reason, new_last_day, requested_at)
      select gen_random_uuid(), id, reseller_id, {days}::int, 'Late', last_day + {days}::int, now() from claim
      """,
  ])
}

test "the database doesn't let a lapsed request bring its claim back" {
  (days, lapses_on) = each((30, 98), (3, 94))
  with_resellers((ann, _, _) => {
    _ = (register(ann, site(1)), add_request(days))
    skip_days(lapses_on - 1)
    expect extend_all(days, moves_protection: false) == "claim_is_withdrawn_or_extended_in_time"
  })
}

test "the database lets a claim come back within a week, but not onto days that have passed" {
  with_resellers((_, bo, _) => {
    _ = (register(bo, site(1)), add_request(30))
    skip_days(96)
    expect extend_all(30) == "ended_protection_is_final"
    expect extend_all(30, moves_protection: false) == "saved"
    expect give_bo_site_1(on_day(96), on_day(120)) == "protection_fits_its_claim"
    expect give_bo_site_1(on_day(97), on_day(120)) == "saved"
  })
}

test "the database takes a late approval whose claim expired while it waited for its turn" {
  with_resellers((ann, _, _) => {
    (path, _) = leave_unanswered(ann, until: 90)
    _ = tasks.all(
      () => approve_all_tomorrow(),
      () => {
        wait(100ms)
        move_clock(day)
      },
    )

    expect ann.get(path).text_at("status") == "active"
  })
}

// The transaction begins today, but writes nothing until the date has changed.
fn approve_all_tomorrow() {
  with db.Pool = db.new_pool(), db.Db = test_db.of_scene() {
    db.transaction(tx => {
      began = turns.today(edit tx)
      while turns.today(edit tx) == began {}
      tx.execute(
        "update extension set status = 'approved', answered_by = {admin_id}, answered_at = now()"
      )
      tx.execute("update claim set last_day = (select new_last_day from extension)")
    })
  }
}

test "the database keeps a settled acquisition as it was" {
  with_resellers((ann, _, _) => {
    _ = register(ann, company(1))
    _ = decline(acquire(4, acquirer_id: 1))
    expect attempt(["update acquisition set status = 'accepted'"]) == "settlement_is_final"
  })
}

test "the database refuses a pending acquisition that has a stored proposal" {
  with_resellers((ann, _, _) => {
    _ = register(ann, company(1))
    recorded = acquire(4, acquirer_id: 1)
    rule = "pending_has_no_stored_proposal"
    expect attempt(["update acquisition set proposal_text = 'by hand'"]) == rule
    expect attempt(["update acquisition set settled_proposal = '[]'"]) == rule
    expect attempt([
      """
        insert into acquisition (
          company_id, acquirer_id, recorded_by, recorded_at, site_ids, newcomer_ids, proposal_text)
        values (6, 1, 1, now(), '\{}', '\{}', 'by hand')
        """,
    ]) == rule

    expect decline(recorded).status() == 200
    expect proposed(admin().get("/acquisitions/1")) == proposed(recorded)
  })
}

fn set_parent(id: Int, parent_id: Int) -> Text {
  attempt(["update company set parent_id = {parent_id} where id = {id}"])
}

test "the database refuses a circle of owners, even from two writers who take no turn" {
  with_resellers((_, _, _) => {
    expect set_parent(1, 3) == "moved_company_has_a_top"
    expect attempt([
      "insert into company (id, name, parent_id) values (7, 'Hen', 8), (8, 'Egg', 7)",
    ]) == "new_company_has_a_top"

    moves = [(1, 5), (4, 3)]
    outcomes = tasks.map_index(2, i => set_parent(moves[i].0, moves[i].1))
    expect outcomes.sorted() == ["moved_company_has_a_top", "saved"]
  })
}

// ## Upgrades
// Each of these starts on rows that an older build saved.

// How many of the migrations each had run.
table OlderBuild                | step_count: Size {
  before_claims                 | 5
  before_protection_rules       | 13
  before_reservations           | 20
  before_late_answers           | 30
  before_pending_proposal_check | 39
}

fn after_upgrade(build: OlderBuild, rows: [Sql], scene: fn()) {
  with_server_on(migrated: build.step_count, rows, scene)
}

const pumps_row: Sql = "insert into product_line (name) values ('Pumps')"

fn reseller_row(name: Str) -> Sql {
  "insert into account (name, role) values ({name}, 'reseller')"
}

fn company_row(name: Str, parent_id: Int? = none) -> Sql {
  "insert into company (name, parent_id) values ({name}, {parent_id})"
}

fn site_rows(company_id: Int, count: Int) -> Sql {
  "insert into site (name, company_id) select 'Site', {company_id} from generate_series(1, {count}::int)"
}

// A claim on Pumps that lasts 90 days.
fn claim_row(reseller_id: Int, target: Str, last_day: Str, carve_outs: [Text] = []) -> Sql {
  """
    insert into claim (id, reseller_id, scope, value_cents, outcome, registered_at, last_day)
    values (
      gen_random_uuid(), {reseller_id}, {scope_on_pumps(target, carve_outs)}::text::jsonb, 1, 'granted',
      ({last_day}::date - 89)::timestamp at time zone 'UTC', {last_day}::date)
    """
}

// Each claim that names a site protects it for all of its days.
const protection_rows: Sql = """
  insert into protection (claim_id, reseller_id, site_id, product_line_id, first_day, last_day)
  select id, reseller_id, site_id, 1, last_day - 89, last_day from claim where site_id is not null
  """

// Acme has bought Bolt, and each claim on Acme is a newcomer there.
const pending_acquisition_row: Sql = """
  insert into acquisition (company_id, acquirer_id, recorded_by, recorded_at, site_ids, newcomer_ids)
  values (
    2, 1, 1, now(), array(select id from site where company_id = 2),
    array(select id from claim where company_id = 1))
  """

test "the carve-outs of a claim that an older build saved still count" {
  // Ann claimed Acme without sites 1 and 4 or Acme East, and Acme then sold Bolt to Cog.
  rows = [
    reseller_row("ann"),
    pumps_row,
    company_row("Acme"),
    company_row("Acme East", parent_id: 1),
    company_row("Cog"),
    company_row("Bolt", parent_id: 3),
    site_rows(company_id: 4, count: 4),
    claim_row(ann_id, company(1), on_day(90), carve_outs: [site(4), company(2), site(1)]),
  ]

  after_upgrade(:before_reservations, rows, () => {
    expect spans(add_site("Annex", 1)).size == 1 and spans(add_site("Depot", 2)).is_empty()
    expect proposed(acquire(4, acquirer_id: 1)) == ["line 1 at [2, 3]: ann, uncontested"]
    expect protected(register(add_reseller("bo"), company(4))) == [1, 4]
  })
}

test "an acquisition that an older build settled still shows its proposal" {
  settled: Sql = """
    insert into acquisition (
      company_id, acquirer_id, recorded_by, recorded_at, site_ids, newcomer_ids, status, settled_proposal)
    values (2, 1, 1, now(), '\{}', '\{}', 'declined', '\{"version": "as read", "items": []}')
    """
  rows = [company_row("Acme"), company_row("Bolt", parent_id: 1), settled]

  after_upgrade(:before_reservations, rows, () => {
    expect admin().get("/acquisitions/1").json_at("proposal") == `{"version":"as read","items":[]}`
  })
}

test "a proposal from before there were reservations has them, and granted claims are kept" {
  // Ann claimed Acme, Acme bought Bolt, and then Bo took site 2 of Bolt's sites 1 and 2.
  rows = [
    reseller_row("ann"),
    reseller_row("bo"),
    pumps_row,
    company_row("Acme"),
    company_row("Bolt", parent_id: 1),
    site_rows(company_id: 2, count: 2),
    claim_row(ann_id, company(1), on_day(90)),
    pending_acquisition_row,
    claim_row(bo_id, site(2), on_day(90)),
    protection_rows,
  ]

  after_upgrade(:before_reservations, rows, () => {
    expect refusal(register(add_reseller("cy"), site(1))) == "409 already_protected"
    expect proposed(accept(admin().get("/acquisitions/1")))
      == ["line 1 at [1]: ann, uncontested", "line 1 at [2]: bo over ann, already_protected"]
  })
}

test "a request that had lapsed before there were late answers gets its seven days" {
  // Ann's claim ended seven days ago. The rules wouldn't let its protection be added now.
  request: Sql = """
    insert into extension (id, claim_id, reseller_id, days, reason, new_last_day, requested_at)
    select gen_random_uuid(), id, reseller_id, 30, 'Late', last_day + 30, '2027-02-20 09:00Z' from claim
    """
  rows: List<Sql> = [
    reseller_row("ann"),
    pumps_row,
    company_row("Acme"),
    site_rows(company_id: 1, count: 1),
    claim_row(ann_id, site(1), "2027-02-22"),
    "alter table protection disable trigger user",
    protection_rows,
    "alter table protection enable trigger user",
    request,
  ]

  after_upgrade(:before_late_answers, rows, () => {
    [id] = in_list(admin().get("/extensions?status=pending")) else panic("one is pending")
    expect approve(admin().get("/extensions/{id}")).status() == 200
    expect spans(1) == [(ann_id, "2027-03-01", "2027-03-24")]
  })
}

test "claims from before there were extensions can be extended, and cool off" {
  // Ann's claim on site 1 ended 14 days ago, and the one on site 2 has 30 days left.
  rows = [
    reseller_row("ann"),
    pumps_row,
    company_row("Acme"),
    site_rows(company_id: 1, count: 2),
    claim_row(ann_id, site(1), "2027-02-15"),
    claim_row(ann_id, site(2), "2027-03-30"),
    protection_rows,
  ]

  after_upgrade(:before_protection_rules, rows, () => {
    ann = sign_in("ann", ann_id)
    expect refusal(register(ann, site(1))) == "409 cooling_off"
    expect approve(ask(ann, "/claims/{in_list(ann.get("/claims"))[0]}", 10)).status() == 200
    expect spans(2) == [(ann_id, "2026-12-31", "2027-04-09")]
  })
}

test "a pending acquisition that was given a proposal before that was refused is declined and read" {
  rows: List<Sql> = [
    company_row("Acme"),
    company_row("Bolt", parent_id: 1),
    pending_acquisition_row,
    "update acquisition set proposal_text = 'by hand'",
  ]

  after_upgrade(:before_pending_proposal_check, rows, () => {
    declined = decline(admin().get("/acquisitions/1"))
    expect declined.status() == 200 and admin().get("/acquisitions/1").body == declined.body
  })
}

test "a circle that was stored before that rule fails its own family's requests, and no others" {
  rows: List<Sql> = [
    "insert into company (id, name, parent_id) values (7, 'Hen', 8), (8, 'Egg', 7)",
    "insert into site (id, name, company_id) values (7, 'Coop', 7)",
  ]

  after_upgrade(:before_claims, rows, () => {
    add_customers()
    ann = add_reseller("ann")
    replies = [
      register(ann, site(7)),
      register(ann, company(8)),
      acquire(7, acquirer_id: 1),
      acquire(1, acquirer_id: 7),
      admin().post("/companies", `{"name":"Chick","parent_id":7}`),
    ]
    expect replies.all(reply => reply.status() == 500)
    expect protected(register(ann, company(1))) == [1, 2, 3]
  })
}

// ## Keeping rivals apart

// Ways for rivals to come to protect both product lines at site 2, and nothing else. Each takes ten
// days.
type RivalStory = one_early_claim | several_late_claims | withdrawn_today

fn RivalStory.play(self, ann: TestClient, cy: TestClient) -> Reply {
  match self {
    :one_early_claim => {
      registered = register(ann, site(2), lines: [1, 2], value_cents: 11_111_111)
      move_clock(day * 10)
      registered
    }
    :several_late_claims => {
      move_clock(day * 10)
      _ = register(ann, site(2), lines: [2])
      register(
        cy,
        company(1),
        lines: [1, 2],
        carve_outs: [site(1), company(3)],
        value_cents: 99_999_999,
      )
    }
    :withdrawn_today => {
      _ = withdraw(ann, claim_path(register(ann, company(1))))
      move_clock(day * 5)
      registered = register(cy, company(2), lines: [1, 2], carve_outs: [site(3)], value_cents: 0)
      move_clock(day * 5)
      withdraw(cy, claim_path(registered))
    }
  }
}

test "a refused or trimmed reseller learns nothing of its rivals, but that a slot is taken" {
  set_time_limit(5m)
  other_story = each(RivalStory.several_late_claims, RivalStory.withdrawn_today)
  two_worlds.run(with_server, worlds => {
    add_customers()
    (ann, bo, cy) = (add_reseller("ann"), add_reseller("bo"), add_reseller("cy"))
    rivals = worlds.secretly_either(
      owner: ann,
      outsiders: [bo, anonymous()],
      () => RivalStory.one_early_claim.play(ann, cy),
      () => other_story.play(ann, cy),
    )
    for outsider in [bo, anonymous()] { _ = ask(outsider, claim_path(rivals), 30) }
    expect refusal(register(bo, site(2))) == "409 already_protected"
    expect register(bo, company(2)).text_at("outcome") == "trimmed"

    buyer = claim_path(register(bo, company(4)))
    expect accept(acquire(1, acquirer_id: 4)).status() == 200
    expect protected(bo.get(buyer)) == [1, 4, 5]
    worlds.also_get(["/sites/2/protections"])
    worlds.also_get(
      ["2027-03-01", "2027-03-12", "2027-05-30"].map(on => "/sites/2/protections?on={on}")
    )
  })
}

// Ann's claim on Acme comes to cover site 6. She either protects it, or has it reserved.
fn bring_under_claim(ann: TestClient, value_cents: Int, is_accepted: Bool) -> Reply {
  registered = register(ann, company(1), value_cents: value_cents)
  recorded = acquire(6, acquirer_id: 1)
  if is_accepted { expect accept(recorded).status() == 200 }
  registered
}

test "a refused or trimmed reseller can't tell a reserved slot from a protected one" {
  set_time_limit(5m)
  two_worlds.run(with_server, worlds => {
    add_customers()
    (ann, bo) = (add_reseller("ann"), add_reseller("bo"))
    rivals = worlds.secretly_either(
      owner: ann,
      outsiders: [bo, anonymous()],
      () => bring_under_claim(ann, value_cents: 11_111_111, is_accepted: true),
      () => bring_under_claim(ann, value_cents: 99_999_999, is_accepted: false),
    )
    for outsider in [bo, anonymous()] { _ = ask(outsider, claim_path(rivals), 30) }
    expect refusal(register(bo, site(6))) == "409 already_protected"
    trimmed = register(bo, company(6), lines: [1, 2])
    expect unprotected(bo.get(claim_path(trimmed))) == [6]
    worlds.also_get(["/sites/6/protections"])
  })
}

// Ann keeps site 1 past day 90, after some requests that are denied.
fn extend_site_1(ann: TestClient, denials: Int, days: Int) -> Reply {
  path = claim_path(register(ann, site(1)))
  move_clock(day * 60)
  for _ in 0..denials { _ = deny(ask(ann, path, 5, "We need longer")) }
  approve(ask(ann, path, days))
}

test "a rival learns nothing of my requests or their answers, but that a slot is still taken" {
  set_time_limit(5m)
  two_worlds.run(with_server, worlds => {
    add_customers()
    (ann, bo) = (add_reseller("ann"), add_reseller("bo"))
    own = claim_path(register(bo, company(4)))
    rivals = worlds.secretly_either(
      owner: ann,
      outsiders: [bo],
      () => extend_site_1(ann, denials: 0, days: 10),
      () => extend_site_1(ann, denials: 2, days: 90),
    )
    _ = (acquire(1, acquirer_id: 4), approve(ask(bo, own, 20)))
    move_clock(day * 35)
    expect refusal(register(bo, site(1))) == "409 already_protected"
    expect ask(bo, own, 20).status() == 201

    claim_id = rivals.text_at("claim_id")
    expect ask(bo, "/claims/{claim_id}", 30).status() == 404
    for verb in ["approve", "deny"] { _ = bo.post("{request_path(rivals)}/{verb}", "") }
    worlds.also_get([
      "/extensions?limit=1",
      "/extensions?status=denied",
      "/extensions?claim_id={claim_id}",
      "/claims?status=active&ends_by={on_day(120)}",
      "/sites/1/protections?on={on_day(120)}",
    ])
  })
}

test "a rival can't tell a late approval from a prompt one, once it's given" {
  set_time_limit(5m)
  two_worlds.run(with_server, worlds => {
    add_customers()
    (ann, bo) = (add_reseller("ann"), add_reseller("bo"))
    rivals = worlds.secretly_either(
      owner: ann,
      outsiders: [bo],
      () => approve_on(ann, 85),
      () => approve_on(ann, 95),
    )
    expect refusal(register(bo, site(1))) == "409 already_protected"
    expect ask(bo, "/claims/{rivals.text_at("claim_id")}", 30).status() == 404
    worlds.also_get(["/sites/1/protections", "/sites/1/protections?on={on_day(92)}"])
  })
}

// Ann's claim on site 1 is extended on this day, and time then passes until day 95.
fn approve_on(ann: TestClient, number: Int) -> Reply {
  path = claim_path(register(ann, site(1)))
  move_clock(day * 84)
  asked = ask(ann, path, 30)
  move_clock(day * (number - 85))
  approved = approve(asked)
  move_clock(day * (95 - number))
  approved
}

test "a registration doesn't load what rivals hold at other sites or on other product lines" {
  with_resellers((ann, _, _) => {
    _ = register(ann, company(1), lines: [1, 2])
    (site_id, product_line_id) = (SiteId(2), LineId(1))
    with db.Pool = db.new_pool(), db.Db = test_db.of_scene() {
      taken = db.snapshot(tx => {
        protections.taken(edit tx, [site_id], Set.of([product_line_id]), turns.today(edit tx))
      })

      expect taken.keys() == [Slot { site_id, product_line_id }]
    }
  })
}

fn with_product_line(scene: fn()) {
  with_server(() => {
    _ = add_line("Pumps")
    scene()
  })
}

// Claims that are old enough to be extended. To wait for that would end the other reseller's.
fn add_ending_claims(reseller_name: Str, company_id: Int, count: Int) {
  scope = scope_on_pumps(company(company_id))
  expect attempt([
    """
      insert into claim (id, reseller_id, scope, value_cents, outcome, registered_at, last_day)
      select md5(name || n)::uuid, id, {scope}::text::jsonb, 1, 'trimmed', '2026-12-31 09:00Z', '2027-03-30'
      from account, generate_series(1, {count}::int) n where name = {reseller_name}
      """,
  ]) == "saved"
}

fn set_up_reseller(name: Str) -> Customer {
  reseller = add_reseller(name)
  (buyer, bought) = (add_company("Buyer"), add_company("Bought"))
  for company_id in [buyer, bought] {
    site_id = add_site("Plant", company_id)
    _ = register(reseller, company(company_id))
    _ = reseller.get("/sites/{site_id}/protections")
  }

  _ = accept(acquire(bought, acquirer_id: buyer))
  add_ending_claims(name, buyer, count: 4)
  for id in in_list(reseller.get("/claims?ends_by={on_day(30)}"))[1..] {
    _ = ask(reseller, "/claims/{id}", 30, "{name} is close")
  }

  for path in ["/claims", "/extensions"] {
    _ = reseller.get("{path}?after={reseller.get("{path}?limit=1").text_at("next")}")
  }

  Customer {
    people: [reseller],
    staff: [admin()],
    staff_only: [
      "/accounts/*",
      "/acquisitions/*",
      "POST /product-lines",
      "POST /companies/*",
      "POST /extensions/*",
    ],
  }
}

// This finds each route by itself, including any that are added later. The customers and the
// product lines are the same for every reseller.
test "each route keeps resellers apart" {
  set_time_limit(5m)
  access_test.run(with_product_line, set_up_reseller, [
    :shared("GET /product-lines"),
    :shared("GET /companies/*"),
    :shared("GET /sites"),
    :shared("GET /sites/:id"),
    :shared_input("GET /sites/:id/protections", "id"),
    :shared_input("POST /claims", "company"),
  ])
}

// ## Against a model

test "the server agrees with a plain version of the rules" {
  set_time_limit(5m)
  seed = each(0..30)
  with_resellers((ann, bo, cy) => random_play.run(u64(seed), [ann, bo, cy], steps: 65))
}

test "the server agrees with the plain version when claims are extended" {
  set_time_limit(5m)
  seed = each(0..15)
  with_resellers(
    (ann, bo, cy) => random_play.run(u64(seed), [ann, bo, cy], steps: 140, with_extensions: true)
  )
}

test "the server agrees with the plain version when managers answer late" {
  set_time_limit(5m)
  seed = each(0..10)
  with_resellers(
    (ann, bo, cy) => random_play.run_with_late_answers(u64(seed), [ann, bo, cy], rounds: 4)
  )
}
