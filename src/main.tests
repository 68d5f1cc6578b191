import keys { FakeKeys }
import server/db { Schema }
import server/scenarios { anonymous }
import server/test_db
import ./helpers {
  add_account, add_company, add_customers, add_reseller, admin, admin_token, refusal,
}

with scenarios

// The test database accepts any client, so its password is empty.
with Keys, KeyChecks =
  FakeKeys.with_keys([("DATABASE_URL", "".bytes), ("ADMIN_TOKEN", admin_token.bytes)])

fn with_server(scene: fn()) { test_db.run(main, database.Migrations.steps, scene) }

// ## Accounts

test "only managers see accounts and hand out tokens, and a new token ends the last one" {
  with_server(() => {
    (ann, meg) = (add_reseller("ann"), add_account("meg", "manager"))
    expect meg.get("/accounts").text_at("items.1.name") == "ann"
    expect ann.get("/accounts").status() == 403 and anonymous().get("/accounts").status() == 401
    expect ann.post("/accounts", `{"name":"eve","role":"manager"}`).status() == 403
    expect ann.post("/accounts/2/token", "").status() == 403
    expect meg.post("/accounts/2/token", "").status() == 201
    expect ann.get("/accounts").status() == 401
  })
}

// ## Customers and product lines

test "resellers browse the customers, and only managers add to them" {
  with_server(() => {
    add_customers()
    ann = add_reseller("ann")
    expect ann.get("/product-lines").text_at("items.1.name") == "Valves"
    expect ann.get("/companies?name=bolt").int_at("items.size") == 2
    expect ann.get("/companies?parent_id=1").json_at("items")
      == `[{"id":2,"name":"Acme East","parent_id":1}]`
    expect ann.get("/companies/3").int_at("parent_id") == 2
    expect ann.get("/sites?company_id=5").text_at("items.0.name") == "Bolt Labs plant"
    expect ann.get("/sites/6").int_at("company_id") == 6
    for path in ["/product-lines", "/companies", "/companies/1/sites"] {
      expect ann.post(path, `{"name":"New"}`).status() == 403
      expect admin().post(path, `{"name":" "}`).status() == 400
    }

    expect refusal(admin().post("/product-lines", `{"name":"Pumps"}`)) == "409 name_taken"
    expect refusal(admin().post("/companies", `{"name":"New","parent_id":7}`))
      == "400 unknown_company"
    expect admin().post("/companies/7/sites", `{"name":"New"}`).status() == 404
  })
}

test "a family has at most 100 levels" {
  with_server(() => {
    var lowest = add_company("Top")
    for _ in 1..100 { lowest = add_company("Subsidiary", lowest) }
    expect refusal(admin().post("/companies", `{"name":"New","parent_id":100}`)) == "409 too_deep"
  })
}
