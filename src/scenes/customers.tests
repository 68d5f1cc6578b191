// Companies, sites and product lines.
import keys { KeyChecks }
import server/scenarios
import ../helpers {
  acquire, add_company, add_customers, add_line, add_reseller, add_site, admin, company, in_list,
  protected, refusal, register,
}
import ../main { fake_keys, with_server }

with scenarios
with Keys, KeyChecks = fake_keys()

test "resellers browse the customers, and only managers add to them" {
  with_server(() => {
    add_customers()
    ann = add_reseller("ann")
    expect ann.get("/product-lines").text_at("items.1.name") == "Valves"
    expect ann.get("/companies?name=bolt").int_at("items.size") == 2
    expect ann.get("/companies?parent_id=1").json_at("items")
      == `[{"id":2,"name":"Acme East","parent_id":1}]`
    expect ann.get("/companies/3").int_at("parent_id") == 2
    expect ann.get("/sites?company_id=5").text_at("items.0.name") == "Bolt Labs plant"
    expect ann.get("/sites/6").int_at("company_id") == 6
    for path in ["/product-lines", "/companies", "/companies/1/sites"] {
      expect ann.post(path, `{"name":"New"}`).status() == 403
      expect admin().post(path, `{"name":" "}`).status() == 400
    }

    expect refusal(admin().post("/product-lines", `{"name":"Pumps"}`)) == "409 name_taken"
    expect refusal(admin().post("/companies", `{"name":"New","parent_id":7}`))
      == "400 unknown_company"
    expect admin().post("/companies/7/sites", `{"name":"New"}`).status() == 404
  })
}

test "a search by name ignores case, and has no wildcards" {
  with_server(() => {
    for name in ["100% Steel", "100 Steel", "A_B", "AxB"] { _ = add_company(name) }
    expect in_list(admin().get("/companies?name=%25"), "name") == ["100% Steel"]
    expect in_list(admin().get("/companies?name=a_b"), "name") == ["A_B"]
    expect in_list(admin().get("/companies?name=STEEL"), "name") == ["100% Steel", "100 Steel"]
  })
}

test "a family has at most 100 levels" {
  with_server(() => {
    var lowest = add_company("Top")
    for _ in 1..100 { lowest = add_company("Subsidiary", lowest) }
    expect refusal(admin().post("/companies", `{"name":"New","parent_id":100}`)) == "409 too_deep"

    pair = add_company("Two levels")
    _ = add_company("Subsidiary", pair)
    expect refusal(acquire(pair, acquirer_id: 99)) == "409 too_deep"
    expect acquire(pair, acquirer_id: 98).status() == 201

    // The walks down and up both reach the last level.
    _ = (add_line("Pumps"), add_site("Mine", lowest))
    expect protected(register(add_reseller("ann"), company(1))) == [1]
  })
}
