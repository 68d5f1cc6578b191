// Who may call each route, and which rows it shows them.
import keys { KeyChecks }
import server/access_test { Customer }
import server/scenarios
import ../helpers {
  accept, acquire, add_company, add_line, add_reseller, add_site, admin, ask, attempt, company,
  in_list, on_day, register, scope_on_pumps,
}
import ../main { fake_keys, with_server }

with scenarios
with Keys, KeyChecks = fake_keys()

fn with_product_line(scene: fn()) {
  with_server(() => {
    _ = add_line("Pumps")
    scene()
  })
}

// Claims that are old enough to be extended. To wait for that would end the other reseller's.
fn add_ending_claims(reseller_name: Str, company_id: Int, count: Int) {
  scope = scope_on_pumps(company(company_id))
  expect attempt([
    """
      insert into claim (id, reseller_id, scope, value_cents, outcome, registered_at, last_day)
      select md5(name || n)::uuid, id, {scope}::text::jsonb, 1, 'trimmed', '2026-12-31 09:00Z', '2027-03-30'
      from account, generate_series(1, {count}::int) n where name = {reseller_name}
      """,
  ]) == "saved"
}

fn set_up_reseller(name: Str) -> Customer {
  reseller = add_reseller(name)
  (buyer, bought) = (add_company("Buyer"), add_company("Bought"))
  for company_id in [buyer, bought] {
    site_id = add_site("Plant", company_id)
    _ = register(reseller, company(company_id))
    _ = reseller.get("/sites/{site_id}/protections")
  }

  _ = accept(acquire(bought, acquirer_id: buyer))
  add_ending_claims(name, buyer, count: 4)
  for id in in_list(reseller.get("/claims?ends_by={on_day(30)}"))[1..] {
    _ = ask(reseller, "/claims/{id}", 30, "{name} is close")
  }

  for path in ["/claims", "/extensions"] {
    _ = reseller.get("{path}?after={reseller.get("{path}?limit=1").text_at("next")}")
  }

  Customer {
    people: [reseller],
    staff: [admin()],
    staff_only: [
      "/accounts/*",
      "/acquisitions/*",
      "POST /product-lines",
      "POST /companies/*",
      "POST /extensions/*",
    ],
  }
}

// This finds each route by itself, including any that are added later. The customers and the
// product lines are the same for every reseller.
test "each route keeps resellers apart" {
  set_time_limit(5m)
  access_test.run(with_product_line, set_up_reseller, [
    :shared("GET /product-lines"),
    :shared("GET /companies/*"),
    :shared("GET /sites"),
    :shared("GET /sites/:id"),
    :shared_input("GET /sites/:id/protections", "id"),
    :shared_input("POST /claims", "company"),
  ])
}
