// Copies of the server whose own clocks are wrong.
import keys { KeyChecks }
import server/scenarios { host, wait }
import server/test_db
import ../helpers { acquire, admin, claim_path, company, register, site, skip_days, withdraw }
import ../main { fake_keys, with_resellers }

with scenarios
with Keys, KeyChecks = fake_keys()

// Starts another copy of the server on the same database.
fn start_copy(name: Str, clock_error: Duration) {
  url = test_db.url.replace("127.0.0.1", "server")
  host(name).move_clock(clock_error)
  host(name).start_service("HOST=0.0.0.0 HOSTS={name} PORT=8090 DATABASE_URL={url}")
  wait(5s)
}

test "protection stays within its claim's days, even if one copy's clock is behind" {
  with_resellers((ann, _, _) => {
    path = claim_path(register(ann, company(6)))
    start_copy("behind", clock_error: -24h)
    expect admin().with_host("behind").post("/companies/6/sites", `{"name":"Annex"}`).status()
      == 201
    expect ann.get("/sites/7/protections").text_at("items.0.first_day") == "2027-03-01"
    expect withdraw(ann.with_host("behind"), path).text_at("last_day") == "2027-03-01"
  })
}

test "every copy shows the same holders, claims and proposals, whatever its clock says" {
  clock_error = each(-24h, 24h)
  with_resellers((ann, bo, _) => {
    ended = claim_path(register(bo, site(6)))
    skip_days(1)
    ending = claim_path(register(ann, company(1)))
    _ = acquire(6, acquirer_id: 1)
    skip_days(89)  // Bo's claim ended yesterday, and this is the last day of Ann's.

    start_copy("other", clock_error)
    for path in ["/claims", ended, ending, "/sites/6/protections", "/acquisitions/1"] {
      expect admin().with_host("other").get(path).body == admin().get(path).body
    }
  })
}
