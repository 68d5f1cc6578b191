import keys { FakeKeys }
import server/db { Schema }
import server/scenarios { anonymous }
import server/test_db
import ./helpers { add_account, add_reseller, admin, admin_token }

with scenarios

// The test database accepts any client, so its password is empty.
with Keys, KeyChecks =
  FakeKeys.with_keys([("DATABASE_URL", "".bytes), ("ADMIN_TOKEN", admin_token.bytes)])

fn with_server(scene: fn()) { test_db.run(main, database.Migrations.steps, scene) }

// ## Accounts

test "only managers see accounts and hand out tokens, and a new token ends the last one" {
  with_server(() => {
    (ann, meg) = (add_reseller("ann"), add_account("meg", "manager"))
    expect meg.get("/accounts").text_at("items.1.name") == "ann"
    expect ann.get("/accounts").status() == 403 and anonymous().get("/accounts").status() == 401
    expect ann.post("/accounts", `{"name":"eve","role":"manager"}`).status() == 403
    expect ann.post("/accounts/2/token", "").status() == 403
    expect meg.post("/accounts/2/token", "").status() == 201
    expect ann.get("/accounts").status() == 401
  })
}
