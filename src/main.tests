// Starts the server for a scene. The scenes are in scenes/, by subject, and their steps are in
// helpers.tests.
import keys { FakeKeys }
import sql
import server/db { Schema }
import server/scenarios { TestClient, anonymous }
import server/test_db
import ./helpers { add_company, add_customers, add_line, add_reseller, add_site, admin_token }

with scenarios
with Keys, KeyChecks = fake_keys()

// The test database accepts any client, so its password is empty.
pub fn fake_keys() -> FakeKeys {
  FakeKeys.with_keys([("DATABASE_URL", "".bytes), ("ADMIN_TOKEN", admin_token.bytes)])
}

pub fn with_server(scene: fn()) { test_db.run(main, database.Migrations.steps, scene) }

// The database has only run the first few migrations, and has these rows, when the server starts.
pub fn with_server_on(migrated: Size, rows: [Sql], scene: fn()) {
  test_db.run(main, database.Migrations.steps[..migrated], inserts: rows, scene)
}

// Plays a scene with the customers of `add_customers`, and the resellers Ann, Bo and Cy.
pub fn with_resellers(scene: fn(TestClient, TestClient, TestClient)) {
  with_server(() => {
    add_customers()
    scene(add_reseller("ann"), add_reseller("bo"), add_reseller("cy"))
  })
}

// Like `with_resellers`, but Acme, Bolt and Cog are independent companies 1 to 3. Each has one
// site, whose id is the same as its own.
pub fn with_independent_companies(scene: fn(TestClient, TestClient, TestClient)) {
  with_server(() => {
    _ = add_line("Pumps")
    for (name, town) in [("Acme", "Akron"), ("Bolt", "Boise"), ("Cog", "Cary")] {
      _ = add_site(town, add_company(name))
    }

    scene(add_reseller("ann"), add_reseller("bo"), add_reseller("cy"))
  })
}

test "the health check needs no token" {
  with_server(() => { expect anonymous().get("/healthz").status() == 200 })
}
