// A service that checks resellers' claims against customers' corporate family trees. Any number of
// copies can share the database. NOTES.md lists the rules that must always hold.

import cores
import keys
import settings
import system
import server/config
import server/db { Db, Tx }
import server/http
import ./access { Role }
import ./accounts
import ./acquisition_routes
import ./budgets
import ./claim_routes
import ./customers
import ./database
import ./extension_routes
import ./product_lines
import ./protections
import ./registration
import ./settlements
import ./tree
import ./turns

// No change checks or sets a company's owners, adds a site, looks for free slots, adds, extends or
// ends protection, or answers a request or an acquisition before it has waited for its turn.
claim before tree.lineage(_, _) inside db.change { turns.wait returned _ }
claim before protections.taken(_, _, _, _) inside db.change { turns.wait returned _ }
claim before protections.add(_, _, _) inside db.change { turns.wait returned _ }
claim before protections.end(_, _, _, _) inside db.change { turns.wait returned _ }
claim before protections.extend(_, _, _) inside db.change { turns.wait returned _ }
claim before protections.restore(_, _, _, _) inside db.change { turns.wait returned _ }
claim before access.editable_claims(_) inside db.change { turns.wait returned _ }
claim before access.all_extensions(_) inside db.change { turns.wait returned _ }
claim before access.editable_companies(_) inside db.change { turns.wait returned _ }
claim before access.editable_sites(_) inside db.change { turns.wait returned _ }
claim before settlements.settle(_, _, _, _, _, _) inside db.change { turns.wait returned _ }

// None of them acts on something that it read before its turn.
claim before turns.wait(_) inside registration.register,
    claim_routes.withdraw,
    extension_routes.ask,
    extension_routes.approve,
    extension_routes.deny,
    customers.add_company,
    customers.add_site,
    acquisition_routes.record,
    settlements.accept,
    settlements.decline {
  not (access.companies called
    or access.sites called
    or access.editable_sites called
    or access.own_claims called
    or access.all_claims called
    or access.editable_claims called
    or access.visible_claims called
    or access.own_protections called
    or access.all_protections called
    or access.visible_protections called
    or access.own_extensions called
    or access.all_extensions called
    or access.visible_extensions called
    or access.acquisitions called)
}

// A company is only moved under a parent that it doesn't own, which makes no circle
// (`ownership.a_move_makes_no_circle`). A new company owns nothing.
claim before tree.set_parent(_, _, id, parent_id) inside tree.move_company {
  not tree.set_parent called
    and last tree.lineage(_, asked) returned owners
    and asked == parent_id
    and not owners.has(id)
}

claim never uses access.editable_companies except [tree.set_parent, customers.add_company]

// Only an approval extends a claim, or extends or restores its protection.
claim never uses access.editable_claims except [extension_routes.approve]
claim never uses protections.extend except [extension_routes.approve]
claim never uses protections.restore except [extension_routes.approve]

fn add_routes(edit router: http.Router<Text>) {
  accounts.add_routes(edit router)
  product_lines.add_routes(edit router)
  customers.add_routes(edit router)
  registration.add_routes(edit router)
  claim_routes.add_routes(edit router)
  extension_routes.add_routes(edit router)
  acquisition_routes.add_routes(edit router)
  router.health("/healthz", () => true)
}

// HOSTS lists the names that the server answers to, and DATABASE_URL names the database.
fn main() {
  system.private_file_modes()  // so that this machine's other users can't read what it saves
  host = settings.host("HOST") else "127.0.0.1"
  port = settings.port("PORT") else 8080
  admin_token = Keys.get("ADMIN_TOKEN") else fail config.invalid("ADMIN_TOKEN", "it isn't set")
  if not keys.has_min_size(admin_token, 16) {
    fail config.invalid("ADMIN_TOKEN", "it's under 16 bytes, so it could be guessed")
  }

  http_config = http.Config {
    max_body: budgets.max_body,
    cpu: budgets.usual_cpu,
    time_limit: budgets.usual_time,
    staff_role: Int(Role.manager),
  }

  // Check the settings first, since a migration can't be undone.
  http_config.validate(host)

  // The changes that have to agree with each other take a lock (turns.stet).
  var opened = db.open_from_settings(db.all_read_committed())
  opened.idle_transaction_timeout = budgets.idle_transaction
  opened.migrate<database.Migrations>()

  // Up to four cores serve requests. They share what's created above, and the database's
  // connections. Each has its own copy of anything that's created inside this call.
  cores.each(config.core_count(port), _ => {
    with Db = opened {
      http.serve(
        host,
        port,
        http_config,
        request => access.sign_in(request, admin_token),
        http.json_errors,
        add_routes,
      )
    }
  })
}
