stet 55 sha384:26ddffcae810c9e652173bd82c143449b901fbec22662ef3d37be99e9c436ea6b13803723d2f2c6d0cbd96cded67af8a

// All that this program may access.
limits src/main.stet
  may listen on ($HOST or 127.0.0.1):($PORT or 8080)
  may connect to $DATABASE_URL

  // One file says which rows a statement can reach. Plain SQL can reach any.
  only src/access may use server/tables
  nobody may use db.unchecked

  // Only a withdrawal ends protection early, and an acquisition never does.
  only src/claim_routes may use src/protections.end

  // Only a registration asks which slots a reseller's rivals have taken.
  only src/protections may use src/access.taken_slots
  only src/reservations may use src/access.pending_sites, src/scope_queries.pending_newcomers
  only src/protections may use src/reservations.in_proposals
  only src/registration may use src/protections.taken

  // These reach every reseller's rows, and src/scope_queries takes out what a rival mustn't read.
  only src/scope_queries may use src/access.active_targets, src/access.all_scopes
  only src/scope_queries may use src/access.pending_acquisitions, src/access.acquired_sites

  // A copy's own clock may be wrong, so every date comes from the database's (src/turns.stet).
  only deps/server may use Clock.now
