// Changes to the family trees and the claims take turns, across all copies of the server. So what a
// change has read is still true when it commits, and a claim's seniority is its place in the queue.
//
// Serializable transactions wouldn't do: a claim on a large family would lose to every small one.
import server/db { Tx }

// Nothing else in the database may use this key for an advisory lock.
const lock_key = 0x6465_616c

// Waits for this transaction's turn, which lasts until it ends. Call it before reading anything.
// Returns the time at which the turn began.
pub fn wait(edit tx: Tx) -> Moment {
  _ = tx.execute_and_count("select pg_advisory_xact_lock({lock_key})")
  Clock.now()
}
