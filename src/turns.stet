// Changes to the family trees and the claims take turns, across all copies of the server. So what a
// change has read is still true when it commits, and a claim's seniority is its place in the queue.
//
// Serializable transactions wouldn't do: a claim on a large family would lose to every small one.
import time { Date }
import server/db { Tx }
import server/row

// Nothing else in the database may use this key for an advisory lock.
const lock_key = 0x6465_616c

// Waits for this transaction's turn, which lasts until it ends. Call it before reading anything.
// Returns the time at which the turn began. That's by the database's clock, so that a copy whose
// own is behind can't date a change before an earlier turn's.
pub fn wait(edit tx: Tx) -> Moment {
  row.required(
    tx.execute_one<Moment>("select clock_timestamp() from pg_advisory_xact_lock({lock_key})")
  )
}

// The time for a request that only reads, and so takes no turn. It's by the same clock.
pub fn now(edit tx: Tx) -> Moment { row.required(tx.one<Moment>("select clock_timestamp()")) }

pub fn today(edit tx: Tx) -> Date { time.date(now(edit tx)) }
