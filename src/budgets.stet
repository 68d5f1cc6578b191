// How much memory and time each kind of request may use. README.md says what sizes that's enough
// for, so run the scripts in test/ and slow/ after changing any of it.
import tasks
import server/http { Options }

const mib = 1 << 20
const gib = 1 << 30

// ## Any request
// It also gets the library's 256 MiB of memory.

pub const max_body = mib
pub const usual_time = 2m

// CPU time is counted at a stretch, between two waits. One claim or settlement can cover hundreds
// of thousands of slots.
pub const usual_cpu = 2s

// A large proposal or a crowded claim can take this long between two statements.
const long_cpu = 20s

// The database ends a transaction that's silent for this long. That leaves room for the longest
// stretch on a busy machine.
pub const idle_transaction = long_cpu * 3

// ## Claims

// A target may have millions of companies, whose rows are all loaded.
const family_memory = gib

// One page of reservations can have a thousand claims that each cover all that was asked for.
pub const registering = Options { memory: family_memory, cpu: long_cpu }

// A grown claim may have millions of sites. A request to extend it loads the ids of them all.
pub const reading_a_claim = Options { memory: family_memory }

// A withdrawal updates every slot that the claim protects, at about a million in 45 seconds.
const withdrawal_time = 10m
pub const withdrawing = Options { time_limit: withdrawal_time }

// An approval writes as many rows. It gets twice as long, so that any claim that can be withdrawn
// can be extended.
pub const approving = Options { time_limit: withdrawal_time * 2 }

// ## Acquisitions

const proposal_memory = 2 * gib

// A request that has time to spare still gives up on working out a proposal after this long.
pub const proposal_time = usual_time

// The largest proposal, with the most free slots, takes nearly two minutes more to save.
const settlement_time = 10m

// Saving a proposal takes more memory than making it, so recording gets less than answering.
pub const recording = Options { memory: proposal_memory / 2, cpu: long_cpu }

pub const reading_a_proposal = Options { memory: proposal_memory, cpu: long_cpu }

pub const accepting = Options {
  memory: proposal_memory,
  cpu: long_cpu,
  time_limit: settlement_time,
}

// Later claims can grow a proposal without end, and its slots stay reserved until it's answered. So
// a request to decline has to outlast its own attempt to work the proposal out.
pub const declining_in_full = tasks.Limits { memory: proposal_memory, cpu: :per_slice(long_cpu) }

pub const declining = Options {
  memory: proposal_memory,
  cpu: long_cpu * 2,
  time_limit: settlement_time,
}
