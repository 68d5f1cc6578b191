// A kind of route for a change that has to go through even if it's too large to do in full. Running
// out of memory or CPU time skips every `catch`, so a handler can't see to that by itself.
import error
import json
import tasks
import type_parts
import server/db { Tx }
import server/http { Input, Staff }
import server/marks
import server/repeats
import server/row_ids
import server/verbs

type Router = http.Router<Text>
type Manager = Staff<Text>

pub type Attempt = in_full | fallback

// Like `router.change`, for managers, but the handler is told which attempt this is. If the one in
// full goes over `limits`, or would get 500 for any other reason, it's rolled back, and the
// fallback is run in a new transaction.
pub inline fn change<A: record of Input, O: row_ids.Searchable + verbs.Outcome of db.Recorded>(
  edit router: Router,
  route: Route<A>,
  limits: tasks.Limits,
  handler: pure fn(
    Manager,
    edit Tx,
    Attempt,
    ..A,
  ) -> O fails error.Error | json.Error allowing marks.InTx,
) {
  from handler

  use = router.use_of_keys<O>(:optional)
  router.writes(route.planned, call => {
    if_it_fits(limits, () => run<A, O>(call, use, :in_full, handler))
      else run<A, O>(call, use, :fallback, handler)
  })
}

inline fn run<A: record of Input, O: row_ids.Searchable + verbs.Outcome of db.Recorded>(
  call: http.Call<Manager>,
  use: repeats.Use,
  attempt: Attempt,
  handler: pure fn(
    Manager,
    edit Tx,
    Attempt,
    ..A,
  ) -> O fails error.Error | json.Error allowing marks.InTx,
) -> http.Response {
  key = repeats.key_sent(call, use)
  verbs.change_once<Router, Manager, A, O>(call, key, use, (manager, tx) => {
    handler(manager, edit tx, attempt, ..call.inputs<A>())
  })
}

inline fn if_it_fits(
  limits: tasks.Limits,
  work: concurrent fn() -> http.Response fails error.Error | json.Error,
) -> http.Response? {
  tasks.isolated(limits, count_nested: false, work) catch e {
    match e {
      // If other requests had most of the server's memory, it may fit when it's sent again.
      tasks.StopReport(stop) if stop.out_of_shared_memory or stop.reason is :canceled | :shutdown =>
        fail error.unavailable("it was stopped by {stop.reason}")
      error.Error(failure) if failure.status != 500 => fail failure
      else => {
        Log.line("a change falls back to its plain form: {e}")
        return none
      }
    }
  }
}

// A method and a path, which is checked against the handler's inputs when the program is built.
pub type Route<A> { planned: read http.Planned<http.Writes, Manager> }

pub Route<A: record of Input> is FromLiteral<()> {
  fn plan(pieces: [Str], _known: [type_parts.Nothing?]) -> http.Planned<http.Writes, Manager>
      fails type_parts.Refused {
    http.plan<http.Writes, Text, Manager>(pieces[0], [], http.taken_by<A>)
  }

  fn fill(plan: http.Planned<http.Writes, Manager>, .._holes: ()) -> Route<A> {
    Route { planned: plan }
  }
}
