// Changes that are made while the server's memory is short.
import error
import runtime
import tasks
import server/http { Request, Response, SignedIn }
import server/saved_state { Edit }
import ./state { State, database }

// Like `database.write`, for a small change that's harmless to repeat. If it doesn't fit, it's made
// again in the store's reserve, without its idempotency key. The store may refuse to keep a key
// even there, and strangers could use up the reserve with theirs.
pub fn write(request: Request, caller: SignedIn<Text>, change: Edit<State, Response>) -> Response {
  database.write(request, caller, change) catch error.Error { status: 507, .. } {
    database.change(caller, (state, tx) => {
      tx.allow_when_full()
      change(edit state, edit tx)
    })
  }
}

// Runs `f` in a task of its own. If that runs out of memory before it has saved anything, the
// request goes on, and this fails with 503.
pub fn catching_stops<T: Copy + Owned>(f: concurrent fn() -> T fails error.Error) -> T {
  tasks.isolated(f) catch tasks.StopReport(stop) {
    failure = error.new(500, "a change was stopped")
    if stop.had_side_effect { fail failure.as_partly_done() }
    if stop.reason is not :memory { fail failure }
    fail low_on_memory()
  }
}

pub fn low_on_memory() -> error.Error {
  error.with_client_message(
    error.unavailable("memory is short"),
    "the service is low on memory right now",
  )
}

// How many more bytes can be used before this much of the memory limit is.
pub fn room_below(percent: Int) -> Int {
  match (runtime.read(:memory_limit), runtime.read(:memory)) {
    (some(limit), some(used)) => limit / 100 * percent - used
    else => Int.max_value()
  }
}
