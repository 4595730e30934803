// How an owner's change that ends a link is saved, even while the server's memory is short.
import error
import server/http { Request, Response, SignedIn }
import server/saved_state { Edit }
import ./state { State, database }

// Like `database.write`, for a small change that's harmless to repeat. If it doesn't fit, it's made
// again in the store's reserve, without its idempotency key. The store may refuse to keep a key
// even there, and strangers could use up the reserve with theirs.
pub fn write(request: Request, caller: SignedIn<Text>, change: Edit<State, Response>) -> Response {
  database.write(request, caller, change) catch error.Error { status: 507, .. } {
    database.change(caller, (state, tx) => {
      tx.allow_when_full()
      change(edit state, edit tx)
    })
  }
}
