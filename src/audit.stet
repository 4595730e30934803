// Names the item or link that a write is about in the log, so that it can be repeated after a
// restore from a backup.
import server/http { Request, SignedIn }
import ./state { database }

// Call it before the write. An id that isn't one of the caller's may be a token, so it's left out.
pub fn log_target(request: Request, caller: SignedIn<Text>, id: Str) {
  saved = database.state()
  if saved.tree.items.has((caller.id, id)) or saved.links.has((caller.id, id)) {
    Log.line(
      "audit: target {request.audit_id()} {request.method} {request.route_for_log()} caller {caller.id} on {id}"
    )
  }
}
