// The one route by which a member changes when a link expires.
import json { Json }
import server/http { Request, Response, SignedIn }
import server/verbs { Verbs }
import ./sharing
import ./state { State, database }
import ./views { LinkView }

pub fn add_routes(edit router: http.Router<Text>) { router.write("PATCH /links/:id", patch) }

data NewExpiry is Json { expires_at: Moment }

fn patch(caller: SignedIn<Text>, request: Request, id: Str, body: NewExpiry) -> Response {
  database.write(request, caller, (state, tx) => {
    http.json_of(200, change_expiry(edit state, tx.user_id, id, body.expires_at, tx.now))
  })
}

fn change_expiry(
  edit state: State,
  owner: Str,
  id: Str,
  expires_at: Moment,
  now: Moment,
) -> LinkView {
  sharing.check_expiry(expires_at, now)

  // A link that has ended never works again, even if its expiry isn't saved yet.
  _ = sharing.live_terms(state, owner, id, now)
  state.set_expiry(owner, id, expires_at)
  views.link(id, sharing.link(state, owner, id), now)
}
