// The one route by which a member changes when a link expires.
import json { Json }
import server/http { Request, Response, SignedIn }
import server/saved_state { Tx }
import server/verbs { Verbs }
import ./audit
import ./full_server
import ./links { Link, Terms }
import ./sharing
import ./state { State, database }
import ./views { LinkView }

pub fn add_routes(edit router: http.Router<Text>) { router.write("PATCH /links/:id", patch) }

data NewExpiry is Json { expires_at: Moment }

fn patch(caller: SignedIn<Text>, request: Request, id: Str, body: NewExpiry) -> Response {
  audit.log_target(request, caller, id)
  current = database.state().links.get((caller.id, id))
  if current is some(link) and body.expires_at <= link.terms.expires_at {
    full_server.write(request, caller, (state, tx) => reply(edit state, tx, id, body))
  } else {
    // An extension isn't harmless to repeat, so it's never saved without its idempotency key.
    database.write(request, caller, (state, tx) => reply(edit state, tx, id, body))
  }
}

fn reply(edit state: State, tx: Tx, id: Str, body: NewExpiry) -> Response {
  http.json_of(200, change_expiry(edit state, tx.user_id, id, body.expires_at, tx.now))
}

fn change_expiry(
  edit state: State,
  owner: Str,
  id: Str,
  expires_at: Moment,
  now: Moment,
) -> LinkView {
  claim succeeds == (expires_at > now and (old state).is_live(owner, id, now))
  claim if fails { identical(state, old state) }

  // The link gets that expiry, and the reply describes it as it now is.
  claim if succeeds {
    (old state).links.row((owner, id)) is some(was)
      and state.links.row((owner, id)) is some(saved)
      and saved == Link { ..was, terms: Terms { ..was.terms, expires_at } }
      and result == views.link(id, saved, now)
  }

  // It's live until the new time, whatever the old one was.
  claim if succeeds {
    every time: Moment { state.is_live(owner, id, time) == (time < expires_at) }
  }

  // No link is revived, and none stops at once.
  claim every member: Text, link: Text {
    state.is_live(member, link, now) == (old state).is_live(member, link, now)
  }

  claim sharing.changes_only_link(old state, state, owner, id)
  claim identical(state.sights, (old state).sights) and identical(state.lifts, (old state).lifts)
  claim if succeeds and (old state).is_valid() { state.is_valid() }

  sharing.check_expiry(expires_at, now)

  // A link that has ended never works again, even if its expiry isn't saved yet.
  _ = sharing.live_terms(state, owner, id, now)
  state.set_expiry(owner, id, expires_at)
  sharing.view(state, owner, id, now)
}
