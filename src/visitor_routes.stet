// The one route that needs no account: opening a link.
import error
import json { Json }
import sha256
import server/http { Anyone, Attempt, Response }
import server/rate
import server/rules
import server/verbs { Verbs }
import ./full_server
import ./links { Link, TokenHash }
import ./sharing
import ./state { State, database }
import ./tree
import ./views { ItemView }

// It's a POST, so that a chat app or a mail scanner that fetches a link can't use it up.
pub fn add_routes(edit router: http.Router<Text>) {
  // A listing may have all of a member's items.
  router.with(http.Options { cpu: 2s }, group => group.write("POST /open/:token", open))
}

type Openings {}
Openings is http.Limit { rate = rate.Rate { name: "openings", n: 120, per: 1m } }

// The shared folder's parent is left out, since it's outside the link.
data Listing is Json {
  id: Text,
  name: Text,
  expires_at: Moment,
  openings_left: Int,
  items: List<ItemView>,
}

// This isn't a `database.write`, which would replay a listing for a repeated idempotency key, past
// the link's limit and even after it has ended.
fn open(_: Anyone<Openings>, token: Str) -> Attempt<Response> {
  token_hash = sha256.sha256(token)
  max_bytes = max_listing_bytes()
  match full_server.catching_stops(() => save_visit(token_hash, max_bytes)) {
    :passed(listed) => :passed(unshared_if_room(listed))
    :refused(refusal) => :refused(refusal)
  }
}

// Unread listings mustn't take the last fifth of memory, or nobody could end a link. Small ones may
// have a little of it, and a tiny one takes less than its connection does.
fn max_listing_bytes() -> Int {
  max(max(full_server.room_below(80), full_server.room_below(85) / 100), 4_096)
}

fn save_visit(token_hash: TokenHash, max_bytes: Int) -> Attempt<Response> {
  database.change(rules.no_caller(), (state, tx) => {
    ((owner, id), _) = error.found(state.links.find(it => it.token, token_hash))

    // An owner who has left keeps their rows for a while.
    if tx.members.get(owner) is none { fail error.not_found() }

    visited = visit(edit state, owner, id, tx.now)
    if sharing.link(state, owner, id).ending is not none { tx.allow_when_full() }

    // A large listing may not fit in memory. If it's encoded in the change, that uses no opening.
    // It's shared, because the store copies a change's result, and if memory ran out then, the
    // library couldn't tell whether the opening had been saved.
    match take visited {
      :passed(listed) => {
        response = http.json_of(200, listed)
        if body_of(response).size > max_bytes { fail full_server.low_on_memory() }
        Attempt.passed(response.shared())
      }
      :refused(refusal) => :refused(refusal)
    }
  })
}

// A shared body counts as stored data, so unread listings could make the server full. But the
// opening has been used by now, so a copy is made only if there's ample room for it, for the
// library's own, and for another visitor's listing.
fn unshared_if_room(take listed: Response) -> Response {
  body = body_of(listed)
  if 6 * body.size < full_server.room_below(60) { http.json(200, body) } else { listed }
}

fn body_of(listed: Response) -> Str { listed.bytes()?.utf8() else panic("a listing is JSON") }

fn visit(edit state: State, owner: Str, id: Str, now: Moment) -> Attempt<Listing> {
  // The reply is made from the link and the items that it shows, so it can't tell of any other.
  claim if succeeds and result is :passed(sent) {
    (old state).links.row((owner, id)) is some(link)
      and sent == listing(
        link,
        views.items((old state).tree, owner, sharing.shown_items(old state, owner, id, link.terms)),
      )
  }

  // Each listing uses one opening, and only the last one ends the link.
  claim if succeeds and result is :passed(_) { sharing.is_opened_once(old state, state, owner, id) }

  // It's refused just if the link has ended or its folder is in the trash.
  claim if (old state).is_valid_link(owner, id)
      and (old state).links.row((owner, id)) is some(link) {
    (succeeds and result is :passed(_))
      == (link.is_live(now) and not (old state).tree.is_under(owner, tree.trash, link.terms.folder))
  }

  // A refusal says no more than that. In a valid State, no live link lacks its folder.
  claim if fails refusal and (old state).links.row((owner, id)) is some(link) {
    lacks_folder = (old state).tree.parent_of(owner, link.terms.folder) is none
    identical(refusal, sharing.gone(link.ending_at(now))) or (link.is_live(now) and lacks_folder)
  }

  // A change that fails saves nothing, so the one refusal that has to be saved is returned.
  claim (succeeds and result is :refused(_)) == sharing.has_run_out(old state, owner, id, now)

  // Once a visitor is told that the link has run out, it never works again, whatever the clock
  // says.
  claim if succeeds and result is :refused(refusal) {
    (old state).links.row((owner, id)) is some(link)
      and identical(refusal, sharing.gone(link.ending_at(now)))
      and state.links.row((owner, id)) is some(saved)
      and saved.openings == link.openings
      and every time: Moment { not saved.is_live(time) }
  }

  link = sharing.link(state, owner, id)
  if link.ending is none and not link.is_live(now) {
    sharing.end(edit state, owner, id, :expired, now)
    return :refused(sharing.gone(link.ending_at(now)))
  }

  shown = sharing.open(edit state, owner, id, now)
  :passed(listing(link, views.items(state.tree, owner, shown)))
}

// `link` is as it was before this opening, and `shown` begins with its folder.
fn listing(link: Link, take shown: List<ItemView>) -> Listing {
  var items = shown
  folder = items.remove(0)
  Listing {
    id: folder.id,
    name: folder.name,
    expires_at: link.terms.expires_at,
    openings_left: link.terms.max_openings - link.openings - 1,
    items,
  }
}
