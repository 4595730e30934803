// The one route that needs no account: opening a link. listing_memory.stet says when its listing
// gets 503.
import error
import json { Json }
import sha256
import server/http { Anyone, Attempt, Response }
import server/rate
import server/rules
import server/saved_state { Tx }
import server/verbs { Verbs }
import ./links { Link, TokenHash }
import ./listing_memory
import ./sharing
import ./sights { SightKey }
import ./state { State, database }
import ./tree
import ./views { ItemView }

// It's a POST, so that a chat app or a mail scanner that fetches a link can't use it up.
pub fn add_routes(edit router: http.Router<Text>) {
  // A listing may have all of a member's items.
  router.with(http.Options { cpu: 2s }, group => group.write("POST /open/:token", open))
}

type Openings {}
Openings is http.Limit { rate = rate.Rate { name: "openings", n: 120, per: 1m } }

// The shared folder's parent is left out, since it's outside the link.
data Listing is Json {
  id: Text,
  name: Text,
  expires_at: Moment,
  openings_left: Int,
  items: List<ItemView>,
}

fn open(_: Anyone<Openings>, token: Str) -> Attempt<Response> {
  token_hash = sha256.sha256(token)
  listing_memory.run_visit(max_bytes => save_visit(token_hash, max_bytes))
}

// This isn't a `database.write`, which would replay a listing for a repeated idempotency key, past
// the link's limit and even after it has ended.
fn save_visit(token_hash: TokenHash, max_bytes: Int) -> Attempt<Response> {
  database.change(rules.no_caller(), (state, tx) => {
    (owner, id) = find_link(state, tx, token_hash)
    visited = visit(edit state, owner, id, tx.now)

    // A visit that ends the link has to be saved even on a full server.
    if sharing.link(state, owner, id).ending is not none { tx.allow_when_full() }

    match take visited {
      :passed(listed) => Attempt.passed(listing_memory.admit(http.json_of(200, listed), max_bytes))
      :refused(refusal) => :refused(refusal)
    }
  })
}

// Returns the owner and the id of the link that has this token.
fn find_link(state: State, tx: Tx, token_hash: TokenHash) -> (Text, Text) {
  ((owner, id), _) = error.found(state.links.find(it => it.token, token_hash))

  // An owner who has left keeps their rows for a while.
  if tx.members.get(owner) is none { fail error.not_found() }
  (owner, id)
}

fn visit(edit state: State, owner: Str, id: Str, now: Moment) -> Attempt<Listing> {
  // The reply is made from the link and the items that it shows, so it can't tell of any other.
  claim if succeeds and result is :passed(sent) {
    (old state).links.row((owner, id)) is some(link)
      and sent == listing(
        link,
        views.items((old state).tree, owner, sharing.shown_items(old state, owner, id, link.terms)),
      )
  }

  // Each listing uses one opening, and only the last one ends the link.
  claim if succeeds and result is :passed(_) { sharing.is_opened_once(old state, state, owner, id) }

  // It's refused just if the link has ended or its folder is in the trash.
  claim if (old state).is_valid_link(owner, id)
      and (old state).links.row((owner, id)) is some(link) {
    (succeeds and result is :passed(_))
      == (link.is_live(now) and not (old state).tree.is_under(owner, tree.trash, link.terms.folder))
  }

  // A refusal says no more than that. In a valid State, no live link lacks its folder.
  claim if fails refusal and (old state).links.row((owner, id)) is some(link) {
    lacks_folder = (old state).tree.parent_of(owner, link.terms.folder) is none
    identical(refusal, sharing.gone(link.ending_at(now))) or (link.is_live(now) and lacks_folder)
  }

  // A change that fails saves nothing, so the one refusal that has to be saved is returned.
  claim (succeeds and result is :refused(_)) == sharing.has_run_out(old state, owner, id, now)

  // Once a visitor is told that the link has run out, it never works again, whatever the clock
  // says.
  claim if succeeds and result is :refused(refusal) {
    (old state).links.row((owner, id)) is some(link)
      and identical(refusal, sharing.gone(link.ending_at(now)))
      and state.links.row((owner, id)) is some(saved)
      and saved.openings == link.openings
      and every time: Moment { not saved.is_live(time) }
  }

  // No list changes, except that a link which it ends starts to be swept.
  claim every key: SightKey {
    state.sights.rows.row(key) == (old state).sights.rows.row(key)
      or (state.sights.rows.row(key) is none and not state.is_unended(key.0, key.1))
  }

  link = sharing.link(state, owner, id)
  if link.ending is none and not link.is_live(now) {
    sharing.end(edit state, owner, id, :expired, now)
    return :refused(sharing.gone(link.ending_at(now)))
  }

  shown = sharing.open(edit state, owner, id, now)
  :passed(listing(link, views.items(state.tree, owner, shown)))
}

// `link` is as it was before this opening, and `shown` begins with its folder.
fn listing(link: Link, take shown: List<ItemView>) -> Listing {
  var items = shown
  folder = items.remove(0)
  Listing {
    id: folder.id,
    name: folder.name,
    expires_at: link.terms.expires_at,
    openings_left: link.terms.max_openings - link.openings - 1,
    items,
  }
}
