// The one route that needs no account: opening a link.
import error
import json { Json }
import sha256
import server/http { Anyone }
import server/rate
import server/rules
import server/verbs { Verbs }
import ./sharing
import ./state { database }
import ./views { ItemView }

// It's a POST, so that a chat app or a mail scanner that fetches a link can't use it up.
pub fn add_routes(edit router: http.Router<Text>) {
  // A listing may have all of a member's items.
  router.with(http.Options { cpu: 2s }, group => group.write("POST /open/:token", open))
}

type Openings {}
Openings is http.Limit { rate = rate.Rate { name: "openings", n: 120, per: 1m } }

// The shared folder's parent is left out, since it's outside the link.
data Listing is Json {
  id: Text,
  name: Text,
  expires_at: Moment,
  openings_left: Int,
  items: List<ItemView>,
}

// This isn't a `database.write`, which would replay a listing for a repeated idempotency key, past
// the link's limit and even after it has ended.
fn open(_: Anyone<Openings>, token: Str) -> Listing {
  token_hash = sha256.sha256(token)
  database.change(rules.no_caller(), (state, tx) => {
    ((owner, id), _) = error.found(state.links.find(it => it.token, token_hash))
    shown = sharing.open(edit state, owner, id, tx.now)
    link = sharing.link(state, owner, id)
    Listing {
      id: link.terms.folder,
      name: state.tree.item(owner, link.terms.folder).name,
      expires_at: link.terms.expires_at,
      openings_left: link.terms.max_openings - link.openings,
      items: views.items(state.tree, owner, shown[1..]),
    }
  })
}
