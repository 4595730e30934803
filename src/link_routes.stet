// The routes by which a member works with their links.
part privacy

import error
import format { Flat }
import json { Json }
import server/auth
import server/http { Created, Reply, Request, Response, SignedIn }
import server/jobs
import server/saved_state { Tx }
import server/verbs { Verbs }
import ./audit
import ./exclusions
import ./full_server
import ./links { Link, Positive, Recipient, Terms }
import ./route_options
import ./sharing
import ./state { State, database }
import ./views { ItemView, LinkView, Paging }

pub fn add_routes(edit router: http.Router<Text>) {
  router.read("GET /links", list)
  router.read("GET /links/:id", show)
  router.write("POST /links/:id/withdraw", withdraw)
  router.write("DELETE /links/:id", delete)
  router.background(() => jobs.when_due(database, s => s.links.times(it => it.expires), expire))

  // This may look at every item that a member's links show.
  router.with(http.Options { cpu: 5s }, group => group.read("GET /items/:id/links", list_showing))

  // A new link may exclude nearly all of a member's items.
  router.with(route_options.many_items, group => { group.write("POST /links", create) })
}

data LinkPage is Json { links: List<LinkView>, next: Text? }

fn list(caller: SignedIn<Text>, request: Request, paging: Paging) -> LinkPage {
  now = Clock.now()
  database.read(request, state => page_of(state, caller.id, paging, now))
}

fn page_of(state: State, member: Str, paging: Paging, now: Moment) -> LinkPage {
  claim if succeeds {
    every view in result.links {
      state.links.row((member, view.id)) is some(own) and view == views.link(view.id, own, now)
    }
  }

  rows = state.links.all().under(member)
  page = rows.page(paging.from, paging.limit, ((_, id), link) => views.link(id, link, now))
  LinkPage { links: page.items, next: page.next }
}

// A link, and how many items it shows of the one that was asked about and those inside it.
data Showing is Json { link: Flat<LinkView>, shows: Int }
data ShowingPage is Json { links: List<Showing>, next: Text? }

fn list_showing(caller: SignedIn<Text>, request: Request, id: Str, paging: Paging) -> ShowingPage {
  now = Clock.now()
  database.read(request, state => showing_page_of(state, caller.id, id, paging, now))
}

fn showing_page_of(
  state: State,
  member: Str,
  item: Str,
  paging: Paging,
  now: Moment,
) -> ShowingPage {
  state.tree.check_exists(member, item)
  inside = Set.of(state.tree.subtree(member, item))
  rows = state.links.all().under(member)
  page = rows.page<Showing>(paging.from, paging.limit, ((_, id), link) => {
    showing(state, member, id, link, inside, now)
  })

  ShowingPage { links: page.items, next: page.next }
}

// It counts in the listing that a visitor would get, so that the two can't disagree.
fn showing(
  state: State,
  member: Str,
  id: Str,
  link: Link,
  items: Set<Text>,
  now: Moment,
) -> Showing? {
  // A link is listed just if it's live and shows one of the items.
  claim (result is not none)
    == (link.is_live(now)
      and any seen in sharing.shown_items(state, member, id, link.terms) { items.has(seen) })

  // `visit` claims that a visitor is sent these same `shown_items`.
  claim if result is some(sent) {
    sent.link.value == views.link(id, link, now)
      and sent.shows
        == sharing.shown_items(state, member, id, link.terms).count(seen => items.has(seen))
  }

  if not link.is_live(now) { return none }
  shows = sharing.shown_items(state, member, id, link.terms).count(item => items.has(item))
  if shows == 0 { none } else { Showing { link: Flat(views.link(id, link, now)), shows } }
}

data LinkDetail is Json { link: LinkView, items: List<ItemView>, excluded: List<ItemView> }

// Lets the owner see what a visitor would, without using an opening.
fn show(caller: SignedIn<Text>, request: Request, id: Str) -> LinkDetail {
  now = Clock.now()
  database.read(request, state => detail_of(state, caller.id, id, now))
}

fn detail_of(state: State, member: Str, id: Str, now: Moment) -> LinkDetail {
  // It lists items just if a visitor would get in now, and then the ones that they would be sent.
  claim if succeeds {
    state.links.row((member, id)) is some(found)
      and if found.is_live(now) {
        result.items
          == views.items(state.tree, member, sharing.shown_items(state, member, id, found.terms))
      } else {
        result.items.is_empty()
      }
  }

  claim if succeeds {
    every item: Text {
      (any view in result.excluded { view.id == item })
        == (state.is_live(member, id, now) and state.sight(member, id, item) == :excluded)
    }
  }

  link = sharing.link(state, member, id)
  view = views.link(id, link, now)

  // A link's rows can outlast it.
  if not link.is_live(now) { return LinkDetail { link: view, items: [], excluded: [] } }

  LinkDetail {
    link: view,
    items: views.items(state.tree, member, sharing.shown_items(state, member, id, link.terms)),
    excluded: views.items(state.tree, member, state.sights.exclusions(member, id)),
  }
}

// No limit has a default, so a link is never wider than its owner said.
data NewLink is Json {
  folder: Text,
  recipient: Recipient,
  expires_at: Moment,
  depth: Positive,
  max_openings: Positive,
  exclude: List<Text> = [],
}

fn create(caller: SignedIn<Text>, request: Request, new: NewLink) -> Response {
  NewLink { folder, recipient, expires_at, depth, max_openings, exclude } = new
  (id, token) = (links.new_id(), auth.new_token())
  terms = Terms { folder, recipient, expires_at, depth, max_openings }
  token_hash = token.hash
  excluded = Set.of(exclude)
  response = database.write(request, caller, (state, tx) => {
    sharing.share(edit state, tx.user_id, id, terms, token_hash, tx.now)
    exclusions.exclude(edit state, tx.user_id, id, excluded, tx.now)
    Created(sharing.view(state, tx.user_id, id, tx.now)).respond()
  })

  response.with_token("token", token)
}

fn withdraw(caller: SignedIn<Text>, request: Request, id: Str) -> Response {
  audit.log_target(request, caller, id)
  full_server.write(request, caller, (state, tx) => {
    sharing.end(edit state, tx.user_id, id, :withdrawn, tx.now)
    http.json_of(200, sharing.view(state, tx.user_id, id, tx.now))
  })
}

fn delete(caller: SignedIn<Text>, request: Request, id: Str) -> Response {
  audit.log_target(request, caller, id)
  full_server.write(request, caller, (state, tx) => {
    sharing.delete(edit state, tx.user_id, id)
    http.empty(204)
  })
}

// Each use of a link checks its expiry. Saving it too makes it final, and frees the link's quota.
fn expire(edit state: State, edit tx: Tx, key: (Text, Text)) {
  tx.allow_when_full()
  sharing.end(edit state, key.0, key.1, :expired, tx.now)
}
