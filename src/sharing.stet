// The life of a link: making it, opening it and ending it.
import error
import ./links { Ending, Link, Terms }
import ./state { State }
import ./tree

pub fn share(edit state: State, owner: Str, id: Str, take link: Link, now: Moment) {
  Terms { folder, depth, expires_at, .. } = link.terms
  if expires_at <= now {
    fail error.bad_request("expires_at has to be in the future.")
  }

  if folder == tree.root {
    fail error.conflict("The root can't be shared.", code: "is_root")
  }

  state.tree.check_folder(owner, folder)

  state.sights.start_link(owner, id, state.tree.walk(owner, folder, depth, _ => true))
  state.links.insert((owner, id), link)
}

// Someone else's link gets 404, as if it didn't exist.
pub fn link(state: State, owner: Str, id: Str) -> Link { error.found(state.links.get((owner, id))) }

// The ids of what a link shows: its folder first, and each item after its parent.
pub fn shown_items(state: State, owner: Str, id: Str, terms: Terms) -> List<Text> {
  state.tree.walk(owner, terms.folder, terms.depth, item => state.sights.shows(owner, id, item))
}

// Counts one opening, and returns the ids of what the visitor may see.
pub fn open(edit state: State, owner: Str, id: Str, now: Moment) -> List<Text> {
  // It opens exactly when the link is live and may show its folder.
  claim succeeds
    == ((old state).links.row((owner, id)) is some(was)
      and was.ending is none
      and now < was.terms.expires_at
      and was.openings < was.terms.max_openings
      and (old state).sights.rows.row((owner, id, was.terms.folder)) == :shown)

  claim if succeeds {
    (old state).links.row((owner, id)) is some(was)
      and state.links.row((owner, id)) is some(counted)
      and counted.openings == was.openings + 1
  }

  claim if succeeds {
    every item in result { (old state).sights.rows.row((owner, id, item)) == :shown }
  }

  opened = link(state, owner, id)
  if opened.ending_at(now) is some(ending) {
    fail error.new(410, "This link no longer works.", code: "{ending}")
  }

  shown = shown_items(state, owner, id, opened.terms)
  if shown.is_empty() {
    fail error.new(410, "This link's folder isn't available.", code: "unavailable")
  }

  openings = opened.openings + 1
  state.links.put((owner, id), Link { ..opened, openings })
  if openings == opened.terms.max_openings { end(edit state, owner, id, :used_up, now) }
  shown
}

// A link keeps its first ending. It also forgets its items, so there's nothing left to revive.
pub fn end(edit state: State, owner: Str, id: Str, ending: Ending, now: Moment) {
  ended = link(state, owner, id)
  state.links.put((owner, id), Link { ..ended, ending: ended.ending_at(now) else ending })
  state.sights.remove_link(owner, id)
}

pub fn end_expired(edit state: State, owner: Str, now: Moment) {
  claim every key: (Text, Text, Text) {
    if state.sights.rows.row(key) == :shown { (old state).sights.rows.row(key) == :shown }
  }

  for (_, id) in state.links.all().under(owner).keys() {
    each = link(state, owner, id)
    if each.ending is none and not each.is_live(now) { end(edit state, owner, id, :expired, now) }
  }
}

pub fn delete(edit state: State, owner: Str, id: Str) {
  _ = link(state, owner, id)
  state.links.remove((owner, id))
  state.sights.remove_link(owner, id)
}
