// The life of a link: making it, and what it shows.
import error
import ./links { Link, Terms }
import ./state { State }
import ./tree

pub fn share(edit state: State, owner: Str, id: Str, take link: Link, now: Moment) {
  Terms { folder, depth, expires_at, .. } = link.terms
  if expires_at <= now {
    fail error.bad_request("expires_at has to be in the future.")
  }

  if folder == tree.root {
    fail error.conflict("The root can't be shared.", code: "is_root")
  }

  state.tree.check_folder(owner, folder)

  state.sights.start_link(owner, id, state.tree.walk(owner, folder, depth, _ => true))
  state.links.insert((owner, id), link)
}

// Someone else's link gets 404, as if it didn't exist.
pub fn link(state: State, owner: Str, id: Str) -> Link { error.found(state.links.get((owner, id))) }

// The ids of what a link shows: its folder first, and each item after its parent.
pub fn shown_items(state: State, owner: Str, id: Str, terms: Terms) -> List<Text> {
  state.tree.walk(owner, terms.folder, terms.depth, item => state.sights.shows(owner, id, item))
}
