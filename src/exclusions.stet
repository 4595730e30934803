// Hiding items from a link that already exists.
import error
import ./sharing
import ./state { State }

// Excludes items from a link wherever they are, and takes all that they hide off its list.
pub fn exclude(edit state: State, owner: Str, link: Str, items: Set<Text>, now: Moment) {
  terms = sharing.live_terms(state, owner, link, now)
  if items.is_empty() { return }
  if not items.all(item => state.tree.items.has((owner, item))) { fail error.not_found() }

  holders = state.tree.distances_above(owner, terms.folder)
  if items.any(item => holders.has(item)) {
    fail error.conflict("That is the link's folder, or holds it.", code: "holds_link_folder")
  }

  // Two walks of the link cost the same however many items are named, and however they're nested.
  listed = sharing.shown_items(state, owner, link, terms)
  state.sights.exclude(owner, link, items)
  kept = Set.of(sharing.shown_items(state, owner, link, terms))
  state.sights.forget(
    owner,
    link,
    listed.filter(item => not kept.has(item) and not items.has(item)),
  )
}
