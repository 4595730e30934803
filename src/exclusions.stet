// Hiding items from a link that already exists.
import error
import ./reach
import ./sharing
import ./state { State }
import ./tree

// Excludes items from a link wherever they are, and takes all that they hide off its list.
pub fn exclude(edit state: State, owner: Str, link: Str, items: Set<Text>, now: Moment) {
  claim succeeds == can_exclude(old state, owner, link, items, now)
  claim if fails { identical(state, old state) }
  claim sharing.changes_only_list(old state, state, owner, link)

  // It excludes just these, and lifts nothing.
  claim if succeeds {
    every item: Text {
      (state.sight(owner, link, item) == :excluded)
        == (items.has(item) or (old state).sight(owner, link, item) == :excluded)
    }
  }

  // All else is as it was or is forgotten. So nothing new shows, and an item that did show takes no
  // more of the quota.
  claim every item: Text {
    items.has(item)
      or state.sight(owner, link, item) is none
      or state.sight(owner, link, item) == (old state).sight(owner, link, item)
  }

  claim if succeeds and (old state).is_valid() { state.is_valid() } by {
    state.the_rest_stays_valid(old state)
  }

  terms = sharing.live_terms(state, owner, link, now)
  if items.is_empty() { return }
  if not items.all(item => state.tree.items.has((owner, item))) { fail error.not_found() }

  holders = state.tree.distances_above(owner, terms.folder)
  prove every item: Text {
    holders.has(item) == state.tree.is_under(owner, item, terms.folder)
  } by {
    tree.path_has_all_above(state.tree, owner, terms.folder, holders, item)
  }

  if items.any(item => holders.has(item)) {
    fail error.conflict("That is the link's folder, or holds it.", code: "holds_link_folder")
  }

  // Two walks of the link cost the same however many items are named, and however they're nested.
  listed = sharing.shown_items(state, owner, link, terms)
  state.sights.exclude(owner, link, items)
  spec marked = state.reach(owner, link)
  prove every item: Text {
    if marked.has(terms.folder, terms.depth, item) {
      (old state).reach(owner, link).has(terms.folder, terms.depth, item)
    }
  } by {
    reach.excluding_more((old state).reach(owner, link), marked, terms.folder, terms.depth, item)
  }

  kept = Set.of(sharing.shown_under(state, owner, link, terms.folder, terms.depth))
  hidden = listed.filter(item => not kept.has(item) and not items.has(item))
  state.sights.forget(owner, link, hidden)
  prove every item: Text {
    state.reach(owner, link).has(terms.folder, terms.depth, item)
      == marked.has(terms.folder, terms.depth, item)
  } by {
    reach.same_reach(state.reach(owner, link), marked, terms.folder, terms.depth, item)
  }

  prove if (old state).is_valid() { state.is_valid_link(owner, link) }
}

// The link is live, and each item is the owner's, and neither is the link's folder nor holds it.
spec fn can_exclude(state: State, owner: Str, link: Str, items: Set<Text>, now: Moment) -> Bool {
  state.links.row((owner, link)) is some(found) and found.is_live(now) and every item in items {
    state.tree.parent_of(owner, item) is not none
      and not state.tree.is_under(owner, item, found.terms.folder)
  }
}
