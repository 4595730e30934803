// The life of a link: making it, opening it and ending it.
import error
import ./links { Ending, Link, Terms, TokenHash }
import ./reach
import ./sights { SightKey }
import ./state { State }
import ./sweeping
import ./tree
import ./views { LinkView }

pub fn share(
  edit state: State,
  owner: Str,
  id: Str,
  terms: Terms,
  token_hash: TokenHash,
  now: Moment,
) {
  claim succeeds
    == (terms.expires_at > now
      and terms.folder != tree.root
      and (old state).tree.can_hold(owner, terms.folder))

  // It makes one new link, and touches no other link or list.
  claim if succeeds {
    (old state).links.row((owner, id)) is none
      and state.links.row((owner, id)) == Link { terms, token_hash }
  }

  claim changes_only_link(old state, state, owner, id)
  claim if succeeds and (old state).is_valid() { state.is_valid() } by {
    state.the_rest_stays_valid(old state)
  }

  Terms { folder, depth, expires_at, .. } = terms
  check_expiry(expires_at, now)
  if folder == tree.root {
    fail error.conflict("The root can't be shared.", code: "is_root")
  }

  state.tree.check_folder(owner, folder)

  inside = state.tree.walk(owner, folder, depth, _ => true)
  state.sights.start_link(owner, id, inside)
  state.links.insert((owner, id), Link { terms, token_hash })

  spec reached = state.reach(owner, id)
  proof reach.walk_finds_all(reached, folder, depth, inside)
  prove every item in inside { reached.has(folder, depth, item) } by {
    reach.walk_finds_only(reached, folder, depth, inside, item)
  }

  prove if (old state).is_valid() { state.is_valid_link(owner, id) }
}

pub fn check_expiry(expires_at: Moment, now: Moment) {
  if expires_at <= now {
    fail error.bad_request("expires_at has to be in the future.")
  }
}

// Someone else's link gets 404, as if it didn't exist.
pub fn link(state: State, owner: Str, id: Str) -> Link { error.found(state.links.get((owner, id))) }

// How a reply describes one of the owner's links, as it is now.
pub fn view(state: State, owner: Str, id: Str, now: Moment) -> LinkView {
  views.link(id, link(state, owner, id), now)
}

// The terms of a link whose exclusions and expiry can still be changed.
pub fn live_terms(state: State, owner: Str, id: Str, now: Moment) -> Terms {
  claim succeeds == state.is_live(owner, id, now)
  claim if succeeds { state.links.row((owner, id))?.terms == result }

  found = link(state, owner, id)
  if not found.is_live(now) {
    fail error.conflict("That link has ended.", code: "link_ended")
  }

  found.terms
}

// The ids of what a link shows: its folder first, and each item after its parent.
pub fn shown_items(state: State, owner: Str, id: Str, terms: Terms) -> List<Text> {
  // Each is in the folder now, within the depth, and neither excluded nor in an excluded folder.
  // That holds even if the link's list is wrong.
  claim every item in result {
    state.sight(owner, id, item) == :shown
      and state.reach(owner, id).has(terms.folder, terms.depth, item)
  }

  claim if state.is_in_step(owner, id) and state.links.row((owner, id))?.terms == terms {
    every item: Text {
      result.has(item) == state.reach(owner, id).should_show(state.links, item)
    }
  }

  claim result.is_empty() == (state.sight(owner, id, terms.folder) != :shown)
  claim if not result.is_empty() { result[0] == terms.folder }

  shown_under(state, owner, id, terms.folder, terms.depth)
}

// The part of a link's list that's at most `levels` below `top`.
pub fn shown_under(state: State, owner: Str, id: Str, top: Str, levels: Int) -> List<Text> {
  spec reached = state.reach(owner, id)
  spec lists_all = every item: Text {
    if reached.has(top, levels, item) { state.sight(owner, id, item) == :shown }
  }

  claim every item in result {
    state.sight(owner, id, item) == :shown and reached.has(top, levels, item)
  }

  claim if lists_all {
    every item: Text { result.has(item) == reached.has(top, levels, item) }
  }

  claim result.is_empty() == (levels < 0 or state.sight(owner, id, top) != :shown)
  claim if not result.is_empty() { result[0] == top }

  found = state.tree.walk(owner, top, levels, item => state.sights.shows(owner, id, item))
  prove every item in found { reached.has(top, levels, item) } by {
    reach.walk_finds_only(reached, top, levels, found, item)
  }

  prove if lists_all {
    every item: Text {
      if reached.has(top, levels, item) { found.has(item) }
    }
  } by {
    reach.walk_finds_all(reached, top, levels, found)
  }

  found
}

// Counts one opening, and returns the ids of what the visitor may see.
pub fn open(edit state: State, owner: Str, id: Str, now: Moment) -> List<Text> {
  // It opens exactly when the link is live and may show its folder.
  claim succeeds
    == ((old state).links.row((owner, id)) is some(was)
      and was.ending is none
      and now < was.terms.expires_at
      and was.openings < was.terms.max_openings
      and (old state).sights.rows.row((owner, id, was.terms.folder)) == :shown)

  claim if succeeds { is_opened_once(old state, state, owner, id) }
  claim if succeeds {
    (old state).links.row((owner, id)) is some(was)
      and result == shown_items(old state, owner, id, was.terms)
  }

  // A refusal says why the link doesn't work, and nothing else.
  claim if fails refusal and (old state).links.row((owner, id)) is some(was) {
    identical(refusal, gone(was.ending_at(now)))
  }

  claim changes_only_link(old state, state, owner, id) and only_removes_sights(old state, state)
  claim if succeeds and (old state).is_valid() { state.is_valid() }

  claim if fails { identical(state, old state) }

  opened = link(state, owner, id)
  if opened.ending_at(now) is some(ending) { fail gone(ending) }
  shown = shown_items(state, owner, id, opened.terms)
  if shown.is_empty() { fail gone(none) }

  openings = opened.openings + 1
  state.links.put((owner, id), Link { ..opened, openings })
  proof state.the_rest_stays_valid(old state)
  if openings == opened.terms.max_openings { end(edit state, owner, id, :used_up, now) }
  shown
}

// What a visitor is told of a link that has ended, or else has its folder in the trash.
pub fn gone(ending: Ending?) -> error.Error {
  match ending {
    some(reason) => error.new(410, "This link no longer works.", code: "{reason}")
    none => error.new(410, "This link's folder isn't available.", code: "unavailable")
  }
}

// A link keeps its first ending.
pub fn end(edit state: State, owner: Str, id: Str, ending: Ending, now: Moment) {
  claim if (old state).links.row((owner, id)) is not none {
    succeeds and is_ended(old state, state, owner, id, ending, now)
  } else {
    fails refusal and identical(refusal, error.not_found()) and identical(state, old state)
  }

  // Whatever the clock says later, the link doesn't work.
  claim if succeeds {
    state.links.row((owner, id)) is some(saved) and every time: Moment { not saved.is_live(time) }
  }

  claim changes_only_link(old state, state, owner, id)
  claim only_removes_sights(old state, state) and removes_few_sights(old state, state)
  claim if succeeds and (old state).is_valid() { state.is_valid() } by {
    state.the_rest_stays_valid(old state)
  }

  ended = link(state, owner, id)
  state.links.put((owner, id), Link { ..ended, ending: ended.ending_at(now) else ending })
  sweeping.start(edit state, owner, id)
}

pub fn end_expired(edit state: State, owner: Str, now: Moment) {
  claim only_removes_sights(old state, state)
  claim succeeds and identical(state.tree, (old state).tree)
  claim every member: Text, id: Text {
    if member == owner and has_run_out(old state, member, id, now) {
      is_ended(old state, state, member, id, :expired, now)
    } else {
      state.has_same_link(old state, member, id)
    }
  }

  end_where(edit state, owner, :expired, now, each => each.ending is none and not each.is_live(now))
}

pub fn end_where(
  edit state: State,
  owner: Str,
  ending: Ending,
  now: Moment,
  picks: fn(Link) -> Bool,
) {
  claim only_removes_sights(old state, state)
  claim succeeds and identical(state.tree, (old state).tree)
  claim every member: Text, id: Text {
    if member == owner and (old state).links.row((member, id)) is some(was) and picks(was) {
      is_ended(old state, state, member, id, ending, now)
    } else {
      state.has_same_link(old state, member, id)
    }
  }

  keys = state.links.all().under(owner).keys()
  for at, (_, id) in keys {
    invariant identical(state.tree, (old state).tree) and only_removes_sights(old state, state)
    invariant every member: Text, other: Text {
      if keys[..at].has((member, other))
          and (old state).links.row((member, other)) is some(was)
          and picks(was) {
        is_ended(old state, state, member, other, ending, now)
      } else {
        state.has_same_link(old state, member, other)
      }
    }

    prove keys[at] == (owner, id) and not keys[..at].has((owner, id))
    prove state.has_same_link(old state, owner, id)
    if picks(link(state, owner, id)) { end(edit state, owner, id, ending, now) }
  }
}

pub fn delete(edit state: State, owner: Str, id: Str) {
  claim succeeds == ((old state).links.row((owner, id)) is not none)
  claim if fails refusal { identical(refusal, error.not_found()) }
  claim if succeeds {
    state.links.row((owner, id)) is none and state.sights.is_dropped(owner, id)
  }

  claim changes_only_link(old state, state, owner, id)
  claim only_removes_sights(old state, state) and removes_few_sights(old state, state)
  claim if succeeds and (old state).is_valid() { state.is_valid() } by {
    state.the_rest_stays_valid(old state)
  }

  _ = link(state, owner, id)
  state.links.remove((owner, id))
  sweeping.start(edit state, owner, id)
}

// The link's count is one higher, and it has ended just if that was its last opening.
pub spec fn is_opened_once(before: State, after: State, owner: Str, id: Str) -> Bool {
  before.links.row((owner, id)) is some(was)
    and after.links.row((owner, id)) is some(counted)
    and counted.openings == was.openings + 1
    and counted.ending == if counted.openings == was.terms.max_openings { :used_up } else { none }
}

// The link no longer works, but that isn't saved yet.
pub spec fn has_run_out(state: State, owner: Str, id: Str, now: Moment) -> Bool {
  state.links.row((owner, id)) is some(found) and found.ending is none and not found.is_live(now)
}

// The link's first ending is now saved, or else `ending` is, and its list is dropped.
pub spec fn is_ended(
  before: State,
  after: State,
  owner: Str,
  id: Str,
  ending: Ending,
  now: Moment,
) -> Bool {
  before.links.row((owner, id)) is some(was)
    and after.links.row((owner, id)) == Link { ..was, ending: was.ending_at(now) else ending }
    and after.sights.is_dropped(owner, id)
}

pub spec fn only_removes_sights(before: State, after: State) -> Bool {
  every key: SightKey {
    after.sights.rows.row(key) is none or after.sights.rows.row(key) == before.sights.rows.row(key)
  }
}

// A change needs memory for each row that it removes, and a full server has little to spare.
spec fn removes_few_sights(before: State, after: State) -> Bool {
  after.sights.rows.size() >= before.sights.rows.size() - 4
}

// The tree is as it was, and so are every other link and its list.
pub spec fn changes_only_link(before: State, after: State, owner: Str, id: Str) -> Bool {
  identical(after.tree, before.tree) and every member: Text, other: Text {
    (member == owner and other == id) or after.has_same_link(before, member, other)
  }
}

// The same, and the link's own record is too, so no opening is used.
pub spec fn changes_only_list(before: State, after: State, owner: Str, id: Str) -> Bool {
  changes_only_link(before, after, owner, id) and identical(after.links, before.links)
}
