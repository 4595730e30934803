// The one way that an exclusion is lifted, which asks about all that the link would then show.
part proofs/lifting

import error
import ./links { Terms }
import ./reach { Reach }
import ./review { Answers, Effect, Plan }
import ./sharing
import ./sights { SightKey }
import ./state { State }
import ./tree

// What the link would gain if this one exclusion were lifted. The item stays where it is.
pub fn plan(state: State, owner: Str, link: Str, id: Str, now: Moment) -> Plan {
  claim succeeds
    == (state.is_live(owner, link, now)
      and state.tree.parent_of(owner, id) is not none
      and state.sight(owner, link, id) == :excluded)

  claim if succeeds {
    result.id == id and state.tree.items.row((owner, id)) == result.item
  }

  claim if succeeds {
    every effect in result.effects {
      effect.link == link
        and effect.losses.is_empty()
        and not effect.gains.is_empty()
        and state.tree.has_parents_first(owner, effect.gains)
        and every item in effect.gains { item == id or state.sight(owner, link, item) is none }
    }
  }

  claim if succeeds and state.is_valid_link(owner, link) {
    every lifted: Reach {
      if lifts_only(state.reach(owner, link), lifted, id) { is_exact(result, state, lifted) }
    }
  }

  terms = sharing.live_terms(state, owner, link, now)
  item = state.tree.item(owner, id)
  if not state.sights.excludes(owner, link, id) {
    fail error.conflict("That isn't itself excluded from the link.", code: "not_excluded")
  }

  gains = gains_of(state, owner, link, terms, id)
  effects: List<Effect> = if gains.is_empty() { [] } else { [Effect { link, gains, losses: [] }] }
  Plan { id, item, effects }
}

// Whether the two differ just in that `after` doesn't exclude `id`.
spec fn lifts_only(before: Reach, after: Reach, id: Str) -> Bool {
  identical(after.tree, before.tree)
    and after.owner == before.owner
    and after.link == before.link
    and every item: Text {
      after.excludes(item) == (before.excludes(item) and item != id)
    }
}

// Whether `item` isn't on the link's list, and ought to be once the exclusion is lifted.
spec fn is_gained(state: State, lifted: Reach, item: Str) -> Bool {
  lifted.should_show(state.links, item) and state.sight(lifted.owner, lifted.link, item) != :shown
}

spec fn is_exact(planned: Plan, state: State, lifted: Reach) -> Bool {
  planned.effects.size <= 1 and every item: Text {
    planned.gains(lifted.link, item) == is_gained(state, lifted, item)
  }
}

fn gains_of(state: State, owner: Str, link: Str, terms: Terms, id: Str) -> List<Text> {
  claim state.tree.has_parents_first(owner, result)
  claim every item in result { item == id or state.sight(owner, link, item) is none }
  claim if state.is_valid_link(owner, link)
      and state.is_unended(owner, link)
      and state.links.row((owner, link))?.terms == terms {
    every lifted: Reach, item: Text {
      if lifts_only(state.reach(owner, link), lifted, id) {
        result.has(item) == is_gained(state, lifted, item)
      }
    }
  }

  // A live link shows its folder unless that's in the trash.
  if not state.sights.shows(owner, link, terms.folder) { return [] }

  reachable = state.tree.walk(owner, terms.folder, terms.depth, item => {
    item == id or not state.sights.excludes(owner, link, item)
  })

  prove every lifted: Reach, item: Text {
    if lifts_only(state.reach(owner, link), lifted, id) {
      reachable.has(item) == lifted.has(terms.folder, terms.depth, item)
    }
  } by {
    reach.walk_finds_all(lifted, terms.folder, terms.depth, reachable)
    reach.walk_finds_only(lifted, terms.folder, terms.depth, reachable, item)
  }

  proof review.filter_keeps_order(
    state.tree,
    owner,
    reachable,
    item => not state.sights.shows(owner, link, item),
  )
  reachable.filter(item => not state.sights.shows(owner, link, item))
}

pub type Outcome = lifted | unanswered(Plan)

// Lifts one exclusion, if the answers settle all that the link would gain by it.
pub fn lift(
  edit state: State,
  owner: Str,
  link: Str,
  id: Str,
  answers: Answers,
  now: Moment,
) -> Outcome {
  // No link shows anything new unless it's this one, and its owner confirmed that item for it.
  claim every key: SightKey {
    if state.sights.rows.row(key) == :shown and (old state).sights.rows.row(key) != :shown {
      key.0 == owner
        and key.1 == link
        and answers.confirms(link, key.2)
        and not answers.excludes(link, key.2)
    }
  }

  // Every other exclusion stays, and so does this one if the answers exclude the item.
  claim every key: SightKey {
    if (old state).sights.rows.row(key) == :excluded and state.sights.rows.row(key) != :excluded {
      key == (owner, link, id)
        and not answers.excludes(link, id)
        and state.has_lifted(old state, owner, link, id)
    }
  }

  claim sharing.changes_only_list(old state, state, owner, link)

  // It goes ahead exactly when the answers settle the preview, and then does just what they say.
  claim if plan(old state, owner, link, id, now) returns planned {
    succeeds
      and if answers.settle(old state, owner, planned) {
        result is :lifted and is_carried_out(old state, state, owner, link, planned, answers)
      } else {
        result is :unanswered(asked) and asked == planned and identical(state, old state)
      }
  } else {
    fails and identical(state, old state)
  }

  claim if succeeds and (old state).is_valid() { state.is_valid() } by {
    state.the_rest_stays_valid(old state)
  }

  planned = plan(state, owner, link, id, now)
  to_show = review.decide(state, owner, planned, answers) else return :unanswered(planned)

  // The answers come last, so if they exclude the item itself, it stays excluded.
  state.lift(owner, link, id)
  spec lifted = state.reach(owner, link)
  spec sights_lifted = state.sights
  for at, (_, gain) in to_show {
    invariant every key: SightKey {
      is_shown = key.0 == owner and key.1 == link and to_show[..at].has((link, key.2))
      state.sights.rows.row(key) == if is_shown { :shown } else { sights_lifted.rows.row(key) }
    }

    state.sights.show(owner, link, gain)
  }

  if answers.exclude.get(link) is some(items) { state.sights.exclude(owner, link, items) }
  prove is_carried_out(old state, state, owner, link, planned, answers)
  prove if (old state).is_valid() { state.is_valid_link(owner, link) } by {
    lifting_stays_valid(old state, state, lifted, planned, answers)
  }

  :lifted
}

spec fn is_carried_out(
  before: State,
  after: State,
  owner: Str,
  link: Str,
  planned: Plan,
  answers: Answers,
) -> Bool {
  every item: Text {
    after.sight(owner, link, item)
      == if answers.excludes(link, item) {
        :excluded
      } else if answers.reveal(before, owner, planned, link, item) {
        :shown
      } else if item == planned.id {
        none
      } else {
        before.sight(owner, link, item)
      }
  }
}
