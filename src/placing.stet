// The one way that an item gets a place in the tree, which keeps the links in step with it.
part proofs/placing

import ./links { Terms }
import ./reach
import ./review { Answers, Choices, Effect, Plan }
import ./sharing
import ./sights { Sight, SightKey, Sights }
import ./state { State }
import ./tree { Item, Tree }

pub type Outcome = placed | unanswered(Plan)

// Saves `item` under `id`, if the answers settle all that the links would gain by it.
pub fn place(
  edit state: State,
  owner: Str,
  id: Str,
  take item: Item,
  answers: Answers,
  now: Moment,
) -> Outcome {
  // No link shows anything new unless it's this owner's, and they confirmed that item for it.
  claim every key: SightKey {
    if state.sights.rows.row(key) == :shown and (old state).sights.rows.row(key) != :shown {
      key.0 == owner and answers.confirm.get(key.1) is some(items) and items.has(key.2)
    }
  }

  // A link that it ends gains nothing.
  claim every key: SightKey {
    if state.sights.rows.row(key) == :shown and (old state).sights.rows.row(key) != :shown {
      state.is_live(key.0, key.1, now)
    }
  }

  // What they exclude is hidden, even if they also confirmed it.
  claim if succeeds and result is :placed {
    every link: Text, hidden: Text {
      if answers.exclude.get(link) is some(items) and items.has(hidden) {
        state.sights.rows.row((owner, link, hidden)) != :shown
      }
    }
  }

  // What they excluded earlier stays excluded, unless its link has ended.
  claim every key: SightKey {
    if (old state).sights.rows.row(key) == :excluded and state.sights.rows.row(key) != :excluded {
      state.sights.rows.row(key) is none
        and state.links.row((key.0, key.1)) is some(link)
        and link.ending is not none
    }
  }

  claim if succeeds and result is :unanswered(_) { identical(state, old state) }

  // It goes ahead exactly when the answers settle the preview, and then does just what they say.
  claim if review.plan(old state, owner, id, old item, now) returns planned {
    succeeds
      and if answers.settle(old state, owner, planned) {
        result is :placed and is_carried_out(old state, state, owner, planned, answers, now)
      } else {
        result is :unanswered(asked) and asked == planned
      }
  } else {
    fails and identical(state, old state)
  }

  claim if succeeds and (old state).is_valid() { state.is_valid() }

  planned = review.plan(state, owner, id, item, now)
  to_show = review.decide(state, owner, planned, answers) else return :unanswered(planned)

  state.tree.put(owner, id, planned.item)
  forget_losses(edit state.sights, owner, planned)
  show_all(edit state.sights, owner, to_show)
  exclude_all(edit state, owner, answers.exclude, now)

  // The plan left these out, so they mustn't come back if the clock is set back.
  sharing.end_expired(edit state, owner, now)
  prove is_carried_out(old state, state, owner, planned, answers, now)
  prove if (old state).is_valid() { state.is_valid() } by {
    prove review.is_preview_of(old state, state.tree, owner, id, planned.item.parent)
    placing_stays_valid(old state, state, owner, planned, answers, now)
  }

  :placed
}

spec fn is_carried_out(
  before: State,
  after: State,
  owner: Str,
  planned: Plan,
  answers: Answers,
  now: Moment,
) -> Bool {
  after.tree.items.row((owner, planned.id)) == planned.item
    and after.tree.items.differs_only_at(before.tree.items, (owner, planned.id))
    and every member: Text, link: Text {
      if member != owner {
        after.has_same_link(before, member, link)
      } else if sharing.has_run_out(before, owner, link, now)
          or names_folder(before, owner, answers.exclude, link) {
        sharing.is_ended(before, after, owner, link, :withdrawn, now)
      } else {
        after.has_same_record_and_turn(before, owner, link) and every item: Text {
          after.sight(owner, link, item) == sight_after(before, owner, planned, answers, link, item)
        }
      }
    }
}

spec fn sight_after(
  before: State,
  owner: Str,
  planned: Plan,
  answers: Answers,
  link: Str,
  item: Str,
) -> Sight? {
  if answers.excludes(link, item) { return :excluded }
  if answers.reveal(before, owner, planned, link, item) { return :shown }
  if planned.loses(link, item) { none } else { before.sight(owner, link, item) }
}

// Whether the link's own folder is among the choices for it.
spec fn names_folder(state: State, owner: Str, choices: Choices, link: Str) -> Bool {
  state.links.row((owner, link)) is some(found)
    and choices.get(link) is some(items)
    and items.has(found.terms.folder)
}

fn forget_losses(edit sights: Sights, owner: Str, planned: Plan) {
  claim every key: SightKey {
    is_lost = key.0 == owner and planned.loses(key.1, key.2)
    sights.rows.row(key) == if is_lost { none } else { (old sights).rows.row(key) }
  }

  for effect in planned.effects { sights.forget(owner, effect.link, effect.losses) }
}

fn show_all(edit sights: Sights, owner: Str, pairs: [(Text, Text)]) {
  claim every key: SightKey {
    is_shown = key.0 == owner and pairs.has((key.1, key.2))
    sights.rows.row(key) == if is_shown { :shown } else { (old sights).rows.row(key) }
  }

  for (link, gain) in pairs { sights.show(owner, link, gain) }
}

fn exclude_all(edit state: State, owner: Str, choices: Choices, now: Moment) {
  claim succeeds and identical(state.tree, (old state).tree)
  claim every member: Text, link: Text {
    if member == owner and choices.has(link) {
      are_excluded(old state, state, owner, choices, link, now)
    } else {
      state.has_same_link(old state, member, link)
    }
  }

  for link, items in choices {
    invariant identical(state.tree, (old state).tree)
    invariant every member: Text, other: Text {
      if member == owner and choices.has(other) and not _rest.has(other) {
        are_excluded(old state, state, owner, choices, other, now)
      } else {
        state.has_same_link(old state, member, other)
      }
    }

    state.sights.exclude(owner, link, items)

    // A restore may exclude a link's own folder, which leaves it nothing to show, ever.
    if state.links.get((owner, link)) is some(found) and items.has(found.terms.folder) {
      // Only here can a link end in the change that gives it gains, and an ended link may gain
      // nothing. Removing all of its sights makes that so even if the plan was wrong, which
      // sweeping a few wouldn't. A restore needn't work on a full server, so it can afford to.
      state.sights.remove_link(owner, link)
      sharing.end(edit state, owner, link, :withdrawn, now)
    }
  }
}

spec fn are_excluded(
  before: State,
  after: State,
  owner: Str,
  choices: Choices,
  link: Str,
  now: Moment,
) -> Bool {
  if names_folder(before, owner, choices, link) {
    return sharing.is_ended(before, after, owner, link, :withdrawn, now)
      and every item: Text { after.sight(owner, link, item) is none }
  }

  after.has_same_record_and_turn(before, owner, link) and every item: Text {
    is_chosen = choices.get(link) is some(items) and items.has(item)
    after.sight(owner, link, item)
      == if is_chosen { :excluded } else { before.sight(owner, link, item) }
  }
}

// Deletes an item in the trash for good, with all that's inside it, and withdraws their links.
pub fn purge(edit state: State, owner: Str, id: Str, now: Moment) {
  claim if succeeds { is_purged(old state, state, owner, id, now) }
  claim sharing.only_removes_sights(old state, state)
  claim if succeeds and (old state).is_valid() { state.is_valid() }

  state.tree.check_in_trash(owner, id)
  inside = state.tree.subtree(owner, id)
  purged = Set.of(inside)
  state.tree.remove(owner, inside)
  state.sights.remove_items(owner, purged)
  sharing.end_where(edit state, owner, :withdrawn, now, link => purged.has(link.terms.folder))
  prove if (old state).is_valid() { state.is_valid() } by {
    purging_stays_valid(old state, state, owner, id, now)
  }
}

spec fn is_purged(before: State, after: State, owner: Str, id: Str, now: Moment) -> Bool {
  (every key: (Text, Text) {
    is_gone = key.0 == owner and before.tree.is_under(owner, id, key.1)
    after.tree.items.row(key) == if is_gone { none } else { before.tree.items.row(key) }
  })
    and every member: Text, link: Text {
      if member == owner and is_link_under(before, owner, id, link) {
        sharing.is_ended(before, after, owner, link, :withdrawn, now)
      } else {
        after.has_same_record_and_turn(before, member, link) and every item: Text {
          is_gone = member == owner and before.tree.is_under(owner, id, item)
          after.sight(member, link, item)
            == if is_gone { none } else { before.sight(member, link, item) }
        }
      }
    }
}

spec fn is_link_under(state: State, owner: Str, id: Str, link: Str) -> Bool {
  state.links.row((owner, link)) is some(found)
    and state.tree.is_under(owner, id, found.terms.folder)
}
