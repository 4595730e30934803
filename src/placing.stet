// The one way that an item gets a place in the tree, which keeps the links in step with it.
import ./review { Answers, Choices, Plan }
import ./sharing
import ./sights { Sight, SightKey, Sights }
import ./state { State }
import ./tree { Item }

pub type Outcome = placed | unanswered(Plan)

// Saves `item` under `id`, if the answers settle all that the links would gain by it.
pub fn place(
  edit state: State,
  owner: Str,
  id: Str,
  take item: Item,
  answers: Answers,
  now: Moment,
) -> Outcome {
  // No link shows anything new unless it's this owner's, and they confirmed that item for it.
  claim every key: (Text, Text, Text) {
    if state.sights.rows.row(key) == :shown and (old state).sights.rows.row(key) != :shown {
      key.0 == owner and answers.confirm.get(key.1) is some(items) and items.has(key.2)
    }
  }

  // What they exclude is hidden, even if they also confirmed it.
  claim if succeeds and result is :placed {
    every link: Text, hidden: Text {
      if answers.exclude.get(link) is some(items) and items.has(hidden) {
        state.sights.rows.row((owner, link, hidden)) != :shown
      }
    }
  }

  claim if succeeds and result is :unanswered(_) { identical(state, old state) }

  // It goes ahead exactly when the answers settle the preview, and then does just what they say.
  claim if review.plan(old state, owner, id, old item, now) returns planned {
    succeeds
      and if answers.settle(old state, owner, planned) {
        result is :placed and is_carried_out(old state, state, owner, planned, answers, now)
      } else {
        result is :unanswered(asked) and asked == planned
      }
  } else {
    fails and identical(state, old state)
  }

  planned = review.plan(state, owner, id, item, now)
  to_show = review.decide(state, owner, planned, answers) else return :unanswered(planned)

  state.tree.put(owner, id, planned.item)
  forget_losses(edit state.sights, owner, planned)
  show_all(edit state.sights, owner, to_show)
  exclude_all(edit state, owner, answers.exclude, now)

  // The plan left these out, so they mustn't come back if the clock is set back.
  sharing.end_expired(edit state, owner, now)
  :placed
}

spec fn is_carried_out(
  before: State,
  after: State,
  owner: Str,
  planned: Plan,
  answers: Answers,
  now: Moment,
) -> Bool {
  after.tree.items.row((owner, planned.id)) == planned.item
    and after.tree.items.differs_only_at(before.tree.items, (owner, planned.id))
    and every member: Text, link: Text {
      if member != owner {
        sharing.is_same(before, after, member, link)
      } else if sharing.has_run_out(before, owner, link, now)
          or names_folder(before, owner, answers.exclude, link) {
        sharing.is_ended(before, after, owner, link, :withdrawn, now)
      } else {
        after.links.row((owner, link)) == before.links.row((owner, link)) and every item: Text {
          after.sight(owner, link, item) == sight_after(before, owner, planned, answers, link, item)
        }
      }
    }
}

spec fn sight_after(
  before: State,
  owner: Str,
  planned: Plan,
  answers: Answers,
  link: Str,
  item: Str,
) -> Sight? {
  if answers.excludes(link, item) { return :excluded }
  if answers.reveal(before, owner, planned, link, item) { return :shown }
  if planned.loses(link, item) { none } else { before.sight(owner, link, item) }
}

// Whether the link's own folder is among the choices for it.
spec fn names_folder(state: State, owner: Str, choices: Choices, link: Str) -> Bool {
  state.links.row((owner, link)) is some(found)
    and choices.get(link) is some(items)
    and items.has(found.terms.folder)
}

fn forget_losses(edit sights: Sights, owner: Str, planned: Plan) {
  claim every key: SightKey {
    is_lost = key.0 == owner and planned.loses(key.1, key.2)
    sights.rows.row(key) == if is_lost { none } else { (old sights).rows.row(key) }
  }

  for done, effect in planned.effects {
    invariant every key: SightKey {
      is_lost = key.0 == owner
        and any each in planned.effects[..done] { each.link == key.1 and each.losses.has(key.2) }
      sights.rows.row(key) == if is_lost { none } else { (old sights).rows.row(key) }
    }

    sights.forget(owner, effect.link, effect.losses)
  }
}

fn show_all(edit sights: Sights, owner: Str, pairs: [(Text, Text)]) {
  claim every key: SightKey {
    is_shown = key.0 == owner and pairs.has((key.1, key.2))
    sights.rows.row(key) == if is_shown { :shown } else { (old sights).rows.row(key) }
  }

  for (link, gain) in pairs { sights.show(owner, link, gain) }
}

fn exclude_all(edit state: State, owner: Str, choices: Choices, now: Moment) {
  claim every key: (Text, Text, Text) {
    if state.sights.rows.row(key) == :shown { (old state).sights.rows.row(key) == :shown }
  }

  claim if succeeds {
    every link, items in choices {
      every item in items { state.sights.rows.row((owner, link, item)) != :shown }
    }
  }

  claim succeeds and identical(state.tree, (old state).tree)
  claim every member: Text, link: Text {
    if member == owner and choices.has(link) {
      are_excluded(old state, state, owner, choices, link, now)
    } else {
      sharing.is_same(old state, state, member, link)
    }
  }

  for link, items in choices {
    invariant identical(state.tree, (old state).tree)
    invariant every member: Text, other: Text {
      if member == owner and choices.has(other) and not _rest.has(other) {
        are_excluded(old state, state, owner, choices, other, now)
      } else {
        sharing.is_same(old state, state, member, other)
      }
    }

    state.sights.exclude(owner, link, items)

    // A restore may exclude a link's own folder, which leaves it nothing to show, ever.
    if state.links.get((owner, link)) is some(found) and items.has(found.terms.folder) {
      sharing.end(edit state, owner, link, :withdrawn, now)
    }
  }
}

spec fn are_excluded(
  before: State,
  after: State,
  owner: Str,
  choices: Choices,
  link: Str,
  now: Moment,
) -> Bool {
  if names_folder(before, owner, choices, link) {
    return sharing.is_ended(before, after, owner, link, :withdrawn, now)
  }

  after.links.row((owner, link)) == before.links.row((owner, link)) and every item: Text {
    is_chosen = choices.get(link) is some(items) and items.has(item)
    after.sight(owner, link, item)
      == if is_chosen { :excluded } else { before.sight(owner, link, item) }
  }
}

// Deletes an item in the trash for good, with all that's inside it, and withdraws their links.
pub fn purge(edit state: State, owner: Str, id: Str, now: Moment) {
  state.tree.check_in_trash(owner, id)
  purged = Set.of(state.tree.subtree(owner, id))
  for each in purged { state.tree.remove(owner, each) }
  state.sights.remove_items(owner, purged)
  for (_, link) in state.links.all().under(owner).keys() {
    if purged.has(sharing.link(state, owner, link).terms.folder) {
      sharing.end(edit state, owner, link, :withdrawn, now)
    }
  }
}
