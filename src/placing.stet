// The one way that an item gets a place in the tree, which keeps the links in step with it.
import ./review { Answers, Choices, Plan }
import ./sharing
import ./state { State }
import ./tree { Item }

pub type Outcome = placed | unanswered(Plan)

// Saves `item` under `id`, if the answers settle all that the links would gain by it.
pub fn place(
  edit state: State,
  owner: Str,
  id: Str,
  take item: Item,
  answers: Answers,
  now: Moment,
) -> Outcome {
  // No link shows anything new unless it's this owner's, and they confirmed that item for it.
  claim every key: (Text, Text, Text) {
    if state.sights.rows.row(key) == :shown and (old state).sights.rows.row(key) != :shown {
      key.0 == owner and answers.confirm.get(key.1) is some(items) and items.has(key.2)
    }
  }

  // What they exclude is hidden, even if they also confirmed it.
  claim if succeeds and result is :placed {
    every link: Text, hidden: Text {
      if answers.exclude.get(link) is some(items) and items.has(hidden) {
        state.sights.rows.row((owner, link, hidden)) != :shown
      }
    }
  }

  claim if succeeds and result is :unanswered(_) { identical(state, old state) }

  planned = review.plan(state, owner, id, item, now)
  to_show = review.decide(state, owner, planned, answers) else return :unanswered(planned)

  state.tree.put(owner, id, planned.item)
  for effect in planned.effects {
    for loss in effect.losses { state.sights.forget(owner, effect.link, loss) }
  }

  for (link, gain) in to_show { state.sights.show(owner, link, gain) }
  exclude_all(edit state, owner, answers.exclude, now)

  // The plan left these out, so they mustn't come back if the clock is set back.
  sharing.end_expired(edit state, owner, now)
  :placed
}

fn exclude_all(edit state: State, owner: Str, choices: Choices, now: Moment) {
  claim every key: (Text, Text, Text) {
    if state.sights.rows.row(key) == :shown { (old state).sights.rows.row(key) == :shown }
  }

  claim if succeeds {
    every link, items in choices {
      every item in items { state.sights.rows.row((owner, link, item)) != :shown }
    }
  }

  for link, items in choices {
    for item in items { state.sights.exclude(owner, link, item) }

    // A restore may exclude a link's own folder, which leaves it nothing to show, ever.
    if state.links.get((owner, link)) is some(found) and items.has(found.terms.folder) {
      sharing.end(edit state, owner, link, :withdrawn, now)
    }
  }
}

// Deletes an item in the trash for good, with all that's inside it, and withdraws their links.
pub fn purge(edit state: State, owner: Str, id: Str, now: Moment) {
  state.tree.check_in_trash(owner, id)
  purged = Set.of(state.tree.subtree(owner, id))
  for each in purged { state.tree.remove(owner, each) }
  state.sights.remove_items(owner, purged)
  for (_, link) in state.links.all().under(owner).keys() {
    if purged.has(sharing.link(state, owner, link).terms.folder) {
      sharing.end(edit state, owner, link, :withdrawn, now)
    }
  }
}
