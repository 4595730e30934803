// The one way that an item gets a place in the tree, which keeps the links in step with it.
import ./review { Answers, Plan }
import ./sharing
import ./state { State }
import ./tree { Item }

pub type Outcome = placed | unanswered(Plan)

// Saves `item` under `id`, if the answers settle all that the links would gain by it.
pub fn place(
  edit state: State,
  owner: Str,
  id: Str,
  take item: Item,
  answers: Answers,
  now: Moment,
) -> Outcome {
  planned = review.plan(state, owner, id, item, now)
  to_show = review.decide(state, owner, planned, answers) else return :unanswered(planned)

  state.tree.put(owner, id, planned.item)
  for effect in planned.effects {
    for loss in effect.losses { state.sights.forget(owner, effect.link, loss) }
  }

  for (link, gain) in to_show { state.sights.show(owner, link, gain) }
  for link, items in answers.exclude {
    for excluded in items { state.sights.exclude(owner, link, excluded) }

    // A restore may exclude a link's own folder, which leaves it nothing to show, ever.
    if state.links.get((owner, link)) is some(found) and items.has(found.terms.folder) {
      sharing.end(edit state, owner, link, :withdrawn, now)
    }
  }

  // The plan left these out, so they mustn't come back if the clock is set back.
  sharing.end_expired(edit state, owner, now)
  :placed
}

// Deletes an item in the trash for good, with all that's inside it, and withdraws their links.
pub fn purge(edit state: State, owner: Str, id: Str, now: Moment) {
  state.tree.check_in_trash(owner, id)
  purged = Set.of(state.tree.subtree(owner, id))
  for each in purged { state.tree.remove(owner, each) }
  state.sights.remove_items(owner, purged)
  for (_, link) in state.links.all().under(owner).keys() {
    if purged.has(sharing.link(state, owner, link).terms.folder) {
      sharing.end(edit state, owner, link, :withdrawn, now)
    }
  }
}
