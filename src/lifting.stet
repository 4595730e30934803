// The one way that an exclusion is lifted, which asks about all that the link would then show.
import error
import ./review { Answers, Effect, Plan }
import ./sharing
import ./state { State }

// What the link would gain if this one exclusion were lifted. The item stays where it is.
pub fn plan(state: State, owner: Str, link: Str, id: Str, now: Moment) -> Plan {
  terms = sharing.live_terms(state, owner, link, now)
  item = state.tree.item(owner, id)
  if not state.sights.excludes(owner, link, id) {
    fail error.conflict("That isn't itself excluded from the link.", code: "not_excluded")
  }

  // A live link shows its folder unless that's in the trash.
  if not state.sights.shows(owner, link, terms.folder) { return Plan { id, item, effects: [] } }

  reachable = state.tree.walk(owner, terms.folder, terms.depth, each => {
    each == id or not state.sights.excludes(owner, link, each)
  })

  gains = reachable.filter(each => not state.sights.shows(owner, link, each))
  Plan {
    id,
    item,
    effects: if gains.is_empty() { [] } else { [Effect { link, gains, losses: [] }] },
  }
}

pub type Outcome = lifted | unanswered(Plan)

// Lifts one exclusion, if the answers settle all that the link would gain by it.
pub fn lift(
  edit state: State,
  owner: Str,
  link: Str,
  id: Str,
  answers: Answers,
  now: Moment,
) -> Outcome {
  planned = plan(state, owner, link, id, now)
  to_show = review.decide(state, owner, planned, answers) else return :unanswered(planned)

  // The answers come last, so if they exclude the item itself, it stays excluded.
  state.sights.lift(owner, link, id)
  for (_, gain) in to_show { state.sights.show(owner, link, gain) }
  if answers.exclude.get(link) is some(items) { state.sights.exclude(owner, link, items) }
  :lifted
}
