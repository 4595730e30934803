// An owner's answers to a Plan, and whether they settle it.
part of review

// Item ids, by link id.
pub type Choices = Map<Text, Set<Text>>

// An owner names each item, and can't say "all". So whatever has turned up since their preview is
// left unanswered.
pub data Answers { confirm: Choices, exclude: Choices }

pub fn Answers.confirms(self, link: Str, item: Str) -> Bool {
  @confirm.get(link) is some(items) and items.has(item)
}

pub fn Answers.excludes(self, link: Str, item: Str) -> Bool {
  @exclude.get(link) is some(items) and items.has(item)
}

// Returns the links and items to show, or none unless the answers are to exactly this plan. An
// exclusion beats a confirmation, and answers for all that's inside a folder.
pub fn decide(state: State, owner: Str, planned: Plan, answers: Answers) -> List<(Text, Text)>? {
  claim (result is not none) == answers.settle(state, owner, planned)
  claim if result is some(pairs) {
    every pair: (Text, Text) {
      pairs.has(pair) == answers.reveal(state, owner, planned, pair.0, pair.1)
    }
  }

  claim if result is some(pairs) {
    every pair in pairs {
      answers.confirms(pair.0, pair.1) and not answers.excludes(pair.0, pair.1)
    }
  }

  if not is_about(planned, answers.confirm) or not is_about(planned, answers.exclude) {
    return none
  }

  var to_show = List<(Text, Text)>()
  for done, effect in planned.effects {
    invariant every earlier in planned.effects[..done] {
      every gain in earlier.gains {
        answers.hide(state, owner, planned, earlier.link, earlier.gains, gain)
          or to_show.has((earlier.link, gain))
      }
    }

    hidden = hidden_gains(state, owner, planned, answers, effect)
    spec so_far = to_show
    for at, gain in effect.gains {
      invariant so_far.is_prefix_of(to_show)
      invariant every pair in to_show {
        answers.confirms(pair.0, pair.1)
          and not answers.excludes(pair.0, pair.1)
          and answers.reveal(state, owner, planned, pair.0, pair.1)
      }

      // No gain is passed over: each so far is hidden, or is to be shown.
      invariant every each in effect.gains[..at] {
        hidden.has(each) or to_show.has((effect.link, each))
      }

      if hidden.has(gain) { continue }
      if not answers.confirms(effect.link, gain) { return none }
      to_show.push((effect.link, gain))
    }
  }

  to_show
}

fn hidden_gains(
  state: State,
  owner: Str,
  planned: Plan,
  answers: Answers,
  effect: Effect,
) -> Set<Text> {
  claim every item: Text {
    result.has(item) == answers.hide(state, owner, planned, effect.link, effect.gains, item)
  }

  var hidden = Set<Text>()
  for at, gain in effect.gains {
    invariant every item: Text {
      hidden.has(item) == answers.hide(state, owner, planned, effect.link, effect.gains[..at], item)
    }

    if answers.excludes(effect.link, gain)
        or (planned.parent_after(state, owner, gain) is some(parent) and hidden.has(parent)) {
      hidden.add(gain)
    }
  }

  hidden
}

// Whether each choice is one of the plan's gains. If a stray exclusion were ignored, its owner
// would believe that the item was hidden.
fn is_about(planned: Plan, choices: Choices) -> Bool {
  claim result == are_gains(planned, choices)

  choices.all((link, items) => {
    planned.effects.any(effect => effect.link == link and Set.of(effect.gains).has_all(items))
  })
}

pub spec fn are_gains(planned: Plan, choices: Choices) -> Bool {
  every link, items in choices {
    any effect in planned.effects {
      effect.link == link and every item in items { effect.gains.has(item) }
    }
  }
}

// The answers name only gains, and confirm each one that they don't hide.
pub spec fn Answers.settle(self, state: State, owner: Str, planned: Plan) -> Bool {
  are_gains(planned, @confirm)
    and are_gains(planned, @exclude)
    and every effect in planned.effects {
      every gain in effect.gains {
        @confirms(effect.link, gain)
          or @hide(state, owner, planned, effect.link, effect.gains, gain)
      }
    }
}

// Whether `item` is one of `gains`, and is excluded or is inside an earlier one that's hidden.
pub spec fn Answers.hide(
  self,
  state: State,
  owner: Str,
  planned: Plan,
  link: Str,
  gains: [Text],
  item: Str,
) -> Bool {
  claim if result { gains.has(item) }
  claim if gains.has(item) and @excludes(link, item) { result }

  last = gains.last() else return false
  earlier = gains[..gains.size - 1]
  is_inside_hidden = planned.parent_after(state, owner, item) is some(parent)
    and @hide(state, owner, planned, link, earlier, parent)
  @hide(state, owner, planned, link, earlier, item)
    or (item == last and (@excludes(link, item) or is_inside_hidden))
}

// Whether `item` is a gain for this link that the answers don't hide.
pub spec fn Answers.reveal(
  self,
  state: State,
  owner: Str,
  planned: Plan,
  link: Str,
  item: Str,
) -> Bool {
  any effect in planned.effects {
    effect.link == link
      and effect.gains.has(item)
      and not @hide(state, owner, planned, link, effect.gains, item)
  }
}
