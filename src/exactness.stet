// What it means for a preview to be exact. Only claims use this.
part of review

spec fn gain_count(effects: [Effect]) -> Int { effects.sum(effect => effect.gains.size) }

// Whether the owner's lists are right, and `placed` is their tree with `id` in `parent`.
pub spec fn is_preview_of(state: State, placed: Tree, owner: Str, id: Str, parent: Str) -> Bool {
  placed.moves_only(state.tree, owner, id)
    and placed.parent_of(owner, id) == parent
    and placed.parent_of(owner, tree.trash) is none
    and every link: Text {
      if state.is_unended(owner, link) { state.is_in_step(owner, link) }
    }
}

// Each Effect is exact, and a live link that has none would show just what it does now.
pub spec fn are_exact(
  effects: [Effect],
  state: State,
  placed: Tree,
  owner: Str,
  now: Moment,
) -> Bool {
  (every effect in effects { effect.is_exact(state, placed, owner) }) and every link: Text {
    if state.is_live(owner, link, now) {
      is_unaffected(state, placed, owner, link) or any effect in effects { effect.link == link }
    }
  }
}

pub spec fn is_unaffected(state: State, placed: Tree, owner: Str, link: Str) -> Bool {
  every item: Text {
    state.reach(owner, link).in_tree(placed).should_show(state.links, item)
      == (state.sight(owner, link, item) == :shown)
  }
}

pub spec fn Effect.is_exact(self, state: State, placed: Tree, owner: Str) -> Bool {
  placed.has_parents_first(owner, @gains) and every item: Text {
    shows = state.sight(owner, @link, item) == :shown
    would_show = state.reach(owner, @link).in_tree(placed).should_show(state.links, item)
    @gains.has(item) == (would_show and not shows)
      and @losses.has(item) == (shows and not would_show)
  }
}

// Even if the lists are wrong, an Effect is about a live link, and leaves its exclusions alone.
pub spec fn Effect.is_safe(self, state: State, owner: Str, now: Moment) -> Bool {
  state.is_live(owner, @link, now) and @spares_exclusions(state, owner)
}

pub spec fn Effect.spares_exclusions(self, state: State, owner: Str) -> Bool {
  (every item in @gains { state.sight(owner, @link, item) is none })
    and every item in @losses { state.sight(owner, @link, item) == :shown }
}
