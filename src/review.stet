// Works out what putting an item somewhere would do to each link, and whether its owner's answers
// settle that. Nothing here changes the State.
part answers, exactness, proofs/review

import error
import ./links { Terms }
import ./reach { Reach }
import ./sharing
import ./state { State, max_sights }
import ./tree { Item, Tree }

// The items that one link would come to show, or cease to. Each gain comes after its parent.
pub data Effect { link: Text, gains: List<Text>, losses: List<Text> }

// `item` is as it would be afterward. A link that's not affected has no Effect.
pub data Plan { id: Text, item: Item, effects: List<Effect> }

pub fn plan(state: State, owner: Str, id: Str, take item: Item, now: Moment) -> Plan {
  claim fails == (gain_count(effects_of(state, owner, id, (old item).parent, now)) > 100_000)
  claim if succeeds { result.id == id and result.item == old item }
  claim if succeeds {
    every effect in result.effects { effect.is_safe(state, owner, now) }
  }

  claim if succeeds {
    every placed: Tree {
      if is_preview_of(state, placed, owner, id, (old item).parent) {
        are_exact(result.effects, state, placed, owner, now)
      }
    }
  }

  effects = effects_of(state, owner, id, item.parent, now)
  if effects.sum(effect => effect.gains.size) > max_sights {
    fail error.conflict("Your links would cover too many items.", code: "too_much_to_review")
  }

  Plan { id, item, effects }
}

// It stops once there are too many gains, or a preview could list every item once for every link.
fn effects_of(state: State, owner: Str, id: Str, parent: Str, now: Moment) -> List<Effect> {
  claim every effect in result { effect.is_safe(state, owner, now) }
  claim every placed: Tree {
    if is_preview_of(state, placed, owner, id, parent) {
      (every effect in result { effect.is_exact(state, placed, owner) })
        and (gain_count(result) > 100_000 or are_exact(result, state, placed, owner, now))
    }
  }

  move = move_to(state.tree, owner, id, parent)
  var effects = List<Effect>(), count = 0
  keys = state.links.all().under(owner).keys()
  for at, key in keys {
    invariant count == gain_count(effects)
    invariant every effect in effects { effect.is_safe(state, owner, now) }
    invariant every placed: Tree {
      if is_preview_of(state, placed, owner, id, parent) {
        every effect in effects { effect.is_exact(state, placed, owner) }
      }
    }

    invariant every placed: Tree, link: Text {
      if is_preview_of(state, placed, owner, id, parent)
          and keys[..at].has((owner, link))
          and state.is_live(owner, link, now) {
        is_unaffected(state, placed, owner, link) or any effect in effects { effect.link == link }
      }
    }

    found = state.links.get(key) else continue
    if not found.is_live(now) { continue }

    effect = Lens { state, owner, link: key.1, terms: found.terms }.effect_of(move)
    if effect.gains.is_empty() and effect.losses.is_empty() { continue }

    count += effect.gains.size
    effects.push(effect)
    if count > max_sights { break }
  }

  effects
}

// Where an item is or would be: its parent, and how far up each folder above it is.
data Spot { parent: Text, distances: Map<Text, Int> }

fn Spot.is_in_trash(self) -> Bool { @distances.has(tree.trash) }

fn spot_in(items: Tree, owner: Str, parent: Str) -> Spot {
  Spot { parent, distances: items.distances_above(owner, parent) }
}

// A link to the item, or to a folder inside it, goes along with it. That only changes what the link
// shows on the way into the trash, or out of it, and then `carried` has those folders.
data Move { id: Text, from: Spot?, to: Spot, carried: Set<Text> }

fn crosses_trash(from: Spot?, to: Spot) -> Bool {
  (from is some(spot) and spot.is_in_trash()) != to.is_in_trash()
}

fn move_to(items: Tree, owner: Str, id: Str, parent: Str) -> Move {
  claim every placed: Tree {
    if placed.moves_only(items, owner, id)
        and placed.parent_of(owner, id) == parent
        and placed.parent_of(owner, tree.trash) is none {
      result.leads_to(items, placed, owner)
    }
  }

  from = items.items.get((owner, id)).map(current => spot_in(items, owner, current.parent))
  to = spot_in(items, owner, parent)
  if to.distances.has(id) { panic("a folder is never put inside itself") }
  carried = Set.of(if crosses_trash(from, to) { items.subtree(owner, id) } else { [] })
  Move { id, from, to, carried }
}

// The tree as one link sees it.
type Lens { state: read State, owner: Str, link: Text, terms: Terms }

fn Lens.shows(self, id: Str) -> Bool { @state.sights.shows(@owner, @link, id) }

// How many levels the link reaches below an item at this spot. It's negative if the link doesn't
// reach the item itself.
fn Lens.levels_at(self, spot: Spot?) -> Int {
  claim if @is_sound()
      and (if spot is some(at) { @state.tree.is_path_up(@owner, at.parent, at.distances) }) {
    every id: Text, item: Text {
      @reach().has(id, result, item) == @reaches_at(id, spot, item)
    }
  }

  at = spot else return -1
  distance = at.distances.get(@terms.folder) else return -1
  proof reach.reaches_more(@reach(), @terms.folder, @terms.depth, distance - 1, at.parent)
  if @shows(at.parent) { @terms.depth - distance } else { -1 }
}

fn Lens.shown(self, top: Str, levels: Int) -> List<Text> {
  sharing.shown_under(@state, @owner, @link, top, levels)
}

// What the link would show if its owner confirmed everything.
fn Lens.reachable(self, top: Str, levels: Int) -> List<Text> {
  claim every item: Text { result.has(item) == @reach().has(top, levels, item) }
  claim every at, item in result {
    @state.tree.hangs_from(@owner, top, result[..at], item)
      and @state.tree.is_under(@owner, top, item)
  }

  found = @state.tree.walk(@owner, top, levels, id => not @state.sights.excludes(@owner, @link, id))
  proof reach.walk_finds_all(@reach(), top, levels, found)
  prove every item in found {
    @reach().has(top, levels, item) and @state.tree.is_under(@owner, top, item)
  } by {
    // Each one's parent was found too, so nothing on its way up is excluded.
    reach.walk_finds_only(@reach(), top, levels, found, item)
  }

  found
}

fn Lens.effect_of(self, move: Move) -> Effect {
  claim @is_right(move, result)

  if move.carried.has(@terms.folder) { @effect_of_carrying(move) } else { @effect_of_placing(move) }
}

fn Lens.effect_of_placing(self, move: Move) -> Effect {
  proved require not move.carried.has(@terms.folder)
  claim @is_right(move, result)

  before = @shown(move.id, @levels_at(move.from))
  after = @reachable(move.id, @levels_at(move.to))
  effect = @effect(before, after)
  prove every placed: Tree {
    if @is_sound() and move.leads_to(@state.tree, placed, @owner) {
      effect.is_exact(@state, placed, @owner)
    }
  } by {
    tree.under_by_parent(@state.tree, @owner, move.id, move.id)
    walk_keeps_order(@state.tree, placed, @owner, move, move.id, after)
    prove every item: Text {
      if @reaches_at(move.id, move.from, item) { @shows(item) }
    } by {
      placing_is_exact(self, move, placed, item)
    }

    prove every item: Text {
      @would_show(placed, item) == (after.has(item) or (@shows(item) and not before.has(item)))
    } by {
      placing_is_exact(self, move, placed, item)
    }
  }

  effect
}

fn Lens.effect_of_carrying(self, move: Move) -> Effect {
  proved require move.carried.has(@terms.folder)
  claim @is_right(move, result)

  after = if move.to.is_in_trash() { [] } else { @reachable(@terms.folder, @terms.depth) }
  effect = @effect(@shown(@terms.folder, @terms.depth), after)
  prove every placed: Tree {
    if @is_sound() and move.leads_to(@state.tree, placed, @owner) {
      effect.is_exact(@state, placed, @owner)
    }
  } by {
    walk_keeps_order(@state.tree, placed, @owner, move, @terms.folder, after)
    prove every item: Text { @would_show(placed, item) == after.has(item) } by {
      carrying_is_exact(self, move, placed, item)
    }
  }

  effect
}

fn Lens.effect(self, before: [Text], after: [Text]) -> Effect {
  claim result.link == @link
  claim every item: Text {
    result.gains.has(item) == (after.has(item) and not @shows(item))
  }

  claim every item: Text {
    result.losses.has(item) == (before.has(item) and not after.has(item))
  }

  claim every placed: Tree {
    if placed.has_parents_first(@owner, after) { placed.has_parents_first(@owner, result.gains) }
  } by {
    filter_keeps_order(placed, @owner, after, id => not @shows(id))
  }

  kept = Set.of(after)
  Effect {
    link: @link,
    gains: after.filter(id => not @shows(id)),
    losses: before.filter(id => not kept.has(id)),
  }
}

pub fn Plan.item_after(self, state: State, owner: Str, id: Str) -> Item {
  if id == @id { @item } else { state.tree.item(owner, id) }
}

pub fn Plan.parent_after(self, state: State, owner: Str, id: Str) -> Text? {
  if id == @id { @item.parent } else { state.tree.items.get((owner, id))?.parent }
}

pub spec fn Plan.gains(self, link: Str, item: Str) -> Bool {
  any effect in @effects { effect.link == link and effect.gains.has(item) }
}

pub spec fn Plan.loses(self, link: Str, item: Str) -> Bool {
  any effect in @effects { effect.link == link and effect.losses.has(item) }
}
