// Works out what putting an item somewhere would do to each link, and whether its owner's answers
// settle that. Nothing here changes the State.
part answers

import error
import ./links { Terms }
import ./state { State, max_sights }
import ./tree { Item }

// The items that one link would come to show, or cease to. Each gain comes after its parent.
pub data Effect { link: Text, gains: List<Text>, losses: List<Text> }

// `item` is as it would be afterward. A link that's not affected has no Effect.
pub data Plan { id: Text, item: Item, effects: List<Effect> }

pub fn plan(state: State, owner: Str, id: Str, take item: Item, now: Moment) -> Plan {
  from = state.tree.items.get((owner, id)).map(current => spot_in(state, owner, current.parent))
  to = spot_in(state, owner, item.parent)

  // A link to the item, or to a folder inside it, goes along with it. That only changes what the
  // link shows on the way into the trash, or out of it.
  crosses_trash = from is some(spot) and spot.is_in_trash() != to.is_in_trash()
  carried = Set.of(if crosses_trash { state.tree.subtree(owner, id) } else { [] })

  var effects = List<Effect>(), gain_count = 0
  for row in state.links.all().under(owner) {
    link = row.value()
    if not link.is_live(now) { continue }

    lens = Lens { state, owner, link: row.key().1, terms: link.terms }
    effect = if carried.has(link.terms.folder) {
      lens.effect_of_carrying(to)
    } else {
      lens.effect_of_placing(id, from, to)
    }

    if effect.gains.is_empty() and effect.losses.is_empty() { continue }

    // Without this, a preview could list every item once for every link.
    gain_count += effect.gains.size
    if gain_count > max_sights {
      fail error.conflict("Your links would cover too many items.", code: "too_much_to_review")
    }

    effects.push(effect)
  }

  Plan { id, item, effects }
}

// Where an item is or would be: its parent, and how far up each folder above it is.
data Spot { parent: Text, distances: Map<Text, Int> }

fn Spot.is_in_trash(self) -> Bool { @distances.has(tree.trash) }

fn spot_in(state: State, owner: Str, parent: Str) -> Spot {
  Spot { parent, distances: state.tree.distances_above(owner, parent) }
}

// The tree as one link sees it.
type Lens { state: read State, owner: Str, link: Text, terms: Terms }

fn Lens.shows(self, id: Str) -> Bool { @state.sights.shows(@owner, @link, id) }

// How many levels the link reaches below an item at this spot. It's negative if the link doesn't
// reach the item itself.
fn Lens.levels_at(self, spot: Spot) -> Int {
  distance = spot.distances.get(@terms.folder) else return -1
  if @shows(spot.parent) { @terms.depth - distance } else { -1 }
}

fn Lens.shown(self, top: Str, levels: Int) -> List<Text> {
  @state.tree.walk(@owner, top, levels, id => @shows(id))
}

// What the link would show if its owner confirmed everything.
fn Lens.reachable(self, top: Str, levels: Int) -> List<Text> {
  @state.tree.walk(@owner, top, levels, id => not @state.sights.excludes(@owner, @link, id))
}

fn Lens.effect_of_placing(self, id: Str, from: Spot?, to: Spot) -> Effect {
  before = if from is some(spot) { @shown(id, @levels_at(spot)) } else { [] }
  @effect(before, after: @reachable(id, @levels_at(to)))
}

fn Lens.effect_of_carrying(self, to: Spot) -> Effect {
  after = if to.is_in_trash() { [] } else { @reachable(@terms.folder, @terms.depth) }
  @effect(@shown(@terms.folder, @terms.depth), after)
}

fn Lens.effect(self, before: [Text], after: [Text]) -> Effect {
  kept = Set.of(after)
  Effect {
    link: @link,
    gains: after.filter(id => not @shows(id)),
    losses: before.filter(id => not kept.has(id)),
  }
}

pub fn Plan.item_after(self, state: State, owner: Str, id: Str) -> Item {
  if id == @id { @item } else { state.tree.item(owner, id) }
}

pub fn Plan.parent_after(self, state: State, owner: Str, id: Str) -> Text? {
  if id == @id { @item.parent } else { state.tree.items.get((owner, id))?.parent }
}

pub spec fn Plan.gains(self, link: Str, item: Str) -> Bool {
  any effect in @effects { effect.link == link and effect.gains.has(item) }
}

pub spec fn Plan.loses(self, link: Str, item: Str) -> Bool {
  any effect in @effects { effect.link == link and effect.losses.has(item) }
}
