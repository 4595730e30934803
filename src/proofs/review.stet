// Why a preview only has to look at what's under the item that moves. Throughout, `placed` is the
// tree as it would be afterward.
part of review

// Whether `placed` is `before` with `id` at this spot, or with no such item if there's no spot.
spec fn is_at(before: Tree, placed: Tree, owner: Str, id: Str, spot: Spot?) -> Bool {
  placed.moves_only(before, owner, id)
    and placed.parent_of(owner, id) == spot?.parent
    and if spot is some(at) {
      before.is_path_up(owner, at.parent, at.distances) and not at.distances.has(id)
    }
}

spec fn Move.leads_to(self, before: Tree, placed: Tree, owner: Str) -> Bool {
  is_at(before, before, owner, @id, @from)
    and is_at(before, placed, owner, @id, @to)
    and placed.parent_of(owner, tree.trash) is none
    and every folder: Text {
      @carried.has(folder) == (crosses_trash(@from, @to) and before.is_under(owner, @id, folder))
    }
}

// Whether the link reaches `item` by a path that doesn't depend on where `id` is.
spec fn reaches_around(reached: Reach, id: Str, folder: Str, levels: Int, item: Str) -> Bool {
  decreases levels

  if levels < 0 or reached.excludes(item) { return false }
  item == folder
    or (levels > 0
      and item != id
      and reached.tree.parent_of(reached.owner, item) is some(parent)
      and reaches_around(reached, id, folder, levels - 1, parent))
}

// How far up the link's folder is from this spot, if nothing on the way is excluded.
spec fn clear_distance(reached: Reach, folder: Str, spot: Spot?) -> Int? {
  at = try spot
  distance = try at.distances.get(folder)
  if reached.has(folder, distance - 1, at.parent) { distance } else { none }
}

proof fn reach_above(
  reached: Reach,
  placed: Tree,
  id: Str,
  spot: Spot,
  folder: Str,
  levels: Int,
  item: Str,
) {
  require is_at(reached.tree, placed, reached.owner, id, spot) and spot.distances.has(item)
  claim reached.in_tree(placed).has(folder, levels, item)
    == (spot.distances.get(folder) is some(distance)
      and distance - spot.distances[item] <= levels
      and reached.has(folder, distance - spot.distances[item], item))
  decreases levels

  if levels > 0 and reached.tree.parent_of(reached.owner, item) is some(parent) {
    reach_above(reached, placed, id, spot, folder, levels - 1, parent)
  }
}

// A path from an item up to the link's folder goes either around `id` or through it.
proof fn reach_splits(
  reached: Reach,
  placed: Tree,
  id: Str,
  spot: Spot?,
  folder: Str,
  levels: Int,
  item: Str,
) {
  require is_at(reached.tree, placed, reached.owner, id, spot)
  claim reached.in_tree(placed).has(folder, levels, item)
    == (reaches_around(reached, id, folder, levels, item)
      or (clear_distance(reached, folder, spot) is some(distance)
        and reached.has(id, levels - distance, item)))
  decreases levels

  if item == id {
    if spot is some(at) {
      reach_above(reached, placed, id, at, folder, levels - 1, at.parent)
    }
  } else if levels > 0 and reached.tree.parent_of(reached.owner, item) is some(parent) {
    reach_splits(reached, placed, id, spot, folder, levels - 1, parent)
  }
}

// It can't go both ways.
proof fn around_is_outside(reached: Reach, id: Str, folder: Str, levels: Int, item: Str) {
  claim if reaches_around(reached, id, folder, levels, item)
      and reached.tree.is_under(reached.owner, id, item) {
    reached.tree.is_under(reached.owner, id, folder)
  }

  decreases levels

  if levels > 0 and reached.tree.parent_of(reached.owner, item) is some(parent) {
    around_is_outside(reached, id, folder, levels - 1, parent)
  }
}

// What's under `id` is in the trash just if its spot is, and nothing else enters or leaves.
proof fn trash_after(before: Tree, placed: Tree, owner: Str, id: Str, spot: Spot?, folder: Str) {
  require is_at(before, placed, owner, id, spot)
  require id != tree.trash and placed.parent_of(owner, tree.trash) is none

  spec is_trashed = spot is some(at) and at.is_in_trash()
  claim placed.is_under(owner, tree.trash, folder)
    == if before.is_under(owner, id, folder) {
      is_trashed
    } else {
      before.is_under(owner, tree.trash, folder)
    }

  tree.others_stay_under(before, placed, owner, id, tree.trash)
  if spot is some(at) {
    tree.path_has_all_above(before, owner, at.parent, at.distances, id)
    tree.path_has_all_above(before, owner, at.parent, at.distances, tree.trash)
  }

  tree.under_by_parents(placed, owner, tree.trash)
  tree.passes_down(
    before,
    owner,
    id,
    item => placed.is_under(owner, tree.trash, item) == is_trashed,
  )
}

spec fn Lens.reach(self) -> Reach { @state.reach(@owner, @link) }

// Whether this is the Lens of a link that hasn't ended, and whose list is right.
spec fn Lens.is_sound(self) -> Bool {
  @state.is_in_step(@owner, @link)
    and @state.links.row((@owner, @link)) is some(found)
    and found.ending is none
    and found.terms == @terms
}

spec fn Lens.is_right(self, move: Move, effect: Effect) -> Bool {
  effect.link == @link and effect.spares_exclusions(@state, @owner) and every placed: Tree {
    if @is_sound() and move.leads_to(@state.tree, placed, @owner) {
      effect.is_exact(@state, placed, @owner)
    }
  }
}

spec fn Lens.would_show(self, placed: Tree, item: Str) -> Bool {
  @reach().in_tree(placed).should_show(@state.links, item)
}

// Whether the link would show `item` by way of `id`, if that were at this spot.
spec fn Lens.reaches_at(self, id: Str, spot: Spot?, item: Str) -> Bool {
  not @state.tree.is_under(@owner, tree.trash, @terms.folder)
    and clear_distance(@reach(), @terms.folder, spot) is some(distance)
    and @reach().has(id, @terms.depth - distance, item)
}

proof fn placing_is_exact(lens: Lens, move: Move, placed: Tree, item: Str) {
  require lens.is_sound() and move.leads_to(lens.state.tree, placed, lens.owner)
  require not move.carried.has(lens.terms.folder)

  spec was_reached = lens.reaches_at(move.id, move.from, item)
  claim if was_reached { lens.shows(item) }
  claim lens.would_show(placed, item)
    == (lens.reaches_at(move.id, move.to, item) or (lens.shows(item) and not was_reached))

  Terms { folder, depth, .. } = lens.terms
  before = lens.state.tree
  trash_after(before, before, lens.owner, move.id, move.from, folder)
  trash_after(before, placed, lens.owner, move.id, move.to, folder)
  prove placed.is_under(lens.owner, tree.trash, folder)
    == before.is_under(lens.owner, tree.trash, folder)
  reach_splits(lens.reach(), before, move.id, move.from, folder, depth, item)
  reach_splits(lens.reach(), placed, move.id, move.to, folder, depth, item)
  if move.from is some(from) and from.distances.get(folder) is some(distance) {
    tree.path_has_all_above(before, lens.owner, from.parent, from.distances, move.id)
    reach.reached_is_under(lens.reach(), move.id, depth - distance, item)
    around_is_outside(lens.reach(), move.id, folder, depth, item)
  }
}

proof fn carrying_is_exact(lens: Lens, move: Move, placed: Tree, item: Str) {
  require lens.is_sound() and move.leads_to(lens.state.tree, placed, lens.owner)
  require move.carried.has(lens.terms.folder)
  claim lens.would_show(placed, item)
    == (not move.to.is_in_trash() and lens.reach().has(lens.terms.folder, lens.terms.depth, item))

  Terms { folder, depth, .. } = lens.terms
  before = lens.state.tree
  trash_after(before, placed, lens.owner, move.id, move.to, folder)
  reach_splits(lens.reach(), before, move.id, move.from, folder, depth, item)
  reach_splits(lens.reach(), placed, move.id, move.to, folder, depth, item)
  tree.path_has_all_above(before, lens.owner, move.to.parent, move.to.distances, move.id)
  if move.from is some(from) {
    tree.path_has_all_above(before, lens.owner, from.parent, from.distances, move.id)
  }
}

// A walk from anywhere under the item still has parents first once the item has moved.
proof fn walk_keeps_order(
  before: Tree,
  placed: Tree,
  owner: Str,
  move: Move,
  top: Str,
  found: [Text],
) {
  require move.leads_to(before, placed, owner) and before.is_under(owner, move.id, top)
  require every at, id in found {
    before.hangs_from(owner, top, found[..at], id) and before.is_under(owner, top, id)
  }

  claim placed.has_parents_first(owner, found)

  tree.path_has_all_above(before, owner, move.to.parent, move.to.distances, move.id)
  if top != move.id {
    if move.from is some(from) {
      tree.path_has_all_above(before, owner, from.parent, from.distances, move.id)
      tree.path_has_all_above(before, owner, from.parent, from.distances, top)
    }

    tree.not_under_itself(before, owner, move.id, top)
  }
}

pub proof fn filter_keeps_order(placed: Tree, owner: Str, ids: [Text], keeps: fn(Text) -> Bool) {
  require every at, id in ids {
    if keeps(id) and placed.parent_of(owner, id) is some(parent) and ids.has(parent) {
      ids[..at].has(parent)
    }
  }

  claim every at, id in ids.filter(keeps) {
    if placed.parent_of(owner, id) is some(parent) and ids.has(parent) and keeps(parent) {
      ids.filter(keeps)[..at].has(parent)
    }
  }

  claim placed.has_parents_first(owner, ids.filter(keeps))

  if ids.last() is some(last) {
    earlier = ids[..ids.size - 1]
    filter_keeps_order(placed, owner, earlier, keeps)
    prove ids == earlier + [last]
  }
}

// Since parents come first, one pass over the gains finds all that's inside an excluded folder.
pub proof fn hide_by_parent(
  before: State,
  placed: Tree,
  owner: Str,
  planned: Plan,
  answers: Answers,
  link: Str,
  gains: [Text],
) {
  require every id: Text {
    placed.parent_of(owner, id) == planned.parent_after(before, owner, id)
  }

  require placed.has_parents_first(owner, gains)
  claim every id in gains {
    answers.hide(before, owner, planned, link, gains, id)
      == (answers.excludes(link, id)
        or (placed.parent_of(owner, id) is some(parent)
          and answers.hide(before, owner, planned, link, gains, parent)))
  }

  if not gains.is_empty() {
    hide_by_parent(before, placed, owner, planned, answers, link, gains[..gains.size - 1])
  }
}
