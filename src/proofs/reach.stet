// Lemmas that tie a walk of the tree to what a link reaches.
part of reach

pub proof fn reaches_more(reach: Reach, top: Str, levels: Int, other: Int, item: Str) {
  about reach.has(top, levels, item), reach.has(top, other, item)
  claim if reach.has(top, levels, item)
      and (levels <= other or reach.tree.is_within(reach.owner, top, other, item)) {
    reach.has(top, other, item)
  }

  decreases levels

  if levels > 0 and reach.tree.parent_of(reach.owner, item) is some(parent) {
    reaches_more(reach, top, levels - 1, other - 1, parent)
  }
}

// A walk that keeps nothing that's excluded finds only what the link reaches.
pub proof fn walk_finds_only(reach: Reach, top: Str, levels: Int, found: [Text], item: Str) {
  require every each in found {
    not reach.excludes(each) and reach.tree.hangs_from(reach.owner, top, found, each)
  }

  claim if found.has(item) and reach.tree.is_within(reach.owner, top, levels, item) {
    reach.has(top, levels, item)
  }

  decreases levels

  if levels > 0 and reach.tree.parent_of(reach.owner, item) is some(parent) {
    walk_finds_only(reach, top, levels - 1, found, parent)
  }
}

// A walk that keeps all that the link reaches finds it all.
pub proof fn walk_finds_all(reach: Reach, top: Str, levels: Int, found: [Text]) {
  require every item: Text {
    if reach.has(top, levels, item) and reach.tree.hangs_from(reach.owner, top, found, item) {
      found.has(item)
    }
  }

  claim every item: Text {
    if reach.has(top, levels, item) { found.has(item) }
  }

  decreases levels

  if levels > 0 { walk_finds_all(reach, top, levels - 1, found) }
}

pub proof fn reached_is_under(reach: Reach, top: Str, levels: Int, item: Str) {
  claim if reach.has(top, levels, item) { reach.tree.is_under(reach.owner, top, item) }
}

// What a link reaches depends only on what's under its folder.
pub proof fn same_reach(a: Reach, b: Reach, top: Str, levels: Int, item: Str) {
  require a.owner == b.owner
  require every id: Text {
    if a.tree.is_under(a.owner, top, id) or b.tree.is_under(a.owner, top, id) {
      a.tree.parent_of(a.owner, id) == b.tree.parent_of(a.owner, id)
        and a.excludes(id) == b.excludes(id)
    }
  }

  claim a.has(top, levels, item) == b.has(top, levels, item)
  decreases levels

  if levels > 0 and a.tree.parent_of(a.owner, item) is some(parent) {
    same_reach(a, b, top, levels - 1, parent)
  }
}

pub proof fn excluding_more(a: Reach, b: Reach, top: Str, levels: Int, item: Str) {
  require identical(a.tree, b.tree) and a.owner == b.owner
  require every id: Text {
    if a.excludes(id) { b.excludes(id) }
  }

  claim if b.has(top, levels, item) { a.has(top, levels, item) }
  decreases levels

  if levels > 0 and a.tree.parent_of(a.owner, item) is some(parent) {
    excluding_more(a, b, top, levels - 1, parent)
  }
}

// If `is_cut` is true of what `b` excludes and passes down from there, `b` reaches all the rest.
pub proof fn cuts_off(a: Reach, b: Reach, top: Str, levels: Int, is_cut: fn(Str) -> Bool) {
  require identical(a.tree, b.tree) and a.owner == b.owner
  require every id: Text {
    if a.has(top, levels, id) {
      is_cut(id)
        == (b.excludes(id)
          or (id != top and a.tree.parent_of(a.owner, id) is some(parent) and is_cut(parent)))
    }
  }

  claim every id: Text {
    if a.has(top, levels, id) { b.has(top, levels, id) != is_cut(id) }
  }

  decreases levels

  if levels > 0 { cuts_off(a, b, top, levels - 1, is_cut) }
}

// A move brings an item within reach only if the folder that it moves to was within reach.
pub proof fn new_parent_was_reached(
  reach: Reach,
  placed: Tree,
  id: Str,
  top: Str,
  levels: Int,
  item: Str,
) {
  require placed.moves_only(reach.tree, reach.owner, id)
  claim if reach.in_tree(placed).has(top, levels, item) and not reach.has(top, levels, item) {
    placed.parent_of(reach.owner, id) is some(to) and reach.has(top, levels, to)
  }

  decreases levels

  if levels > 0 and placed.parent_of(reach.owner, item) is some(parent) {
    new_parent_was_reached(reach, placed, id, top, levels - 1, parent)
  }
}
