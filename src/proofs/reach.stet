// Lemmas that tie a walk of the tree to what a link reaches.
part of reach

pub proof fn reaches_more(reach: Reach, top: Str, levels: Int, other: Int, item: Str) {
  about reach.has(top, levels, item), reach.has(top, other, item)
  claim if reach.has(top, levels, item)
      and (levels <= other or reach.tree.is_within(reach.owner, top, other, item)) {
    reach.has(top, other, item)
  }

  decreases levels

  if levels > 0 and reach.tree.parent_of(reach.owner, item) is some(parent) {
    reaches_more(reach, top, levels - 1, other - 1, parent)
  }
}

// A walk that keeps nothing that's excluded finds only what the link reaches.
pub proof fn walk_finds_only(reach: Reach, top: Str, levels: Int, found: [Text], item: Str) {
  require every each in found {
    not reach.excludes(each) and reach.tree.hangs_from(reach.owner, top, found, each)
  }

  claim if found.has(item) and reach.tree.is_within(reach.owner, top, levels, item) {
    reach.has(top, levels, item)
  }

  decreases levels

  if levels > 0 and reach.tree.parent_of(reach.owner, item) is some(parent) {
    walk_finds_only(reach, top, levels - 1, found, parent)
  }
}

// A walk that keeps all that the link reaches finds it all.
pub proof fn walk_finds_all(reach: Reach, top: Str, levels: Int, found: [Text]) {
  require every item: Text {
    if reach.has(top, levels, item) and reach.tree.hangs_from(reach.owner, top, found, item) {
      found.has(item)
    }
  }

  claim every item: Text {
    if reach.has(top, levels, item) { found.has(item) }
  }

  decreases levels

  if levels > 0 { walk_finds_all(reach, top, levels - 1, found) }
}

pub proof fn reached_is_under(reach: Reach, top: Str, levels: Int, item: Str) {
  claim if reach.has(top, levels, item) { reach.tree.is_under(reach.owner, top, item) }

  tree.within_is_under(reach.tree, reach.owner, top, Steps { count: levels }, item)
}
