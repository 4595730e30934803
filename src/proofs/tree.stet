// Lemmas about what's under what.
part of tree

pub proof fn within_more(tree: Tree, owner: Str, top: Str, levels: Int, more: Int, id: Str) {
  about tree.is_within(owner, top, levels, id), tree.is_within(owner, top, more, id)
  claim if levels <= more and tree.is_within(owner, top, levels, id) {
    tree.is_within(owner, top, more, id)
  }

  decreases levels

  if levels > 0 and tree.parent_of(owner, id) is some(parent) {
    within_more(tree, owner, top, levels - 1, more - 1, parent)
  }
}

pub proof fn within_is_under(tree: Tree, owner: Str, top: Str, steps: Steps, id: Str) {
  claim if tree.is_within(owner, top, steps.count, id) { tree.is_under(owner, top, id) }
}

pub proof fn under_by_parent(tree: Tree, owner: Str, top: Str, id: Str) {
  claim tree.is_under(owner, top, id)
    == (id == top
      or (tree.parent_of(owner, id) is some(parent) and tree.is_under(owner, top, parent)))
}

// What's true of `top`, and passes from each folder to its items, is true of all that's under
// `top`.
pub proof fn passes_down(tree: Tree, owner: Str, top: Str, holds: fn(Str) -> Bool) {
  require holds(top)
  require every id: Text {
    if id != top and tree.parent_of(owner, id) is some(parent) and holds(parent) { holds(id) }
  }

  claim every id: Text {
    if tree.is_under(owner, top, id) { holds(id) }
  }

  prove every id: Text, steps: Steps {
    if tree.is_within(owner, top, steps.count, id) { holds(id) }
  } by {
    passes_down_by(tree, owner, top, holds, steps.count, id)
  }
}

proof fn passes_down_by(
  tree: Tree,
  owner: Str,
  top: Str,
  holds: fn(Str) -> Bool,
  levels: Int,
  item: Str,
) {
  require holds(top)
  require every id: Text {
    if id != top and tree.parent_of(owner, id) is some(parent) and holds(parent) { holds(id) }
  }

  claim if tree.is_within(owner, top, levels, item) { holds(item) }
  decreases levels

  if levels > 0 and tree.parent_of(owner, item) is some(parent) {
    passes_down_by(tree, owner, top, holds, levels - 1, parent)
  }
}

pub proof fn path_has_all_above(
  tree: Tree,
  owner: Str,
  start: Str,
  path: Map<Text, Int>,
  top: Str,
) {
  require tree.is_path_up(owner, start, path)
  claim every id: Text {
    if path.has(id) and tree.is_under(owner, top, id) { path.has(top) }
  }

  claim path.has(top) == tree.is_under(owner, top, start)

  if not path.has(top) { passes_down(tree, owner, top, id => not path.has(id)) }
}

proof fn within_parent(tree: Tree, owner: Str, top: Str, levels: Int, id: Str) {
  claim if tree.is_within(owner, top, levels, id) and tree.parent_of(owner, top) is some(above) {
    tree.is_within(owner, above, levels + 1, id)
  }

  decreases levels

  if levels > 0 and tree.parent_of(owner, id) is some(parent) {
    within_parent(tree, owner, top, levels - 1, parent)
  }
}

// In a list that has each item after its parent, none is deeper than its position.
proof fn within_position(tree: Tree, owner: Str, top: Str, ids: [Text]) {
  require every at, id in ids { tree.hangs_from(owner, top, ids[..at], id) }
  claim every id in ids { tree.is_within(owner, top, ids.size, id) }

  if not ids.is_empty() { within_position(tree, owner, top, ids[..ids.size - 1]) }
}

pub proof fn under_by_parents(tree: Tree, owner: Str, top: Str) {
  claim every id: Text {
    tree.is_under(owner, top, id)
      == (id == top
        or (tree.parent_of(owner, id) is some(parent) and tree.is_under(owner, top, parent)))
  }
}

// Moving `id` makes no difference to what's above the items that aren't under it.
pub proof fn others_stay_under(before: Tree, after: Tree, owner: Str, id: Str, top: Str) {
  require every item: Text {
    before.is_under(owner, id, item)
      or item == id
      or after.parent_of(owner, item) == before.parent_of(owner, item)
  }

  claim every item: Text {
    before.is_under(owner, id, item)
      or after.is_under(owner, top, item) == before.is_under(owner, top, item)
  }

  passes_down(
    before,
    owner,
    top,
    item => before.is_under(owner, id, item) or after.is_under(owner, top, item),
  )
  passes_down(
    after,
    owner,
    top,
    item => before.is_under(owner, id, item) or before.is_under(owner, top, item),
  )
}

// If a folder were inside itself, all that's above it would be inside it too.
pub proof fn not_under_itself(tree: Tree, owner: Str, above: Str, folder: Str) {
  require tree.is_under(owner, above, folder) and not tree.is_under(owner, folder, above)
  claim if tree.parent_of(owner, folder) is some(parent) {
    not tree.is_under(owner, folder, parent)
  }

  if tree.parent_of(owner, folder) is some(parent) and tree.is_under(owner, folder, parent) {
    passes_down(tree, owner, above, id => not tree.is_under(owner, folder, id))
  }
}

pub proof fn same_under(before: Tree, after: Tree, owner: Str, top: Str) {
  require after.has_same_shape(before, owner)
  claim every id: Text {
    after.is_under(owner, top, id) == before.is_under(owner, top, id)
  }

  passes_down(before, owner, top, id => after.is_under(owner, top, id))
  passes_down(after, owner, top, id => before.is_under(owner, top, id))
}

// What's in a folder is in the trash just if the folder is.
pub proof fn trashed_together(tree: Tree, owner: Str, folder: Str) {
  require tree.parent_of(owner, trash) is none
  claim every id: Text {
    if tree.is_under(owner, folder, id) {
      tree.is_under(owner, trash, id) == tree.is_under(owner, trash, folder)
    }
  }

  passes_down(
    tree,
    owner,
    folder,
    id => tree.is_under(owner, trash, id) == tree.is_under(owner, trash, folder),
  )
}
