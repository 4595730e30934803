// Each member's tree of folders and files. It knows nothing about links.
part proofs/tree

import codec
import error
import server/store

// Every member has these two folders, which have no rows.
pub const root = "root"
pub const trash = "trash"

// A visitor's program may use a name as a file's name, so it can't be one that leaves its folder.
pub type Name = Text
  where is_name(it), "must be 1 to 255 bytes, not . or .., with no slash or control character"

fn is_name(text: Str) -> Bool {
  not text.is_blank()
    and text.size <= 255
    and text != "."
    and text != ".."
    and text.bytes.all(byte => byte >= ' ' and byte != 0x7f and byte != '/' and byte != '\\')
}

// Says where a file's contents live, such as a URL or a storage key. It's never followed here.
pub type Reference = Text where 1 <= it.size <= 1_024

pub type Kind = folder | file(Reference)

// `trashed_from` is the last parent of an item that's directly in the trash.
pub data Item { parent: Text, name: Name, kind: Kind, trashed_from: Text? = none }

pub data ItemIndexes { place: store.Index<(Text, Text, Text)> }  // owner, parent and name

pub ItemIndexes is store.Indexes<(Text, Text), Item> {
  fn add_keys(edit self, key: (Text, Text), item: Item) {
    @place.add((key.0, item.parent, item.name))
  }
}

pub type Tree {
  // By owner and id.
  pub readonly items: store.Table<(Text, Text), Item, store.InMemory, ItemIndexes> = store.Table(),
}

pub Tree is store.Tables

pub fn Tree.empty() -> Tree { Tree {} }

// Visitors see ids, and the gaps in a counter would tell them how much is hidden.
pub fn new_id() -> Text { codec.hex(Random.bytes(12)) }

// Someone else's item gets 404, as if it didn't exist.
pub fn Tree.item(self, owner: Str, id: Str) -> Item { error.found(@items.get((owner, id))) }

// The same, but the root and the trash pass too.
pub fn Tree.check_exists(self, owner: Str, id: Str) {
  if id != root and id != trash { _ = @item(owner, id) }
}

pub spec fn Tree.parent_of(self, owner: Str, id: Str) -> Text? { @items.row((owner, id))?.parent }

// Whether `id` is `top`, or is at most `levels` below it.
pub spec fn Tree.is_within(self, owner: Str, top: Str, levels: Int, id: Str) -> Bool {
  decreases levels

  if levels <= 0 { return levels == 0 and id == top }
  id == top
    or (@parent_of(owner, id) is some(parent) and @is_within(owner, top, levels - 1, parent))
}

// Unlike an Int, this has no limit.
pub spec data Steps { count: Int }

// Whether `id` is `top`, or is inside it at any depth.
pub spec fn Tree.is_under(self, owner: Str, top: Str, id: Str) -> Bool {
  opaque
  any steps: Steps { @is_within(owner, top, steps.count, id) }
}

// Whether `id` is `top`, or its parent is one of `ids`.
pub spec fn Tree.hangs_from(self, owner: Str, top: Str, ids: [Text], id: Str) -> Bool {
  id == top or (@parent_of(owner, id) is some(parent) and ids.has(parent))
}

pub spec fn Tree.has_parents_first(self, owner: Str, ids: [Text]) -> Bool {
  every at, id in ids {
    if @parent_of(owner, id) is some(parent) and ids.has(parent) { ids[..at].has(parent) }
  }
}

// Whether each of the owner's other items is where it was.
pub spec fn Tree.moves_only(self, before: Tree, owner: Str, id: Str) -> Bool {
  every other: Text {
    other == id or @parent_of(owner, other) == before.parent_of(owner, other)
  }
}

pub spec fn Tree.has_same_shape(self, before: Tree, owner: Str) -> Bool {
  every id: Text { @parent_of(owner, id) == before.parent_of(owner, id) }
}

fn Tree.children(self, owner: Str, folder: Str) -> List<(Text, Text)> {
  claim every key: (Text, Text) {
    result.has(key) == (key.0 == owner and @parent_of(owner, key.1) == folder)
  }

  @items.all_by(it => it.place).under((owner, folder)).keys()
}

// The ids of `top` and of what's at most `levels` below it, with each item after its parent. An
// item that `keeps` refuses is left out, along with all that's inside it.
pub fn Tree.walk(self, owner: Str, top: Str, levels: Int, keeps: fn(Str) -> Bool) -> List<Text> {
  claim every id in result { keeps(id) and @is_within(owner, top, levels, id) }
  claim every at, id in result { @hangs_from(owner, top, result[..at], id) }
  claim every id: Text {
    if keeps(id) and @is_within(owner, top, levels, id) and @hangs_from(owner, top, result, id) {
      result.has(id)
    }
  }

  claim result.is_empty() == (levels < 0 or not keeps(top))
  claim if not result.is_empty() { result[0] == top }

  var found = List<Text>()
  if levels < 0 or not keeps(top) { return found }
  found.push(top)

  var done = 0
  for level in 0..levels {
    invariant 0 <= done <= found.size and found.has(top)
    invariant every id in found { keeps(id) and @is_within(owner, top, level, id) }
    invariant every i, id in found { @hangs_from(owner, top, found[..i], id) }
    invariant every id: Text {
      if keeps(id) and @hangs_from(owner, top, found[..done], id) { found.has(id) }
    }

    invariant every id in found {
      if @is_within(owner, top, level - 1, id) { found[..done].has(id) }
    }

    level_end = found.size
    if done == level_end { break }
    spec earlier = found
    for at in done..level_end {
      invariant every id in found {
        keeps(id) and @is_within(owner, top, level + 1, id) and @hangs_from(owner, top, earlier, id)
      }

      invariant every id: Text {
        if keeps(id) and @hangs_from(owner, top, earlier[..at], id) { found.has(id) }
      }

      spec so_far = found
      children = @children(owner, found[at])
      for n, (_, child) in children {
        invariant every i in so_far.size..found.size {
          keeps(found[i]) and @parent_of(owner, found[i]) == earlier[at]
        }

        invariant every key in children[..n] {
          if keeps(key.1) { found.has(key.1) }
        }

        if keeps(child) { found.push(child) }
      }
    }

    done = level_end
  }

  found
}

// The ids of an item and of all that's inside it.
pub fn Tree.subtree(self, owner: Str, id: Str) -> List<Text> {
  claim every item: Text { result.has(item) == @is_under(owner, id, item) }

  found = @walk(owner, id, Int.max_value(), _ => true)

  // No list is long enough for the walk to run out of levels.
  proof within_position(self, owner, id, found)
  proof passes_down(self, owner, id, item => found.has(item))
  found
}

// The folders above an item in `parent`, and how far up each is. `parent` is 1, and the root or the
// trash is last.
pub fn Tree.distances_above(self, owner: Str, parent: Str) -> Map<Text, Int> {
  claim @is_path_up(owner, parent, result)

  var distances = Map<Text, Int>(), folder: Text = parent
  loop {
    invariant if distances.is_empty() { folder == parent } else { distances.get(parent) == 1 }
    invariant @is_within(owner, folder, distances.size, parent)
    invariant every each, distance in distances {
      @is_within(owner, each, distance - 1, parent)
        and @parent_of(owner, each) is some(above)
        and (distances.get(above) == distance + 1
          or (above == folder and distance == distances.size))
    }

    proof within_parent(self, owner, folder, distances.size, parent)
    if distances.has(folder) { panic("a folder is never inside itself") }
    distances[folder] = distances.size + 1
    folder = @items.get((owner, folder))?.parent else return distances
  }
}

// Whether `path` has `start` and each folder above it, numbered from 1.
pub spec fn Tree.is_path_up(self, owner: Str, start: Str, path: Map<Text, Int>) -> Bool {
  path.get(start) == 1 and every folder, distance in path {
    distance >= 1
      and @is_within(owner, folder, distance - 1, start)
      and if @parent_of(owner, folder) is some(above) {
        path.get(above) is some(next) and next == distance + 1
      }
  }
}

fn Tree.is_in_trash(self, owner: Str, id: Str) -> Bool {
  claim succeeds == (@parent_of(owner, id) is not none)
  claim if @parent_of(owner, id) is some(folder) {
    succeeds and result == @is_under(owner, trash, folder)
  }

  claim if succeeds and id != trash { result == @is_under(owner, trash, id) }

  parent = @item(owner, id).parent
  above = @distances_above(owner, parent)
  proof path_has_all_above(self, owner, parent, above, trash)
  above.has(trash)
}

// Whether `id` is the root, or one of the owner's folders that isn't in the trash.
pub spec fn Tree.can_hold(self, owner: Str, id: Str) -> Bool {
  id == root
    or (@items.row((owner, id)) is some(item)
      and item.kind is :folder
      and not @is_under(owner, trash, item.parent))
}

// Fails unless items can be put in this folder.
pub fn Tree.check_folder(self, owner: Str, id: Str) {
  claim succeeds == @can_hold(owner, id)

  if id == root { return }
  if @item(owner, id).kind is not :folder {
    fail error.conflict("That is a file, and not a folder.", code: "not_a_folder")
  }

  @check_not_in_trash(owner, id)
}

fn Tree.check_not_in_trash(self, owner: Str, id: Str) {
  if @is_in_trash(owner, id) {
    fail error.conflict("That is in the trash.", code: "in_trash")
  }
}

pub fn Tree.check_in_trash(self, owner: Str, id: Str) {
  if not @is_in_trash(owner, id) {
    fail error.conflict("That isn't in the trash.", code: "not_in_trash")
  }
}

// The next three return the item as it would be afterward, or fail if that isn't possible.
pub fn Tree.moved(self, owner: Str, id: Str, to: Str) -> Item {
  @check_not_in_trash(owner, id)
  @check_folder(owner, to)
  if @distances_above(owner, to).has(id) {
    fail error.conflict("A folder can't go inside itself.", code: "inside_itself")
  }

  Item { ..@item(owner, id), parent: to }
}

pub fn Tree.trashed(self, owner: Str, id: Str) -> Item {
  @check_not_in_trash(owner, id)
  item = @item(owner, id)
  Item { ..item, parent: trash, trashed_from: item.parent }
}

// With no `to`, the item goes back where it was.
pub fn Tree.restored(self, owner: Str, id: Str, to: Text?) -> Item {
  @check_in_trash(owner, id)
  item = @item(owner, id)
  parent = to
    else @way_back(owner, item)
    else fail error.conflict(
      "Its folder is gone or in the trash, so send `to`.",
      code: "needs_folder",
    )

  @check_folder(owner, parent)
  Item { ..item, parent, trashed_from: none }
}

fn Tree.way_back(self, owner: Str, item: Item) -> Text? {
  folder = try item.trashed_from
  if @distances_above(owner, folder).has(root) { folder } else { none }
}

// This is for placing.stet, which keeps the links in step.
pub fn Tree.put(edit self, owner: Str, id: Str, take item: Item) {
  require id != trash

  @items.put((owner, id), item)
}

pub fn Tree.rename(edit self, owner: Str, id: Str, name: Name) {
  @items.put((owner, id), Item { ..@item(owner, id), name })
}

pub fn Tree.remove(edit self, owner: Str, ids: [Text]) {
  claim every key: (Text, Text) {
    @items.row(key)
      == if key.0 == owner and ids.has(key.1) { none } else { (old self).items.row(key) }
  }

  for id in ids { @items.remove((owner, id)) }
}

// Removes up to `limit` of a member's items, wherever they are.
pub fn Tree.remove_some(edit self, owner: Str, limit: Size) {
  claim every key: (Text, Text) {
    @items.row(key) == (old self).items.row(key) or (key.0 == owner and @items.row(key) is none)
  }

  claim @items.size() >= (old self).items.size() - limit

  keys = @items.all().under(owner).limit(limit).keys()
  for at, key in keys {
    invariant @items.size() >= (old self).items.size() - at

    @items.remove(key)
  }
}
