// What replies show. They have their own types, so that a field that's added to a stored row isn't
// sent by accident.
import json { Json }
import server/http
import ./links { Link, Terms }
import ./tree { Item, Tree }

pub type PageSize = Int where 1 <= it <= 1_000

// Which page of a list to show. `from` is the previous page's `next`.
pub data Paging is http.Query { from: Text = "", limit: PageSize = 100 }

pub type KindName = folder | file

pub data ItemView is Json { id: Text, parent: Text, name: Text, kind: KindName, content: Text? }

pub fn item(id: Str, stored: Item) -> ItemView {
  Item { parent, name, kind, trashed_from: _ } = stored
  match kind {
    :folder => ItemView { id, parent, name, kind: :folder, content: none }
    :file(content) => ItemView { id, parent, name, kind: :file, content }
  }
}

pub fn items(tree: Tree, owner: Str, ids: [Text]) -> List<ItemView> {
  claim succeeds == every id in ids { tree.items.row((owner, id)) is not none }
  claim if succeeds {
    result.size == ids.size and every at, id in ids {
      tree.items.row((owner, id)) is some(stored) and result[at] == item(id, stored)
    }
  }

  ids.map(id => item(id, tree.item(owner, id)))
}

pub data LinkView is Json {
  id: Text,
  folder: Text,
  recipient: Text,
  expires_at: Moment,
  depth: Int,
  max_openings: Int,
  openings: Int,
  status: Text,
}

pub fn link(id: Str, stored: Link, now: Moment) -> LinkView {
  Terms { folder, recipient, expires_at, depth, max_openings } = stored.terms
  status = if stored.ending_at(now) is some(ending) { ending.name } else { "live" }
  LinkView {
    id,
    folder,
    recipient,
    expires_at,
    depth,
    max_openings,
    openings: stored.openings,
    status,
  }
}
