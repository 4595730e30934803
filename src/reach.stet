// What a link ought to show, worked out from the tree. Claims compare the saved lists, the previews
// and the listings with it. None of this runs.
part proofs/reach

import ./links { Links }
import ./sights { Sights }
import ./tree { Steps, Tree }

// A tree, and what's excluded from one link.
pub type Reach { pub tree: Tree, pub sights: Sights, pub owner: Text, pub link: Text }

pub spec fn Reach.excludes(self, item: Str) -> Bool {
  @sights.rows.row((@owner, @link, item)) == :excluded
}

// Whether `item` is `top` or at most `levels` below it, and nothing from one to the other is
// excluded.
pub spec fn Reach.has(self, top: Str, levels: Int, item: Str) -> Bool {
  claim if result {
    @tree.is_within(@owner, top, levels, item) and not @excludes(top)
  }

  decreases levels

  if levels < 0 or @excludes(item) { return false }
  item == top
    or (levels > 0
      and @tree.parent_of(@owner, item) is some(parent)
      and @has(top, levels - 1, parent))
}

pub spec fn Reach.should_show(self, links: Links, item: Str) -> Bool {
  links.row((@owner, @link)) is some(link)
    and link.ending is none
    and not @tree.is_under(@owner, tree.trash, link.terms.folder)
    and @has(link.terms.folder, link.terms.depth, item)
}

pub spec fn Reach.in_tree(self, other: Tree) -> Reach { Reach { ..self, tree: other } }
