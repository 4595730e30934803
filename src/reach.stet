// What a link ought to show, for claims to compare the code with. None of this runs.
part of state

pub spec fn State.sight(self, owner: Str, link: Str, item: Str) -> Sight? {
  @sights.rows.row((owner, link, item))
}

// Whether `item` is `folder` or at most `levels` below it, and nothing from one to the other is
// excluded from the link.
pub spec fn State.reaches(
  self,
  owner: Str,
  link: Str,
  folder: Str,
  levels: Int,
  item: Str,
) -> Bool {
  decreases levels

  if levels < 0 or @sight(owner, link, item) == :excluded { return false }
  item == folder
    or (levels > 0
      and @tree.parent_of(owner, item) is some(parent)
      and @reaches(owner, link, folder, levels - 1, parent))
}
