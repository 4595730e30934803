// What it means for a State to be valid, and other terms for claims about it. None of this runs.
part of state

pub spec fn State.sight(self, owner: Str, link: Str, item: Str) -> Sight? {
  @sights.rows.row((owner, link, item))
}

pub spec fn State.is_live(self, owner: Str, link: Str, now: Moment) -> Bool {
  @links.row((owner, link)) is some(found) and found.is_live(now)
}

// Whether the link exists, and has no saved ending. Unlike a live one, it may have just expired.
pub spec fn State.is_unended(self, owner: Str, link: Str) -> Bool {
  @links.row((owner, link)) is some(found) and found.ending is none
}

pub spec fn State.reach(self, owner: Str, link: Str) -> Reach {
  Reach { tree: @tree, sights: @sights, owner, link }
}

// Whether the link's list has just what it ought to show.
pub spec fn State.is_in_step(self, owner: Str, link: Str) -> Bool {
  every item: Text {
    (@sight(owner, link, item) == :shown) == @reach(owner, link).should_show(@links, item)
  }
}

// A link that hasn't ended also has its folder, which isn't excluded. Any other has no sights, or
// they're waiting to be swept.
pub spec fn State.is_valid_link(self, owner: Str, link: Str) -> Bool {
  if @links.row((owner, link)) is some(found) and found.ending is none {
    @is_in_step(owner, link)
      and @tree.parent_of(owner, found.terms.folder) is not none
      and @sight(owner, link, found.terms.folder) != :excluded
  } else {
    @sights.is_dropped(owner, link)
  }
}

// Every link's list is right, and the trash isn't inside anything.
pub spec fn State.is_valid(self) -> Bool {
  opaque
  (every owner: Text, link: Text { @is_valid_link(owner, link) })
    and every owner: Text { @tree.parent_of(owner, tree.trash) is none }
}

// Nothing about the link has changed.
pub spec fn State.has_same_link(self, before: State, owner: Str, link: Str) -> Bool {
  @has_same_record_and_turn(before, owner, link)
    and every item: Text { @sight(owner, link, item) == before.sight(owner, link, item) }
}

// The link's record is as it was, and so is its turn to be swept, if it has one.
pub spec fn State.has_same_record_and_turn(self, before: State, owner: Str, link: Str) -> Bool {
  @links.row((owner, link)) == before.links.row((owner, link))
    and @sights.leftovers.row((owner, link)) == before.sights.leftovers.row((owner, link))
}

pub proof fn new_state_is_valid() { claim State {}.is_valid() }
