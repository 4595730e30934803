// Lemmas for the changes that move nothing in a link's folder.
part of state

// Names, expiries and counts of openings make no difference to what a link ought to show.
pub spec fn is_untouched(before: State, after: State, owner: Str, link: Str) -> Bool {
  (was, now) = (before.links.row((owner, link)), after.links.row((owner, link)))
  now?.terms.folder == was?.terms.folder
    and now?.terms.depth == was?.terms.depth
    and now?.ending == was?.ending
    and after.sights.leftovers.row((owner, link)) == before.sights.leftovers.row((owner, link))
    and after.tree.has_same_shape(before.tree, owner)
    and every item: Text {
      after.sight(owner, link, item) == before.sight(owner, link, item)
    }
}

pub proof fn untouched_stays_valid(before: State, after: State, owner: Str, link: Str) {
  claim if is_untouched(before, after, owner, link) and before.is_valid_link(owner, link) {
    after.is_valid_link(owner, link)
  }

  if is_untouched(before, after, owner, link) and before.links.row((owner, link)) is some(found) {
    Terms { folder, depth, .. } = found.terms
    tree.same_under(before.tree, after.tree, owner, tree.trash)
    (was, now) = (before.reach(owner, link), after.reach(owner, link))
    prove every item: Text { was.has(folder, depth, item) == now.has(folder, depth, item) } by {
      reach.same_reach(was, now, folder, depth, item)
    }
  }
}

pub proof fn State.the_rest_stays_valid(self, before: State) {
  spec after = self
  spec changed_are_valid = every owner: Text, link: Text {
    after.is_valid_link(owner, link) or is_untouched(before, after, owner, link)
  }

  spec adds_no_item = every owner: Text, id: Text {
    after.tree.parent_of(owner, id) is none or before.tree.parent_of(owner, id) is not none
  }

  claim if before.is_valid() and changed_are_valid and adds_no_item { after.is_valid() }

  if before.is_valid() and changed_are_valid {
    prove every owner: Text, link: Text { after.is_valid_link(owner, link) } by {
      untouched_stays_valid(before, after, owner, link)
    }
  }
}
