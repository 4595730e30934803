// Lemmas for the changes that move nothing in a link's folder.
part of state

pub proof fn untouched_stays_valid(before: State, after: State, owner: Str, link: Str) {
  spec is_untouched =
    after.has_same_link(before, owner, link) and after.tree.has_same_shape(before.tree, owner)
  claim if is_untouched and before.is_valid_link(owner, link) { after.is_valid_link(owner, link) }

  if is_untouched and before.links.row((owner, link)) is some(found) {
    Terms { folder, depth, .. } = found.terms
    tree.same_under(before.tree, after.tree, owner, tree.trash)
    (was, now) = (before.reach(owner, link), after.reach(owner, link))
    prove every item: Text { was.has(folder, depth, item) == now.has(folder, depth, item) } by {
      reach.same_reach(was, now, folder, depth, item)
    }
  }
}

pub proof fn all_untouched_stay_valid(before: State, after: State) {
  claim every owner: Text, link: Text {
    if before.is_valid()
        and after.has_same_link(before, owner, link)
        and after.tree.has_same_shape(before.tree, owner) {
      after.is_valid_link(owner, link)
    }
  } by {
    untouched_stays_valid(before, after, owner, link)
  }
}
