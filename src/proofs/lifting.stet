// Why lifting an exclusion leaves the link's list right.
part of lifting

// `lifted` is the link without that exclusion, and before the answers add any.
proof fn lifting_stays_valid(
  before: State,
  after: State,
  lifted: Reach,
  planned: Plan,
  answers: Answers,
) {
  spec owner = lifted.owner
  spec link = lifted.link

  require before.is_valid_link(owner, link) and before.sight(owner, link, planned.id) == :excluded
  require before.is_unended(owner, link)
    and before.tree.items.row((owner, planned.id)) == planned.item
  require lifts_only(before.reach(owner, link), lifted, planned.id)
    and is_exact(planned, before, lifted)
  require every effect in planned.effects {
    effect.link == link and before.tree.has_parents_first(owner, effect.gains)
  }

  require review.are_gains(planned, answers.exclude)
  require identical(after.tree, before.tree) and identical(after.links, before.links)
  require is_carried_out(before, after, owner, link, planned, answers)

  claim after.is_valid_link(owner, link)

  (was, answered) = (before.reach(owner, link), after.reach(owner, link))
  if before.links.row((owner, link)) is some(found) {
    Terms { folder, depth, .. } = found.terms
    prove every item: Text {
      if answers.excludes(link, item) { is_gained(before, lifted, item) }
    }

    prove every item: Text {
      answered.excludes(item) == (lifted.excludes(item) or answers.excludes(link, item))
    }

    prove every item: Text {
      (if was.has(folder, depth, item) { lifted.has(folder, depth, item) })
        and if answered.has(folder, depth, item) { lifted.has(folder, depth, item) }
    } by {
      reach.excluding_more(lifted, was, folder, depth, item)
    }

    prove not is_gained(before, lifted, folder)
    if planned.effects.is_empty() {
      prove every item: Text {
        answered.has(folder, depth, item) == lifted.has(folder, depth, item)
      } by {
        reach.same_reach(lifted, answered, folder, depth, item)
      }
    } else {
      gains = planned.effects[0].gains
      prove every item: Text { gains.has(item) == is_gained(before, lifted, item) }
      review.hide_by_parent(before, before.tree, owner, planned, answers, link, gains)

      // No hidden gain holds what the link showed already, since its parent showed too.
      prove every item: Text {
        if item != folder
            and was.has(folder, depth, item)
            and before.tree.parent_of(owner, item) is some(parent) {
          was.has(folder, depth, parent)
        }
      }

      if not before.tree.is_under(owner, tree.trash, folder) {
        reach.cuts_off(
          lifted,
          answered,
          folder,
          depth,
          id => answers.hide(before, owner, planned, link, gains, id),
        )
      }
    }
  }
}
