// Why placing or purging an item leaves every link's list right.
part of placing

spec fn is_placing(
  before: State,
  after: State,
  owner: Str,
  planned: Plan,
  answers: Answers,
  now: Moment,
) -> Bool {
  review.is_preview_of(before, after.tree, owner, planned.id, planned.item.parent)
    and review.are_exact(planned.effects, before, after.tree, owner, now)
    and (every effect in planned.effects { before.is_unended(owner, effect.link) })
    and answers.settle(before, owner, planned)
    and is_carried_out(before, after, owner, planned, answers, now)
}

proof fn placing_stays_valid(
  before: State,
  after: State,
  owner: Str,
  planned: Plan,
  answers: Answers,
  now: Moment,
) {
  require before.is_valid() and is_placing(before, after, owner, planned, answers, now)
  claim after.is_valid()

  prove every member: Text, link: Text { after.is_valid_link(member, link) } by {
    prove before.is_valid_link(member, link)
    if member != owner {
      state.untouched_stays_valid(before, after, member, link)
    } else if before.is_unended(owner, link)
        and not sharing.has_run_out(before, owner, link, now)
        and not names_folder(before, owner, answers.exclude, link) {
      answered_is_in_step(before, after, owner, planned, answers, link)
    }
  }
}

// All that the lemmas below need to know about one link that the change doesn't end.
spec fn is_answered(
  before: State,
  after: State,
  owner: Str,
  planned: Plan,
  answers: Answers,
  link: Str,
) -> Bool {
  before.is_in_step(owner, link)
    and (every item: Text {
      after.tree.parent_of(owner, item) == planned.parent_after(before, owner, item)
    })
    and (every effect in planned.effects { effect.is_exact(before, after.tree, owner) })
    and (every item: Text {
      if answers.excludes(link, item) { planned.gains(link, item) }
    })
    and after.links.row((owner, link)) == before.links.row((owner, link))
    and every item: Text {
      after.sight(owner, link, item) == sight_after(before, owner, planned, answers, link, item)
    }
}

proof fn answered_is_in_step(
  before: State,
  after: State,
  owner: Str,
  planned: Plan,
  answers: Answers,
  link: Str,
) {
  require is_answered(before, after, owner, planned, answers, link)
  require review.is_unaffected(before, after.tree, owner, link)
    or any effect in planned.effects { effect.link == link }
  claim after.is_in_step(owner, link)

  (asked, answered) = (before.reach(owner, link).in_tree(after.tree), after.reach(owner, link))

  if before.links.row((owner, link)) is some(found) {
    Terms { folder, depth, .. } = found.terms
    prove every item: Text {
      (after.sight(owner, link, item) == :shown) == answered.should_show(after.links, item)
    } by {
      reach.excluding_more(asked, answered, folder, depth, item)
      if any effect in planned.effects { effect.link == link } {
        prove every effect in planned.effects {
          if effect.link == link and asked.should_show(before.links, item) {
            answered.has(folder, depth, item)
              != answers.hide(before, owner, planned, link, effect.gains, item)
          }
        } by {
          hidden_is_unreached(before, after, owner, planned, answers, effect, found.terms, item)
        }
      } else {
        reach.same_reach(asked, answered, folder, depth, item)
      }
    }
  }
}

// Of what the link would have shown, the answers hide just what the new exclusions cut off.
proof fn hidden_is_unreached(
  before: State,
  after: State,
  owner: Str,
  planned: Plan,
  answers: Answers,
  effect: Effect,
  terms: Terms,
  item: Str,
) {
  spec link = effect.link
  spec asked = before.reach(owner, link).in_tree(after.tree)
  spec answered = after.reach(owner, link)

  require before.is_in_step(owner, link) and effect.is_exact(before, after.tree, owner)
  require every id: Text {
    after.tree.parent_of(owner, id) == planned.parent_after(before, owner, id)
  }

  require every id: Text {
    answered.excludes(id) == (asked.excludes(id) or answers.excludes(link, id))
  }

  require every id: Text {
    if answers.excludes(link, id) { effect.gains.has(id) }
  }

  require before.links.row((owner, link))?.terms == terms and asked.should_show(before.links, item)

  claim answered.has(terms.folder, terms.depth, item)
    != answers.hide(before, owner, planned, link, effect.gains, item)

  Terms { folder, depth, .. } = terms
  review.hide_by_parent(before, after.tree, owner, planned, answers, link, effect.gains)

  // If the link's own folder is a gain, it's the first, so no hidden gain holds it.
  if effect.gains.has(folder) {
    prove every id: Text { before.sight(owner, link, id) != :shown }
    prove asked.has(folder, depth, effect.gains[0])
    prove effect.gains[0] == folder
  }

  // Nor does one hold what the link showed already.
  reach.new_parent_was_reached(
    before.reach(owner, link),
    after.tree,
    planned.id,
    folder,
    depth,
    planned.item.parent,
  )

  reach.cuts_off(
    asked,
    answered,
    folder,
    depth,
    id => answers.hide(before, owner, planned, link, effect.gains, id),
  )
}

proof fn purging_stays_valid(before: State, after: State, owner: Str, id: Str, now: Moment) {
  require before.is_valid() and before.tree.is_under(owner, tree.trash, id)
  require is_purged(before, after, owner, id, now)
  claim after.is_valid()

  prove every member: Text, link: Text { after.is_valid_link(member, link) } by {
    if member != owner {
      state.untouched_stays_valid(before, after, member, link)
    } else if not is_link_under(before, owner, id, link) {
      survivor_stays_valid(before, after, owner, id, link)
    }
  }
}

// A link whose folder survives a purge showed none of what's gone, since that was in the trash.
proof fn survivor_stays_valid(before: State, after: State, owner: Str, id: Str, link: Str) {
  require before.tree.parent_of(owner, tree.trash) is none
    and before.tree.is_under(owner, tree.trash, id)
  require before.is_valid_link(owner, link)
  require after.has_same_record_and_turn(before, owner, link)
  require not is_link_under(before, owner, id, link)
  require every item: Text {
    is_gone = before.tree.is_under(owner, id, item)
    after.tree.parent_of(owner, item)
        == (if is_gone { none } else { before.tree.parent_of(owner, item) })
      and after.sight(owner, link, item)
        == if is_gone { none } else { before.sight(owner, link, item) }
  }

  claim after.is_valid_link(owner, link)

  if before.links.row((owner, link)) is some(found) and found.ending is none {
    Terms { folder, depth, .. } = found.terms
    tree.others_stay_under(before.tree, after.tree, owner, id, tree.trash)
    if not before.tree.is_under(owner, tree.trash, folder) {
      tree.trashed_together(before.tree, owner, id)
      tree.trashed_together(before.tree, owner, folder)
      (was, now) = (before.reach(owner, link), after.reach(owner, link))
      prove every item: Text {
        was.has(folder, depth, item) == now.has(folder, depth, item)
          and not (was.has(folder, depth, item) and before.tree.is_under(owner, id, item))
      } by {
        reach.same_reach(was, now, folder, depth, item)
      }
    }
  }
}
