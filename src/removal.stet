// Removing a deleted account's rows, in steps that are small enough for a full server.
import server/saved_state { Tx }
import ./state { State }
import ./sweeping { batch_size }

// A batch may remove a link's own record, as well as `batch_size` of its sights.
const max_batch_rows = batch_size + 1

// Each step waits for the disk, so with one batch the largest account could take over a minute.
const batches_per_step = 5

// Deletes some of a removed member's rows, and returns whether there may be more. The library calls
// it as that member, until it returns false.
pub fn remove_member(edit state: State, edit tx: Tx, _member_id: Str) -> Bool {
  // A step is small enough for a full server. 255 is five batches of 51 rows, and is written out so
  // that the proof fails if a step is made any larger.
  claim row_count(state) >= row_count(old state) - 255
  claim every owner: Text {
    owner == old tx.user_id or has_same_rows(old state, state, owner)
  }

  claim if (old state).is_valid() and not result { has_no_rows(state, old tx.user_id) }
  claim if (old state).is_valid() { state.is_valid() }

  tx.allow_when_full()
  for done in 0..batches_per_step {
    invariant row_count(state) >= row_count(old state) - max_batch_rows * done
    invariant every owner: Text {
      owner == tx.user_id or has_same_rows(old state, state, owner)
    }

    invariant if (old state).is_valid() { state.is_valid() }

    if not remove_batch(edit state, tx.user_id) { return false }
  }

  true
}

fn remove_batch(edit state: State, owner: Str) -> Bool {
  claim row_count(state) >= row_count(old state) - max_batch_rows
  claim every other: Text { other == owner or has_same_rows(old state, state, other) }
  claim if (old state).is_valid() and not result { has_no_rows(state, owner) }
  claim if (old state).is_valid() { state.is_valid() } by { state.the_rest_stays_valid(old state) }

  // A new table won't compile until it's listed here.
  State { tree: _, links: _, sights: _, lifts: _, expiry_change: _ } = state

  // The links go before the items that they show.
  if state.links.count_under(owner) > 0 {
    (_, link) = state.links.all().under(owner).limit(1).keys()[0]
    state.links.remove((owner, link))
    sweeping.sweep(edit state, owner, link, batch_size)
    return true
  }

  if state.sights.leftovers.count_under(owner) > 0 {
    (_, link) = state.sights.leftovers.all().under(owner).limit(1).keys()[0]
    sweeping.sweep(edit state, owner, link, batch_size)
    return true
  }

  state.forget_intents(owner)
  state.tree.remove_some(owner, batch_size)
  state.tree.items.count_under(owner) > 0
}

spec fn row_count(state: State) -> Int {
  state.tree.items.size() + state.links.size() + state.sights.rows.size()
}

spec fn has_same_rows(before: State, after: State, owner: Str) -> Bool {
  every id: Text {
    after.tree.items.row((owner, id)) == before.tree.items.row((owner, id))
      and after.has_same_link(before, owner, id)
  }
}

spec fn has_no_rows(state: State, owner: Str) -> Bool {
  every id: Text, item: Text {
    state.tree.items.row((owner, id)) is none
      and state.links.row((owner, id)) is none
      and state.sights.leftovers.row((owner, id)) is none
      and state.sight(owner, id, item) is none
  }
}
