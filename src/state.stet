// The stored data, and the rules that every change has to follow. Each key begins with the id of
// the member who owns the row, so a lookup for one member can't find another's.
import server/saved_state { Tx }
import server/store
import ./tree { Tree }

pub const max_items = 10_000

pub type State { pub tree: Tree = Tree.empty() }
pub State is store.Tables

pub const database = saved_state.Database<State>.new()

// Deletes a removed member's rows. The library calls it as that member.
pub fn State.remove_member(edit self, edit tx: Tx, _member_id: Str) {
  State { tree: _ } = self  // A new table won't compile until it's listed here.
  @tree.remove_owner(tx.user_id)
}

pub State is saved_state.Stored {
  keeps_members = true

  // This runs after every change, whichever route or job made it. If a rule is broken, nothing is
  // saved. state.tests breaks each one on purpose.
  fn rules(before: State, after: State, edit tx: Tx) {
    State { tree: _ } = after  // A new table won't compile until it's listed here.
    items = after.tree.items

    only_own_items = items.all_changes(before.tree.items, ((owner, _), _, _) => owner == tx.user_id)
    kept_own_items = tx.keeps_rule("only its owner can change an item", only_own_items)
    proved require kept_own_items

    // A request may go over a quota, and then gets 409 with the message.
    tx.guard_rule(
      "the quota of items",
      items.count_under(tx.user_id) <= max_items,
      message: "You have too many items.",
    )
  }
}
