// The stored data. Each key begins with the id of the member who owns the row, so a lookup for one
// member can't find another's.
part intents, rules, validity, proofs/state

import server/saved_state { Tx }
import server/store
import ./links { Link, Links, Terms }
import ./reach { Reach }
import ./sights { Sight, Sights }
import ./sweeping
import ./tree { Name, Tree }

pub type State {
  pub tree: Tree = Tree.empty(),
  pub links: Links = store.Table(),
  pub sights: Sights = Sights.empty(),

  // What owners have asked for, which only the rules read. intents.stet explains both.
  pub readonly lifts: store.Table<Text, Lift, store.Unsaved> = store.Table(),
  pub readonly expiry_change: ExpiryChange? = none,
}

pub State is store.Tables

pub const database = saved_state.Database<State>.new()

pub fn State.rename(edit self, owner: Str, id: Str, name: Name) {
  claim if (old self).is_valid() { @is_valid() } by { @the_rest_stays_valid(old self) }

  @tree.rename(owner, id, name)
}

pub State is saved_state.Stored {
  keeps_members = true

  fn add_to_change(_before: State, edit after: State, edit tx: Tx) {
    sweeping.make_room(edit after, tx.user_id)
  }

  // This runs after every change, whichever route or job made it. If a rule is broken, nothing is
  // saved.
  fn rules(before: State, after: State, edit tx: Tx) {
    // A new table won't compile until it's listed here.
    State { tree: _, links: _, sights: _, lifts: _, expiry_change: _ } = after
    check_items(before, after, edit tx)
    check_links(before, after, edit tx)
    check_sights(before, after, edit tx)
    check_quotas(after, edit tx)

    // No route or job leaves a list wrong. This is only proved, and never runs.
    if not tx.skips_proof {
      proved require if before.is_valid() { after.is_valid() }
    }
  }
}
