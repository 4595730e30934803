// The stored data. Each key begins with the id of the member who owns the row, so a lookup for one
// member can't find another's.
part rules, validity, proofs/state

import server/saved_state { Tx }
import server/store
import ./links { Link, Links, Terms }
import ./reach { Reach }
import ./sights { Sight, Sights }
import ./sweeping
import ./tree { Name, Tree }

pub type State {
  pub tree: Tree = Tree.empty(),
  pub links: Links = store.Table(),
  pub sights: Sights = Sights.empty(),

  // The latest change of an expiry. It's only here so that `State.rules` can tell one that its
  // owner asked for from one that's made by mistake. It isn't a row, which a full store would
  // refuse.
  pub readonly expiry_change: ExpiryChange? = none,
}

// `count` tells it from an earlier change to the same time.
pub data ExpiryChange { owner: Text, link: Text, expires_at: Moment, count: Int }

pub State is store.Tables

pub const database = saved_state.Database<State>.new()

pub fn State.rename(edit self, owner: Str, id: Str, name: Name) {
  claim if (old self).is_valid() { @is_valid() } by { @the_rest_stays_valid(old self) }

  @tree.rename(owner, id, name)
}

pub fn State.set_expiry(edit self, owner: Str, id: Str, expires_at: Moment) {
  link = @links.get((owner, id)) else panic("the caller has found the link")
  @links.put((owner, id), Link { ..link, terms: Terms { ..link.terms, expires_at } })
  count = (@expiry_change?.count else 0) + 1
  @expiry_change = ExpiryChange { owner, link: id, expires_at, count }
}

// Whether this is the expiry that the link's owner has set since `before`.
fn State.has_set_expiry(self, before: State, owner: Str, id: Str, expires_at: Moment) -> Bool {
  latest = @expiry_change else return false
  latest.owner == owner
    and latest.link == id
    and latest.expires_at == expires_at
    and before.expiry_change != latest
}

pub fn State.forget_expiry_change(edit self, owner: Str) {
  if @expiry_change?.owner == owner { @expiry_change = none }
}

pub State is saved_state.Stored {
  keeps_members = true

  fn add_to_change(_before: State, edit after: State, edit tx: Tx) {
    sweeping.make_room(edit after, tx.user_id)
  }

  // This runs after every change, whichever route or job made it. If a rule is broken, nothing is
  // saved.
  fn rules(before: State, after: State, edit tx: Tx) {
    // A new table won't compile until it's listed here.
    State { tree: _, links: _, sights: _, expiry_change: _ } = after
    check_items(before, after, edit tx)
    check_links(before, after, edit tx)
    check_sights(before, after, edit tx)
    check_quotas(after, edit tx)

    // No route or job leaves a list wrong. This is only proved, and never runs.
    if not tx.skips_proof {
      proved require if before.is_valid() { after.is_valid() }
    }
  }
}
