// The stored data. Each key begins with the id of the member who owns the row, so a lookup for one
// member can't find another's.
part rules, validity, proofs/state

import server/saved_state { Tx }
import server/store
import ./links { Link, Links, Terms }
import ./reach { Reach }
import ./sights { Sight, Sights }
import ./tree { Name, Tree }

// How many rows to remove at a time, in a job that has to work on a full server.
pub const batch_size = 50

pub type State {
  pub tree: Tree = Tree.empty(),
  pub links: Links = store.Table(),
  pub sights: Sights = Sights.empty(),

  // The latest change of an expiry. It's only here so that `State.rules` can tell one that its
  // owner asked for from one that's made by mistake. It isn't a row, which a full store would
  // refuse.
  pub readonly expiry_change: ExpiryChange? = none,
}

// `count` tells it from an earlier change to the same time.
pub data ExpiryChange { owner: Text, link: Text, expires_at: Moment, count: Int }

pub State is store.Tables

pub const database = saved_state.Database<State>.new()

pub fn State.rename(edit self, owner: Str, id: Str, name: Name) {
  claim if (old self).is_valid() { @is_valid() } by { @the_rest_stays_valid(old self) }

  @tree.rename(owner, id, name)
}

pub fn State.set_expiry(edit self, owner: Str, id: Str, expires_at: Moment) {
  link = @links.get((owner, id)) else panic("the caller has found the link")
  @links.put((owner, id), Link { ..link, terms: Terms { ..link.terms, expires_at } })
  count = (@expiry_change?.count else 0) + 1
  @expiry_change = ExpiryChange { owner, link: id, expires_at, count }
}

// Whether this is the expiry that the link's owner has set since `before`.
fn State.has_set_expiry(self, before: State, owner: Str, id: Str, expires_at: Moment) -> Bool {
  latest = @expiry_change else return false
  latest.owner == owner
    and latest.link == id
    and latest.expires_at == expires_at
    and before.expiry_change != latest
}

// Removes up to `limit` of the sights that a link has left behind.
pub fn State.sweep(edit self, owner: Str, link: Str, limit: Size) {
  claim @only_sweeps(old self)
  claim if (old self).is_valid() { @is_valid() } by { @the_rest_stays_valid(old self) }

  if @links.get((owner, link)) is some(found) and found.ending is none {
    panic("only a link that has ended is swept")
  }

  @sights.sweep(owner, link, limit)
}

// Leftovers don't count toward the quota, so they give way to new sights. Otherwise a member could
// store any number, by making and ending links faster than they're swept.
fn State.make_room(edit self, owner: Str) {
  claim @only_sweeps(old self)
  claim if (old self).is_valid() { @is_valid() }

  if @sights.rows.count_under(owner) <= max_sights { return }
  for (_, link) in @sights.leftovers.keys_in(:under(owner)) {
    excess = @sights.rows.count_under(owner) - max_sights
    if excess <= 0 { return }
    @sweep(owner, link, excess)
  }
}

// No sight has changed, apart from removing those of links that have ended or been deleted.
pub spec fn State.only_sweeps(self, before: State) -> Bool {
  every owner: Text, link: Text, item: Text {
    @sight(owner, link, item) == before.sight(owner, link, item)
      or (@sight(owner, link, item) is none and not before.has_list(owner, link))
  }
}

spec fn State.row_count(self) -> Int { @tree.items.size() + @links.size() + @sights.rows.size() }

spec fn State.has_same_rows(self, before: State, owner: Str) -> Bool {
  every id: Text {
    @tree.items.row((owner, id)) == before.tree.items.row((owner, id))
      and @has_same_link(before, owner, id)
  }
}

spec fn State.has_no_rows(self, owner: Str) -> Bool {
  every id: Text, item: Text {
    @tree.items.row((owner, id)) is none
      and @links.row((owner, id)) is none
      and @sights.leftovers.row((owner, id)) is none
      and @sight(owner, id, item) is none
  }
}

// Deletes some of a removed member's rows, and returns whether there may be more. The library calls
// it as that member, until it returns false.
pub fn State.remove_member(edit self, edit tx: Tx, _member_id: Str) -> Bool {
  // A call is small enough for a full server, and touches nobody else's rows.
  claim @row_count() >= (old self).row_count() - 255
  claim every owner: Text { owner == old tx.user_id or @has_same_rows(old self, owner) }
  claim if (old self).is_valid() and not result { @has_no_rows(old tx.user_id) }
  claim if (old self).is_valid() { @is_valid() }

  tx.allow_when_full()

  // Each call waits for the disk, so with one batch the largest account could take over a minute.
  for done in 0..5 {
    invariant @row_count() >= (old self).row_count() - 51 * done
    invariant every owner: Text { owner == tx.user_id or @has_same_rows(old self, owner) }
    invariant if (old self).is_valid() { @is_valid() }

    if not @remove_batch(tx.user_id) { return false }
  }

  true
}

fn State.remove_batch(edit self, owner: Str) -> Bool {
  claim @row_count() >= (old self).row_count() - 51
  claim every other: Text { other == owner or @has_same_rows(old self, other) }
  claim if (old self).is_valid() and not result { @has_no_rows(owner) }
  claim if (old self).is_valid() { @is_valid() } by { @the_rest_stays_valid(old self) }

  // A new table won't compile until it's listed here.
  State { tree: _, links: _, sights: _, expiry_change: _ } = self

  // The links go before the items that they show.
  if @links.count_under(owner) > 0 {
    (_, link) = @links.all().under(owner).limit(1).keys()[0]
    @links.remove((owner, link))
    @sights.sweep(owner, link, batch_size)
    return true
  }

  if @sights.leftovers.count_under(owner) > 0 {
    (_, link) = @sights.leftovers.all().under(owner).limit(1).keys()[0]
    @sights.sweep(owner, link, batch_size)
    return true
  }

  @sights.forget_lifts(owner)
  if @expiry_change?.owner == owner { @expiry_change = none }
  @tree.remove_some(owner, batch_size)
  @tree.items.count_under(owner) > 0
}

pub State is saved_state.Stored {
  keeps_members = true

  fn add_to_change(_before: State, edit after: State, edit tx: Tx) { after.make_room(tx.user_id) }

  // This runs after every change, whichever route or job made it. If a rule is broken, nothing is
  // saved.
  fn rules(before: State, after: State, edit tx: Tx) {
    // A new table won't compile until it's listed here.
    State { tree: _, links: _, sights: _, expiry_change: _ } = after
    check_items(before, after, edit tx)
    check_links(before, after, edit tx)
    check_sights(before, after, edit tx)
    check_quotas(after, edit tx)

    // No route or job leaves a list wrong. This is only proved, and never runs.
    if not tx.skips_proof {
      proved require if before.is_valid() { after.is_valid() }
    }
  }
}
