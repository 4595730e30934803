// The stored data, and the rules that every change has to follow. Each key begins with the id of
// the member who owns the row, so a lookup for one member can't find another's.
part proofs/state

import server/saved_state { Tx }
import server/store
import ./links { Link, Links, Terms }
import ./reach { Reach }
import ./sights { Sight, Sights }
import ./tree { Name, Tree }

// Each member's quotas.
const max_items = 10_000
const max_links = 1_000
pub const max_sights = 100_000

// How many rows to remove at a time, in a job that has to work on a full server.
pub const batch_size = 50

pub type State {
  pub tree: Tree = Tree.empty(),
  pub links: Links = store.Table(),
  pub sights: Sights = Sights.empty(),

  // The latest change of an expiry. It's only here so that `State.rules` can tell one that its
  // owner asked for from one that's made by mistake. It isn't a row, which a full store would
  // refuse.
  pub readonly expiry_change: ExpiryChange? = none,
}

// `count` tells it from an earlier change to the same time.
pub data ExpiryChange { owner: Text, link: Text, expires_at: Moment, count: Int }

pub State is store.Tables

pub const database = saved_state.Database<State>.new()

pub spec fn State.sight(self, owner: Str, link: Str, item: Str) -> Sight? {
  @sights.rows.row((owner, link, item))
}

pub spec fn State.is_live(self, owner: Str, link: Str, now: Moment) -> Bool {
  @links.row((owner, link)) is some(found) and found.is_live(now)
}

// Whether the link exists, and has no saved ending.
pub spec fn State.has_list(self, owner: Str, link: Str) -> Bool {
  @links.row((owner, link)) is some(found) and found.ending is none
}

pub spec fn State.reach(self, owner: Str, link: Str) -> Reach {
  Reach { tree: @tree, sights: @sights, owner, link }
}

// Whether the link's list has just what it ought to show.
pub spec fn State.is_in_step(self, owner: Str, link: Str) -> Bool {
  every item: Text {
    (@sight(owner, link, item) == :shown) == @reach(owner, link).should_show(@links, item)
  }
}

// A link that hasn't ended also has its folder, which isn't excluded. Any other has no sights, or
// they're waiting to be swept.
pub spec fn State.is_valid_link(self, owner: Str, link: Str) -> Bool {
  if @links.row((owner, link)) is some(found) and found.ending is none {
    @is_in_step(owner, link)
      and @tree.parent_of(owner, found.terms.folder) is not none
      and @sight(owner, link, found.terms.folder) != :excluded
  } else {
    @sights.is_dropped(owner, link)
  }
}

// Every link's list is right, and the trash isn't inside anything.
pub spec fn State.is_valid(self) -> Bool {
  opaque
  (every owner: Text, link: Text { @is_valid_link(owner, link) })
    and every owner: Text { @tree.parent_of(owner, tree.trash) is none }
}

pub spec fn State.has_same_link(self, before: State, owner: Str, link: Str) -> Bool {
  @has_same_record(before, owner, link)
    and every item: Text { @sight(owner, link, item) == before.sight(owner, link, item) }
}

// The link is as it was, and so is its place among the leftovers.
pub spec fn State.has_same_record(self, before: State, owner: Str, link: Str) -> Bool {
  @links.row((owner, link)) == before.links.row((owner, link))
    and @sights.leftovers.row((owner, link)) == before.sights.leftovers.row((owner, link))
}

pub proof fn new_state_is_valid() { claim State {}.is_valid() }

pub fn State.rename(edit self, owner: Str, id: Str, name: Name) {
  claim if (old self).is_valid() { @is_valid() } by { @the_rest_stays_valid(old self) }

  @tree.rename(owner, id, name)
}

pub fn State.set_expiry(edit self, owner: Str, id: Str, expires_at: Moment) {
  link = @links.get((owner, id)) else panic("the caller has found the link")
  @links.put((owner, id), Link { ..link, terms: Terms { ..link.terms, expires_at } })
  count = (@expiry_change?.count else 0) + 1
  @expiry_change = ExpiryChange { owner, link: id, expires_at, count }
}

// Whether this is the expiry that the link's owner has set since `before`.
fn State.has_set_expiry(self, before: State, owner: Str, id: Str, expires_at: Moment) -> Bool {
  latest = @expiry_change else return false
  latest.owner == owner
    and latest.link == id
    and latest.expires_at == expires_at
    and before.expiry_change != latest
}

// Removes up to `limit` of the sights that a link has left behind.
pub fn State.sweep(edit self, owner: Str, link: Str, limit: Size) {
  claim @only_sweeps(old self)
  claim if (old self).is_valid() { @is_valid() } by { @the_rest_stays_valid(old self) }

  if @links.get((owner, link)) is some(found) and found.ending is none {
    panic("only a link that has ended is swept")
  }

  @sights.sweep(owner, link, limit)
}

// Leftovers don't count toward the quota, so they give way to new sights. Otherwise a member could
// store any number, by making and ending links faster than they're swept.
fn State.make_room(edit self, owner: Str) {
  claim @only_sweeps(old self)
  claim if (old self).is_valid() { @is_valid() }

  if @sights.rows.count_under(owner) <= max_sights { return }
  for (_, link) in @sights.leftovers.keys_in(:under(owner)) {
    excess = @sights.rows.count_under(owner) - max_sights
    if excess <= 0 { return }
    @sweep(owner, link, excess)
  }
}

// No sight has changed, apart from removing those of links that have ended or been deleted.
pub spec fn State.only_sweeps(self, before: State) -> Bool {
  every owner: Text, link: Text, item: Text {
    @sight(owner, link, item) == before.sight(owner, link, item)
      or (@sight(owner, link, item) is none and not before.has_list(owner, link))
  }
}

spec fn State.row_count(self) -> Int { @tree.items.size() + @links.size() + @sights.rows.size() }

spec fn State.has_same_rows(self, before: State, owner: Str) -> Bool {
  every id: Text {
    @tree.items.row((owner, id)) == before.tree.items.row((owner, id))
      and @has_same_link(before, owner, id)
  }
}

spec fn State.has_no_rows(self, owner: Str) -> Bool {
  every id: Text, item: Text {
    @tree.items.row((owner, id)) is none
      and @links.row((owner, id)) is none
      and @sights.leftovers.row((owner, id)) is none
      and @sight(owner, id, item) is none
  }
}

// Deletes some of a removed member's rows, and returns whether there may be more. The library calls
// it as that member, until it returns false.
pub fn State.remove_member(edit self, edit tx: Tx, _member_id: Str) -> Bool {
  // A call is small enough for a full server, and touches nobody else's rows.
  claim @row_count() >= (old self).row_count() - 255
  claim every owner: Text { owner == old tx.user_id or @has_same_rows(old self, owner) }
  claim if (old self).is_valid() and not result { @has_no_rows(old tx.user_id) }
  claim if (old self).is_valid() { @is_valid() }

  tx.allow_when_full()

  // Each call waits for the disk, so with one batch the largest account could take over a minute.
  for done in 0..5 {
    invariant @row_count() >= (old self).row_count() - 51 * done
    invariant every owner: Text { owner == tx.user_id or @has_same_rows(old self, owner) }
    invariant if (old self).is_valid() { @is_valid() }

    if not @remove_batch(tx.user_id) { return false }
  }

  true
}

fn State.remove_batch(edit self, owner: Str) -> Bool {
  claim @row_count() >= (old self).row_count() - 51
  claim every other: Text { other == owner or @has_same_rows(old self, other) }
  claim if (old self).is_valid() and not result { @has_no_rows(owner) }
  claim if (old self).is_valid() { @is_valid() } by { @the_rest_stays_valid(old self) }

  // A new table won't compile until it's listed here.
  State { tree: _, links: _, sights: _, expiry_change: _ } = self

  // The links go before the items that they show.
  if @links.count_under(owner) > 0 {
    (_, link) = @links.all().under(owner).limit(1).keys()[0]
    @links.remove((owner, link))
    @sights.sweep(owner, link, batch_size)
    return true
  }

  if @sights.leftovers.count_under(owner) > 0 {
    (_, link) = @sights.leftovers.all().under(owner).limit(1).keys()[0]
    @sights.sweep(owner, link, batch_size)
    return true
  }

  @sights.forget_lifts(owner)
  if @expiry_change?.owner == owner { @expiry_change = none }
  @tree.remove_some(owner, batch_size)
  @tree.items.count_under(owner) > 0
}

pub State is saved_state.Stored {
  keeps_members = true

  fn add_to_change(_before: State, edit after: State, edit tx: Tx) { after.make_room(tx.user_id) }

  // This runs after every change, whichever route or job made it. If a rule is broken, nothing is
  // saved. state.tests breaks each one on purpose.
  fn rules(before: State, after: State, edit tx: Tx) {
    // A new table won't compile until it's listed here.
    State { tree: _, links, sights: _, expiry_change: _ } = after
    items = after.tree.items
    sights = after.sights.rows

    only_own_items = items.all_changes(before.tree.items, ((owner, _), _, _) => owner == tx.user_id)
    kept_own_items = tx.keeps_rule("only its owner can change an item", only_own_items)
    proved require kept_own_items

    // A visitor or a job may count an opening or save another ending. `visit` claims when it does.
    only_own_links = links.all_changes(before.links, ((owner, _), was, link) => {
      owner == tx.user_id
        or (was is some(earlier)
          and link is some(later)
          and (later.ending != :withdrawn or earlier.ending == :withdrawn))
    })

    kept_own_links =
      tx.keeps_rule("only its owner can make, withdraw or delete a link", only_own_links)
    proved require kept_own_links

    // A member's rows outlast their account, until `remove_member` gets to them.
    only_members = links.all_changes(before.links, ((owner, _), was, link) => match (was, link) {
      (some(earlier), some(later)) => later.openings == earlier.openings
        or owner == tx.user_id
        or tx.members.get(owner) is not none
      else => true
    })

    kept_members = tx.keeps_rule("a link opens only while its owner has an account", only_members)
    proved require kept_members

    // Every term but the expiry is fixed. Link's own `where` keeps the count within the limit.
    only_runs_down = links.all_changes(before.links, (_, was, link) => match (was, link) {
      (some(earlier), some(later)) => later.token_hash == earlier.token_hash
        and later.terms == Terms { ..earlier.terms, expires_at: later.terms.expires_at }
        and later.openings >= earlier.openings
      else => true
    })

    kept_runs_down =
      tx.keeps_rule("a link keeps its fixed terms, and never gets an opening back", only_runs_down)
    proved require kept_runs_down

    only_as_asked = links.all_changes(before.links, ((owner, id), was, link) => match (was, link) {
      (some(earlier), some(later)) => later.terms.expires_at == earlier.terms.expires_at
        or (owner == tx.user_id and after.has_set_expiry(before, owner, id, later.terms.expires_at))
      else => true
    })

    kept_as_asked = tx.keeps_rule("an expiry changes only as its owner asks", only_as_asked)
    proved require kept_as_asked

    // The next rule is about saved endings, so it doesn't cover a link that has only just expired.
    only_in_time = links.all_changes(before.links, (_, was, link) => match (was, link) {
      (some(earlier), some(later)) =>
        later.terms.expires_at == earlier.terms.expires_at or earlier.is_live(tx.now)
      else => true
    })

    kept_in_time = tx.keeps_rule("only a live link's expiry can change", only_in_time)
    proved require kept_in_time

    stays_ended = links.all_changes(before.links, (_, was, link) => match (was, link) {
      (some(earlier), some(later)) => earlier.ending is none or later.ending == earlier.ending
      else => true
    })

    kept_ended = tx.keeps_rule("a link that has ended stays ended", stays_ended)
    proved require kept_ended

    only_own_sights = sights.all_changes(before.sights.rows, ((owner, _, _), _, sight) => {
      owner == tx.user_id or sight is none
    })

    kept_own_sights = tx.keeps_rule("only its owner can make a link show more", only_own_sights)
    proved require kept_own_sights

    only_live = sights.all_changes(before.sights.rows, ((owner, id, _), was, sight) => {
      sight != :shown
        or was == :shown
        or (links.get((owner, id)) is some(link) and link.is_live(tx.now))
    })

    kept_live = tx.keeps_rule("only a live link can come to show more", only_live)
    proved require kept_live

    stays_excluded = sights.all_changes(before.sights.rows, ((owner, id, item), was, sight) => {
      is_moot = not items.has((owner, item))
        or not (links.get((owner, id)) is some(link) and link.ending is none)
      was != :excluded
        or sight == :excluded
        or (sight is none and is_moot)
        or (owner == tx.user_id and after.sights.has_lifted(before.sights, owner, id, item))
    })

    kept_excluded = tx.keeps_rule("an exclusion lasts until its owner lifts it", stays_excluded)
    proved require kept_excluded

    // A request may go over a quota, and then gets 409 with the message.
    tx.guard_rule(
      "the quota of items",
      items.count_under(tx.user_id) <= max_items,
      message: "You have too many items.",
    )
    tx.guard_rule(
      "the quota of links",
      links.count_under(tx.user_id) <= max_links,
      message: "You have too many links.",
    )
    tx.guard_rule(
      "the quota of sights",
      sights.count_under(tx.user_id) <= max_sights,
      message: "Your links cover too many items.",
    )

    // No route or job leaves a list wrong. This is only proved, and never runs.
    if not tx.skips_proof {
      proved require if before.is_valid() { after.is_valid() }
    }
  }
}
