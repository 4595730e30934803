// The rules that every change has to follow. `State.rules` checks them, and state.tests breaks each
// one on purpose.
part of state

// Each member's quotas.
const max_items = 10_000
const max_links = 1_000
pub const max_sights = 100_000

inline fn check_items(before: State, after: State, edit tx: Tx) {
  items = after.tree.items
  only_own_items = items.all_changes(before.tree.items, ((owner, _), _, _) => owner == tx.user_id)
  kept_own_items = tx.keeps_rule("only its owner can change an item", only_own_items)
  proved require kept_own_items
}

inline fn check_links(before: State, after: State, edit tx: Tx) {
  // A visitor or a job may count an opening or save another ending. `visit` claims when it does.
  only_own_links = after.links.all_changes(before.links, ((owner, _), was, link) => {
    owner == tx.user_id
      or (was is some(earlier)
        and link is some(later)
        and (later.ending != :withdrawn or earlier.ending == :withdrawn))
  })

  kept_own_links =
    tx.keeps_rule("only its owner can make, withdraw or delete a link", only_own_links)
  proved require kept_own_links

  // A member's rows outlast their account, until `remove_member` gets to them.
  only_members = all_link_edits(before, after, ((owner, _), earlier, later) => {
    later.openings == earlier.openings or owner == tx.user_id or tx.members.get(owner) is not none
  })

  kept_members = tx.keeps_rule("a link opens only while its owner has an account", only_members)
  proved require kept_members

  // Every term but the expiry is fixed. Link's own `where` keeps the count within the limit.
  only_runs_down = all_link_edits(before, after, (_, earlier, later) => {
    later.token_hash == earlier.token_hash
      and later.terms == Terms { ..earlier.terms, expires_at: later.terms.expires_at }
      and later.openings >= earlier.openings
  })

  kept_runs_down =
    tx.keeps_rule("a link keeps its fixed terms, and never gets an opening back", only_runs_down)
  proved require kept_runs_down

  only_as_asked = all_link_edits(before, after, ((owner, id), earlier, later) => {
    later.terms.expires_at == earlier.terms.expires_at
      or (owner == tx.user_id and after.has_set_expiry(before, owner, id, later.terms.expires_at))
  })

  kept_as_asked = tx.keeps_rule("an expiry changes only as its owner asks", only_as_asked)
  proved require kept_as_asked

  // The next rule is about saved endings, so it doesn't cover a link that has only just expired.
  only_in_time = all_link_edits(before, after, (_, earlier, later) => {
    later.terms.expires_at == earlier.terms.expires_at or earlier.is_live(tx.now)
  })

  kept_in_time = tx.keeps_rule("only a live link's expiry can change", only_in_time)
  proved require kept_in_time

  stays_ended = all_link_edits(before, after, (_, earlier, later) => {
    earlier.ending is none or later.ending == earlier.ending
  })

  kept_ended = tx.keeps_rule("a link that has ended stays ended", stays_ended)
  proved require kept_ended
}

// Whether `rule` is true of each link that was edited, given its key and its record before and
// after. It isn't asked about a link that was made or deleted.
inline fn all_link_edits(
  before: State,
  after: State,
  rule: fn((Text, Text), Link, Link) -> Bool,
) -> Bool {
  after.links.all_changes(before.links, (key, was, link) => match (was, link) {
    (some(earlier), some(later)) => rule(key, earlier, later)
    else => true
  })
}

inline fn check_sights(before: State, after: State, edit tx: Tx) {
  items = after.tree.items
  links = after.links
  sights = after.sights.rows

  only_own_sights = sights.all_changes(before.sights.rows, ((owner, _, _), _, sight) => {
    owner == tx.user_id or sight is none
  })

  kept_own_sights = tx.keeps_rule("only its owner can make a link show more", only_own_sights)
  proved require kept_own_sights

  only_live = sights.all_changes(before.sights.rows, ((owner, id, _), was, sight) => {
    sight != :shown
      or was == :shown
      or (links.get((owner, id)) is some(link) and link.is_live(tx.now))
  })

  kept_live = tx.keeps_rule("only a live link can come to show more", only_live)
  proved require kept_live

  stays_excluded = sights.all_changes(before.sights.rows, ((owner, id, item), was, sight) => {
    is_moot = not items.has((owner, item))
      or not (links.get((owner, id)) is some(link) and link.ending is none)
    was != :excluded
      or sight == :excluded
      or (sight is none and is_moot)
      or (owner == tx.user_id and after.has_lifted(before, owner, id, item))
  })

  kept_excluded = tx.keeps_rule("an exclusion lasts until its owner lifts it", stays_excluded)
  proved require kept_excluded
}

// A request may go over a quota, and then gets 409 with the message.
fn check_quotas(after: State, edit tx: Tx) {
  tx.guard_rule(
    "the quota of items",
    after.tree.items.count_under(tx.user_id) <= max_items,
    message: "You have too many items.",
  )
  tx.guard_rule(
    "the quota of links",
    after.links.count_under(tx.user_id) <= max_links,
    message: "You have too many links.",
  )
  tx.guard_rule(
    "the quota of sights",
    after.sights.rows.count_under(tx.user_id) <= max_sights,
    message: "Your links cover too many items.",
  )
}
