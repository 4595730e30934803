// These tests break each rule in `State.rules` on purpose. The routes never do, so nothing else
// would notice if a rule were weakened or removed.
import sha256
import ./links { Link, Terms }
import ./removal
import ./tree { Item }

const start = Moment.epoch()

// Ann has the folder "docs", and shares it by the link "first", which has been opened once.
// Her "diary" is excluded from it, and her link "ended" has expired.
fn sample() -> State {
  var state = State {}
  add_folder(edit state, "ann", "docs")
  add_folder(edit state, "ann", "diary")
  add_link(edit state, "ann", "first")
  change_link(edit state, "first", link => link.openings = 1)
  state.sights.start_link("ann", "first", ["docs"])
  state.sights.exclude("ann", "first", Set.of(["diary"]))
  add_link(edit state, "ann", "ended")
  change_link(edit state, "ended", link => link.ending = :expired)
  state
}

fn add_link(edit state: State, owner: Str, id: Str) {
  terms = Terms {
    folder: "docs",
    recipient: "Cy",
    expires_at: start + 1h,
    depth: 1,
    max_openings: 2,
  }

  state.links.insert((owner, id), Link { terms, token_hash: sha256.sha256("{owner} {id}") })
}

fn change_link(edit state: State, id: Str, change: fn(edit Link)) {
  expect state.links.update(("ann", id), change)
}

fn show_more(edit state: State, count: Size) {
  state.sights.start_link("ann", "first", List.filled_by(count, i => "{i}"))
}

fn add_folder(edit state: State, owner: Str, id: Str) {
  state.tree.put(owner, id, Item { parent: tree.root, name: "a folder", kind: :folder })
}

// Returns the rule that `user_id` would break by making this edit to the sample.
fn broken_by<E>(user_id: Str, make_edit: fn(edit State) fails E, now: Moment = start) -> Text? {
  before = sample()
  var after = copy before, tx = saved_state.fake_tx(user_id, now)
  make_edit(edit after)
  saved_state.run_rules(before, after, edit tx)
  tx.broken_rule.map(broken => "{broken.text()}")
}

fn broken_by_link_change(id: Str, change: fn(edit Link)) -> Text? {
  broken_by("ann", state => change_link(edit state, id, change))
}

test "only its owner can change an item" {
  rule = "only its owner can change an item"
  expect broken_by("ann", state => add_folder(edit state, "ann", "new")) is none
  expect broken_by("bo", state => add_folder(edit state, "ann", "new")) == rule
  expect broken_by("", state => state.tree.remove_some("ann", 1)) == rule
}

test "only its owner can make, withdraw or delete a link" {
  rule = "only its owner can make, withdraw or delete a link"
  expect broken_by("ann", state => add_link(edit state, "ann", "new")) is none
  expect broken_by("bo", state => add_link(edit state, "ann", "new")) == rule
  expect broken_by("", state => state.links.remove(("ann", "first"))) == rule
  expect broken_by("", state => change_link(edit state, "first", link => link.ending = :withdrawn))
    == rule
}

test "a link opens only while its owner has an account" {
  // The fake Tx has no members.
  expect broken_by("", state => change_link(edit state, "first", link => link.openings = 2))
    == "a link opens only while its owner has an account"
}

test "a link keeps its fixed terms, and never gets an opening back" {
  rule = "a link keeps its fixed terms, and never gets an opening back"
  expect broken_by_link_change("first", link => link.openings = 2) is none
  expect broken_by_link_change("first", link => link.openings = 0) == rule
  expect broken_by_link_change("first", link => link.terms.max_openings = 3) == rule
  expect broken_by_link_change("first", link => link.terms.depth = 2) == rule
  expect broken_by_link_change("first", link => link.terms.folder = "diary") == rule
  expect broken_by_link_change("first", link => link.terms.recipient = "Di") == rule
  expect broken_by_link_change("first", link => link.token_hash = [0; 32]) == rule
}

const expiry_rule = "an expiry changes only as its owner asks"

test "an expiry changes only as its owner asks" {
  later = start + 2h
  expect broken_by("ann", state => state.set_expiry("ann", "first", later)) is none
  for other in ["bo", ""] {
    expect broken_by(other, state => state.set_expiry("ann", "first", later)) == expiry_rule
  }

  expect broken_by_link_change("first", link => link.terms.expires_at += 1h) == expiry_rule
  for (id, asked) in [("new", later), ("first", later + 1h)] {
    expect broken_by("ann", state => {
      add_link(edit state, "ann", "new")
      state.set_expiry("ann", id, asked)
      change_link(edit state, "first", link => link.terms.expires_at = later)
    }) == expiry_rule
  }
}

test "what an earlier change asked for doesn't let an expiry change again" {
  var after = sample(), tx = saved_state.fake_tx("ann", start)
  after.set_expiry("ann", "first", start + 2h)
  var before = copy after
  change_link(edit before, "first", link => link.terms.expires_at = start + 1h)
  saved_state.run_rules(before, after, edit tx)
  expect tx.broken_rule.map(broken => "{broken.text()}") == expiry_rule
}

test "only a live link's expiry can change" {
  rule = "only a live link's expiry can change"
  (due, later) = (start + 1h, start + 2h)
  expect broken_by("ann", state => state.set_expiry("ann", "ended", later)) == rule
  expect broken_by("ann", state => state.set_expiry("ann", "first", later), now: due - 1ms) is none
  expect broken_by("ann", state => state.set_expiry("ann", "first", later), now: due) == rule
}

test "a link that has ended stays ended" {
  expect broken_by_link_change("first", link => link.ending = :expired) is none
  expect broken_by_link_change("ended", link => link.ending = none)
    == "a link that has ended stays ended"
}

test "only its owner can make a link show more" {
  rule = "only its owner can make a link show more"
  expect broken_by("ann", state => show_more(edit state, 1)) is none
  expect broken_by("", state => show_more(edit state, 1)) == rule
}

test "only a live link can come to show more" {
  rule = "only a live link can come to show more"
  for link in ["ended", "missing"] {
    expect broken_by("ann", state => state.sights.show("ann", link, "docs")) == rule
  }

  expect broken_by("ann", state => show_more(edit state, 1), now: start + 1h - 1ms) is none
  expect broken_by("ann", state => show_more(edit state, 1), now: start + 1h) == rule
}

const exclusion_rule = "an exclusion lasts until its owner lifts it"

test "an exclusion that isn't lifted lasts as long as its link and its item" {
  rule = exclusion_rule
  expect broken_by("ann", state => state.sights.show("ann", "first", "diary")) == rule
  expect broken_by("ann", state => state.sights.forget("ann", "first", ["diary"])) == rule
  expect broken_by("ann", state => {
    state.sights.forget("ann", "first", ["diary"])
    state.tree.remove("ann", ["diary"])
  }) is none
}

test "only its owner's lift of that very exclusion ends it" {
  expect broken_by("ann", state => state.lift("ann", "first", "diary")) is none
  expect broken_by("", state => state.lift("ann", "first", "diary")) == exclusion_rule
  for (link, item) in [("first", "taxes"), ("ended", "diary")] {
    expect broken_by("ann", state => {
      state.lift("ann", link, item)
      state.sights.forget("ann", "first", ["diary"])
    }) == exclusion_rule
  }
}

test "an earlier change's lift doesn't end an exclusion that was made again" {
  var before = sample()
  before.lift("ann", "first", "diary")
  before.sights.exclude("ann", "first", Set.of(["diary"]))
  var after = copy before, tx = saved_state.fake_tx("ann", start)
  after.sights.forget("ann", "first", ["diary"])
  saved_state.run_rules(before, after, edit tx)
  expect tx.broken_rule.map(broken => "{broken.text()}") == exclusion_rule
}

test "a member has at most 10,000 items" {
  expect broken_by("ann", state => for i in 2..10_000 { add_folder(edit state, "ann", "{i}") })
    is none
  expect broken_by("ann", state => for i in 1..10_000 { add_folder(edit state, "ann", "{i}") })
    == "You have too many items."
}

test "a member has at most 1,000 links" {
  expect broken_by("ann", state => for i in 2..1_000 { add_link(edit state, "ann", "{i}") }) is none
  expect broken_by("ann", state => for i in 1..1_000 { add_link(edit state, "ann", "{i}") })
    == "You have too many links."
}

test "a member's links cover at most 100,000 items" {
  set_time_limit(120s)
  expect broken_by("ann", state => show_more(edit state, 99_998)) is none
  expect broken_by("ann", state => show_more(edit state, 99_999))
    == "Your links cover too many items."
}

test "just enough of a member's leftovers give way to new sights" {
  set_time_limit(120s)
  var state = sample()
  for (owner, link) in [("ann", "ended"), ("ann", "deleted"), ("bo", "deleted")] {
    state.sights.start_link(owner, link, List.filled_by(100, i => "{i}"))
    sweeping.sweep(edit state, owner, link, 1)
  }

  show_more(edit state, 99_950)
  sweeping.make_room(edit state, "ann")
  expect state.sights.rows.count_under("ann") == 100_000
  expect state.sights.rows.count_under(("ann", "first")) == 99_952
  expect state.sights.leftovers.all().keys() == [("ann", "ended"), ("bo", "deleted")]

  // A live link's never do.
  state.sights.start_link("ann", "first", List.filled_by(49, i => "more {i}"))
  sweeping.make_room(edit state, "ann")
  expect state.sights.rows.count_under("ann") == 100_001
  expect state.sights.rows.count_under("bo") == 99
}

test "a removed member's rows are deleted, and nobody else's are" {
  var state = sample(), tx = saved_state.fake_tx("bo", start)
  add_folder(edit state, "bo", "docs")
  add_link(edit state, "bo", "first")
  state.sights.start_link("bo", "first", ["docs"])
  state.lift("bo", "first", "diary")
  state.set_expiry("bo", "first", start + 2h)
  while removal.remove_member(edit state, edit tx, "bo") {}
  expect state.lifts.size() == 0 and state.expiry_change is none
  expect state.tree.items.all().keys() == [("ann", "diary"), ("ann", "docs")]
  expect state.links.all().keys() == [("ann", "ended"), ("ann", "first")]
  expect state.sights.rows.all().keys() == [("ann", "first", "diary"), ("ann", "first", "docs")]
}
