// These tests break each rule in `State.rules` on purpose. The routes never do, so nothing else
// would notice if a rule were weakened or removed.
import ./tree { Item }

const start = Moment.epoch()

// Ann has the folder "docs".
fn sample() -> State {
  var state = State {}
  add_folder(edit state, "ann", "docs")
  state
}

fn add_folder(edit state: State, owner: Str, id: Str) {
  state.tree.add(owner, id, Item { parent: tree.root, name: "a folder", kind: :folder })
}

// Returns the rule that `user_id` would break by making this edit to the sample.
fn broken_by<E>(user_id: Str, make_edit: fn(edit State) fails E) -> Text? {
  before = sample()
  var after = copy before, tx = saved_state.fake_tx(user_id, start)
  make_edit(edit after)
  saved_state.run_rules(before, after, edit tx)
  tx.broken_rule.map(broken => "{broken.text()}")
}

test "only its owner can change an item" {
  rule = "only its owner can change an item"
  expect broken_by("ann", state => add_folder(edit state, "ann", "new")) is none
  expect broken_by("bo", state => add_folder(edit state, "ann", "new")) == rule
  expect broken_by("", state => state.tree.remove_owner("ann")) == rule
}

test "a member has at most 10,000 items" {
  expect broken_by("ann", state => for i in 1..10_000 { add_folder(edit state, "ann", "{i}") })
    is none
  expect broken_by("ann", state => for i in 0..10_000 { add_folder(edit state, "ann", "{i}") })
    == "You have too many items."
}

test "a removed member's rows are deleted, and nobody else's are" {
  var state = sample(), tx = saved_state.fake_tx("bo", start)
  add_folder(edit state, "bo", "docs")
  state.remove_member(edit tx, "bo")
  expect state.tree.items.all().keys() == [("ann", "docs")]
}
