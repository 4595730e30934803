// How the sights of a link go, once it has ended or been deleted. A change needs memory for each
// row that it removes, and a link has to end even on a full server. So they go a few at a time:
// 1. The change that ends or deletes the link calls `start`, which removes the first few. If any
//    remain, the link is noted in `Sights.leftovers`.
// 2. A job gives each of those links a turn, and removes a batch, until it has none left.
// 3. If their owner needs the quota before then, `make_room` removes enough of them at once.
//
// The one exception is a link that a restore withdraws, whose sights all go in that change.
// `exclude_all` in placing.stet says why.
import server/http
import server/jobs
import server/saved_state { Tx }
import ./state { State, database, max_sights }

// How many of a link's sights go as it ends. That's enough to make up for its row among the
// leftovers, which a full store may otherwise refuse, and so few that it needs almost no memory.
const first_sweep = 4

// How many rows to remove at a time, in a job that has to work on a full server.
pub const batch_size = 50

// Call it once the link's ending is in its record, or its record is gone.
pub fn start(edit state: State, owner: Str, link: Str) {
  sweep(edit state, owner, link, first_sweep)
}

pub fn add_job(edit router: http.Router<Text>) {
  router.background(() => {
    jobs.when_due(database, s => s.sights.leftovers.times(it => it.turn), take_turn)
  })
}

fn take_turn(edit state: State, edit tx: Tx, key: (Text, Text)) {
  tx.allow_when_full()
  sweep(edit state, key.0, key.1, batch_size)
}

// This runs after every change. Leftovers don't count toward the quota, so they give way to new
// sights. Otherwise a member could store any number, by making and ending links faster than they're
// swept.
pub fn make_room(edit state: State, owner: Str) {
  claim only_sweeps(old state, state)
  claim if (old state).is_valid() { state.is_valid() }

  if state.sights.rows.count_under(owner) <= max_sights { return }
  for (_, link) in state.sights.leftovers.keys_in(:under(owner)) {
    excess = state.sights.rows.count_under(owner) - max_sights
    if excess <= 0 { return }
    sweep(edit state, owner, link, excess)
  }
}

// Removes up to `limit` of the sights that a link has left behind. All sweeping goes through here.
pub fn sweep(edit state: State, owner: Str, link: Str, limit: Size) {
  claim only_sweeps(old state, state)
  claim state.sights.rows.size() >= (old state).sights.rows.size() - limit
  claim if (old state).is_valid() { state.is_valid() } by { state.the_rest_stays_valid(old state) }

  if state.links.get((owner, link)) is some(found) and found.ending is none {
    panic("only a link that has ended is swept")
  }

  state.sights.sweep(owner, link, limit)
}

// No sight has changed, apart from removing those of links that have ended or been deleted.
spec fn only_sweeps(before: State, after: State) -> Bool {
  every owner: Text, link: Text, item: Text {
    after.sight(owner, link, item) == before.sight(owner, link, item)
      or (after.sight(owner, link, item) is none and not before.is_unended(owner, link))
  }
}
