// When a visitor's listing gets 503 for lack of memory. A listing is sent whole, and stays in
// memory until it's read. It's refused in two cases, and neither uses an opening:
// - It's larger than `max_listing_bytes`, which `admit` checks.
// - Memory runs out while it's being made, which `catching_stops` notices.
import error
import runtime
import tasks
import server/http { Attempt, Response }

// Listings may fill memory up to this percentage of its limit. The rest is kept for ending links.
const listings_percent = 80

// Small listings may go on up to this percentage, so that large ones don't shut them out. A listing
// is small if `small_listings_that_fit` of its size would fit below that.
const small_listings_percent = 85
const small_listings_that_fit = 100

// A listing of this size takes less memory than its connection does, so there's always room for it.
const tiny_listing_bytes = 4_096

// A listing is copied only if `copies_that_fit` of it would fit below this percentage, which is
// well short of the 75 at which the server is full. That's ample room for the copy, for the one
// that the library then makes, and for another visitor's listing.
const copying_percent = 60
const copies_that_fit = 6

// Runs a visit, and tells it how large its listing may be. The visit has to pass that to `admit`.
pub fn run_visit(
  visit: concurrent fn(Int) -> Attempt<Response> fails error.Error,
) -> Attempt<Response> {
  max_bytes = max_listing_bytes()
  match catching_stops(() => visit(max_bytes)) {
    :passed(listing) => :passed(unshared_if_room(listing))
    :refused(refusal) => :refused(refusal)
  }
}

fn max_listing_bytes() -> Int {
  max_small_bytes = room_below(small_listings_percent) / small_listings_that_fit
  max(max(room_below(listings_percent), max_small_bytes), tiny_listing_bytes)
}

// Fails with 503 if the listing is too large. Call it in the change that counts the opening, so
// that a failure undoes the count.
pub fn admit(take listing: Response, max_bytes: Int) -> Response {
  if body_of(listing).size > max_bytes { fail low_on_memory() }

  // The store copies a change's result. If memory ran out then, the library couldn't tell whether
  // the opening had been saved. Copying a shared body takes no memory.
  listing.shared()
}

// A shared body counts as stored data, so unread listings could make the server full. An ordinary
// copy doesn't count. But the opening has been used by now, so making the copy mustn't fail.
fn unshared_if_room(take listing: Response) -> Response {
  body = body_of(listing)
  has_room = copies_that_fit * body.size < room_below(copying_percent)
  if has_room { http.json(200, body) } else { listing }
}

fn body_of(listing: Response) -> Str { listing.bytes()?.utf8() else panic("a listing is JSON") }

// Runs `f` in a task of its own. If that runs out of memory before it has saved anything, the
// request goes on, and this fails with 503.
fn catching_stops<T: Copy + Owned>(f: concurrent fn() -> T fails error.Error) -> T {
  tasks.isolated(f) catch tasks.StopReport(stop) {
    failure = error.new(500, "a change was stopped")
    if stop.had_side_effect { fail failure.as_partly_done() }
    if stop.reason is not :memory { fail failure }
    fail low_on_memory()
  }
}

fn low_on_memory() -> error.Error {
  error.with_client_message(
    error.unavailable("memory is short"),
    "the service is low on memory right now",
  )
}

// How many more bytes can be used before this percentage of the memory limit is.
fn room_below(percent: Int) -> Int {
  match (runtime.read(:memory_limit), runtime.read(:memory)) {
    (some(limit), some(used)) => limit / 100 * percent - used
    else => Int.max_value()
  }
}
