// Opens large links on the built server, while it has too little memory for their listings.
import json
import net
import tasks
import web
import ./driver {
  Link, Listing, add_folder, add_largest_files, check_listing, join, kill, kill_and_erase,
  leave_unread, openings_of_first_link, send, share, start,
}

const files = 9_000

fn share_large(api: web.Client) -> Link {
  folder = add_folder(api, "root")
  add_largest_files(api, folder, files)
  share(api, folder)
}

// A visitor gets the whole listing, or else 503.
fn gets_listing(api: web.Client, link: Link) -> Bool {
  reply = send(api, "POST", "/open/{link.token}")
  if reply.status == 503 { return false }
  if reply.status != 200 { panic("a visitor got {reply.status}") }
  if json.decode<Listing>(reply.body).items.size != files { panic("a listing was cut short") }
  true
}

// Visitors come together while memory fills, so it runs out at a different step for each.
fn try_crowding(ann: web.Client, link: Link, eves: Link, memory: Setting) {
  server = start(memory)
  before = openings_of_first_link(ann)
  var unread = List<net.Conn>(), listings = 0, refusals = 0
  for _ in 0..8 {
    unread.append(leave_unread(eves, 5, 20ms))
    got = tasks.map_index(4, _ => gets_listing(ann, link))
    listings += got.count(it => it)
    refusals += got.count(it => not it)
  }

  if refusals == 0 { panic("memory was never short") }
  if openings_of_first_link(ann) != before + listings { panic("the openings aren't the listings") }

  // Unread listings leave room for a small change.
  _ = add_folder(ann, "root")
  kill(server)
}

// Another client's unread listings fill the memory.
fn try_unread_listings() {
  server = start("256M")
  (ann, eve) = (join("ann"), join("eve"))
  (link, eves) = (share_large(ann), share_large(eve))

  var unread = leave_unread(eves, 40, 150ms)
  listings = List.filled_by(5, _ => gets_listing(ann, link)).count(got => got)
  if listings == 5 { panic("memory was never short") }
  if openings_of_first_link(ann) != listings { panic("the openings aren't the listings") }

  unread.clear()
  _ = tasks.sleep(1s)
  check_listing(ann, link, files)
  kill(server)

  limits: List<Setting> = ["128M", "192M", "320M", "512M"]
  for memory in limits { try_crowding(ann, link, eves, memory) }
}

// However short memory is, an opening is counted just if a listing is sent.
fn try_short_of_memory() {
  var server = start()
  cy = join("cy")
  folder = add_folder(cy, "root")

  // JSON takes six bytes for each of these, so the reply needs more memory than the rows do.
  add_largest_files(cy, folder, 5_000, "\u{1}")
  link = share(cy, folder)
  kill(server)

  // Memory runs out at a different step under each of these, or not at all.
  limits: List<Setting> = ["48M", "56M", "64M", "80M", "96M", "112M", "128M", "160M", "256M"]
  var listings = 0
  for limit in limits {
    server = start(limit)
    status = send(cy, "POST", "/open/{link.token}").status
    if status == 200 { listings += 1 } else if status != 503 { panic("a visitor got {status}") }
    kill(server)
  }

  if listings == limits.size { panic("memory was never short") }
  server = start()
  counted = openings_of_first_link(cy)
  if counted != listings {
    panic("{counted} openings were counted for {listings} listings")
  }

  check_listing(cy, link, 5_000)
  kill_and_erase(server)
}

fn main() {
  try_short_of_memory()
  try_unread_listings()
}
