// Opens a large link on the built server, while another client's unread listings fill its memory.
import exec
import json
import net
import settings
import tasks
import web
import ./driver {
  Link, Listing, add_folder, add_largest_file, check_listing, join, leave_unread,
  openings_of_first_link, send, share, start,
}

const files = 9_000

fn share_large(api: web.Client) -> Link {
  folder = add_folder(api, "root")
  _ = tasks.map_index(files, max_tasks: 16, _ => add_largest_file(api, folder))
  share(api, folder)
}

// A visitor gets the whole listing, or else 503.
fn gets_listing(api: web.Client, link: Link) -> Bool {
  reply = send(api, "POST", "/open/{link.token}")
  if reply.status == 503 { return false }
  if reply.status != 200 { panic("a visitor got {reply.status}") }
  if json.decode<Listing>(reply.body).items.size != files { panic("a listing was cut short") }
  true
}

// Visitors come together while memory fills, so it runs out at a different step for each.
fn try_crowding(ann: web.Client, link: Link, eves: Link, memory: Setting) {
  server = start(memory)
  before = openings_of_first_link(ann)
  var unread = List<net.Conn>(), listings = 0, refusals = 0
  for _ in 0..8 {
    unread.append(leave_unread(eves, 5, 20ms))
    got = tasks.map_index(4, _ => gets_listing(ann, link))
    listings += got.count(it => it)
    refusals += got.count(it => not it)
  }

  if refusals == 0 { panic("memory was never short") }
  if openings_of_first_link(ann) != before + listings { panic("the openings aren't the listings") }

  // Unread listings leave room for a small change.
  _ = add_folder(ann, "root")
  _ = exec.stop(server, :kill, 0s)
}

fn main() {
  url = settings.url("URL") else panic("URL isn't set")
  server = start("256M")
  (ann, eve) = (join(url, "ann"), join(url, "eve"))
  (link, eves) = (share_large(ann), share_large(eve))

  var unread = leave_unread(eves, 40, 150ms)
  listings = List.filled_by(5, _ => gets_listing(ann, link)).count(got => got)
  if listings == 5 { panic("memory was never short") }
  if openings_of_first_link(ann) != listings { panic("the openings aren't the listings") }

  unread.clear()
  _ = tasks.sleep(1s)
  check_listing(ann, link, files)
  _ = exec.stop(server, :kill, 0s)

  limits: List<Setting> = ["128M", "192M", "320M", "512M"]
  for memory in limits { try_crowding(ann, link, eves, memory) }
}
