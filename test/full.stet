// Ends large links on the built server, once other members have filled its memory.
import exec
import io
import json { Json }
import settings
import tasks
import web
import ./driver {
  Entry, Link, add_folder, add_largest_file, add_photos, leave_unread, call, check_refused, fill,
  join, link_to, max_items, share, start,
}

data Status is Json { status: Text }
data Statuses is Json { links: List<Status> }
data Detail is Json { link: Status, items: List<Entry>, excluded: List<Entry> }

fn withdraw(api: web.Client, link: Link) { _ = call(api, 200, "POST", "/links/{link.id}/withdraw") }

fn delete(api: web.Client, link: Link) { _ = call(api, 204, "DELETE", "/links/{link.id}") }

fn check_first_three_ended(api: web.Client, links: [Link]) {
  for link in links[..2] { check_refused(api, link, 410, "withdrawn") }
  check_refused(api, links[2], 404, "not_found")
}

pub fn try_full(url: Url, memory: Setting) {
  var server = start(memory)
  ann = join(url, "ann")
  others = List.filled_by(16, i => join(url, "other{i}"))
  photos = add_folder(ann, "root")
  files = add_photos(ann, photos, 9_000)
  links =
    List.filled_by(10, i => share(ann, photos, exclude: if i == 1 { files[10..] } else { [] }))

  eve = others[0]
  eves_folder = add_folder(eve, "root")
  for _ in 0..300 { add_largest_file(eve, eves_folder) }
  eves = share(eve, eves_folder)

  // Each ending frees some memory, so the others fill it again. For the second and the third,
  // unread listings then take what's left.
  for at, link in links[..3] {
    fill(others)
    var unread = leave_unread(eves, if at == 0 { 0 } else { 50 }, 10ms)
    if at < 2 { withdraw(ann, link) } else { delete(ann, link) }
    unread.clear()
  }

  check_first_three_ended(ann, links)
  _ = exec.stop(server, :kill, 0s)
  server = start(memory)
  check_first_three_ended(ann, links)
  listed = json.decode<Statuses>(call(ann, 200, "GET", "/links")).links.map(link => link.status)
  if listed != List<Text>.filled(2, "withdrawn") + List<Text>.filled(7, "live") {
    panic("the links are {listed}")
  }

  fill(others)
  soon = json.object().put("expires_at", Clock.now() + 5s).finish()
  _ = call(ann, 200, "PATCH", "/links/{links[3].id}", soon)
  _ = tasks.sleep(10s)
  detail = json.decode<Detail>(call(ann, 200, "GET", "/links/{links[3].id}"))
  if detail != Detail { link: Status { status: "expired" }, items: [], excluded: [] } {
    panic("the link didn't expire")
  }

  check_refused(ann, links[3], 410, "expired")
  _ = exec.stop(server, :kill, 0s)
  io.remove_tree("data")
}

// A link that has ended takes none of the quota, even a moment later.
fn try_quota(url: Url) {
  server = start()
  ann = join(url, "ann")
  photos = add_folder(ann, "root")
  _ = add_photos(ann, photos, max_items - 1)
  links = List.filled_by(10, _ => share(ann, photos))
  for at, link in links {
    _ = call(ann, 409, "POST", "/links", link_to(photos))
    if at % 2 == 0 { withdraw(ann, link) } else { delete(ann, link) }
    _ = share(ann, photos)
  }

  _ = exec.stop(server, :kill, 0s)
}

fn main() {
  url = settings.url("URL") else panic("URL isn't set")
  try_full(url, "128M")
  try_quota(url)
}
