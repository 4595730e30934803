// Ends large links on the built server, once other members have filled its memory.
import json { Json }
import tasks
import web
import ./driver {
  Detail, Link, Status, add_folder, add_largest_files, add_photos, call, check_refused, delete,
  detail_of, fill, join, kill, leave_unread, share, start, withdraw,
}

data Statuses is Json { links: List<Status> }

fn check_first_three_ended(api: web.Client, links: [Link]) {
  for link in links[..2] { check_refused(api, link, 410, "withdrawn") }
  check_refused(api, links[2], 404, "not_found")
}

pub fn try_ending_links(memory: Setting) {
  var server = start(memory)
  ann = join("ann")
  others = List.filled_by(16, i => join("other{i}"))
  photos = add_folder(ann, "root")
  files = add_photos(ann, photos, 9_000)
  links =
    List.filled_by(10, i => share(ann, photos, exclude: if i == 1 { files[10..] } else { [] }))

  eve = others[0]
  eves_folder = add_folder(eve, "root")
  add_largest_files(eve, eves_folder, 300)
  eves = share(eve, eves_folder)

  // Each ending frees some memory, so the others fill it again. For the second and the third,
  // unread listings then take what's left.
  for at, link in links[..3] {
    fill(others)
    var unread = leave_unread(eves, if at == 0 { 0 } else { 50 }, 10ms)
    if at < 2 { withdraw(ann, link) } else { delete(ann, link) }
    unread.clear()
  }

  check_first_three_ended(ann, links)
  kill(server)
  server = start(memory)
  check_first_three_ended(ann, links)
  listed = json.decode<Statuses>(call(ann, 200, "GET", "/links")).links.map(link => link.status)
  if listed != List<Text>.filled(2, "withdrawn") + List<Text>.filled(7, "live") {
    panic("the links are {listed}")
  }

  fill(others)
  soon = json.object().put("expires_at", Clock.now() + 5s).finish()
  _ = call(ann, 200, "PATCH", "/links/{links[3].id}", soon)
  _ = tasks.sleep(10s)
  detail = detail_of(ann, links[3])
  if detail != Detail { link: Status { status: "expired" }, items: [], excluded: [] } {
    panic("the link didn't expire")
  }

  check_refused(ann, links[3], 410, "expired")
  kill(server)
}

fn main() { try_ending_links("128M") }
