// Takes the built server to each quota, on real sockets and files.
import exec
import json { Json }
import tasks
import unix
import web
import ./driver {
  Link, add_folder, add_largest_files, add_photos, call, check_listing, delete, detail_of,
  folder_in, join, kill, kill_and_erase, link_to, max_items, max_links, share, start, withdraw,
}

data Effect is Json { id: Text, gains: List<Text> }
data Preview is Json { links: List<Effect> }
data Showing is Json { shows: Int }
data Showings is Json { links: List<Showing> }
data Expiry is Json { expires_at: Text }

const last_expiry = Expiry { expires_at: "9999-12-31T23:59:59.999Z" }

fn confirm_all(api: web.Client, action: Str, id: Str, to: Str) {
  preview = json.decode<Preview>(call(api, 200, "GET", "/items/{id}/{action}-preview?to={to}"))
  confirm = Map.of(preview.links, link => (link.id, link.gains))
  body = json.object().put("to", to).put("confirm", confirm).finish()
  _ = call(api, 200, "POST", "/items/{id}/{action}", body)
}

fn extend(api: web.Client, link: Link) {
  _ = call(api, 200, "PATCH", "/links/{link.id}", json.encode(last_expiry))
}

fn exclude(api: web.Client, status: Int, link: Link, items: [Text]) {
  body = json.object().put("items", items).finish()
  _ = call(api, status, "POST", "/links/{link.id}/exclude", body)
}

fn lift_confirming_all(api: web.Client, status: Int, link: Link, item: Str) {
  preview = json.decode<Preview>(call(api, 200, "GET", "/links/{link.id}/lift-preview?item={item}"))
  confirm = Map.of(preview.links, effect => (effect.id, effect.gains))
  body = json.object().put("item", item).put("confirm", confirm).finish()
  _ = call(api, status, "POST", "/links/{link.id}/lift", body)
}

// `total` is how many items they show in all, counted once for each link.
fn check_links_of_root(api: web.Client, count: Int, total: Int) {
  links = json.decode<Showings>(call(api, 200, "GET", "/items/root/links?limit=1000")).links
  shown = links.sum(link => link.shows)
  if links.size != count or shown != total {
    panic("{links.size} links show {shown} items, and not {count} and {total}")
  }
}

// Starts and ends at the quota, where ten links each show `shared`, its one folder and all the
// files.
fn try_exclusions(api: web.Client, shared: Str, link: Link) {
  check_links_of_root(api, 10, 10 * max_items)
  ids = detail_of(api, link).items.map(item => item.id)
  (big, files) = (ids[1], ids[2..])
  exclude(api, 200, link, [big])
  lift_confirming_all(api, 200, link, big)
  check_listing(api, link, max_items - 1)

  // Once another link has taken two of the places that an exclusion frees, the files don't fit.
  exclude(api, 200, link, [big])
  shallow = share(api, shared, depth: 1)
  exclude(api, 409, link, files)
  lift_confirming_all(api, 409, link, big)
  check_listing(api, link, 0)
  delete(api, shallow)
  lift_confirming_all(api, 200, link, big)

  exclude(api, 200, link, files)
  check_listing(api, link, 1)
  excluded = detail_of(api, link).excluded.map(item => item.id)
  if excluded.sorted() != files.sorted() { panic("the exclusions weren't listed") }

  delete(api, link)
  check_listing(api, share(api, shared, exclude: excluded), 1)
  check_links_of_root(api, 10, 9 * max_items + 2)
}

// Moves a folder of the largest files under ten links, which then cover all that they may.
fn fill_wide(api: web.Client) -> (Text, Link) {
  (shared, big) = (add_folder(api, "root"), add_folder(api, "root"))
  add_largest_files(api, big, max_items - 2)
  _ = call(api, 409, "POST", "/items", folder_in("root"))
  links = List.filled_by(10, _ => share(api, shared))
  _ = call(api, 409, "POST", "/items/{big}/move", json.object().put("to", shared).finish())
  confirm_all(api, "move", big, shared)
  _ = call(api, 409, "POST", "/links", link_to(big))
  _ = call(api, 200, "POST", "/items/{shared}/trash")
  confirm_all(api, "restore", shared, "root")
  _ = call(api, 200, "GET", "/links/{links[0].id}")
  try_exclusions(api, shared, links[1])
  (shared, links[0])
}

// Returns the top and the bottom of a new chain of nested folders.
fn add_chain(api: web.Client, size: Int) -> (Text, Text) {
  top = add_folder(api, "root")
  var bottom = top
  for _ in 1..size { bottom = add_folder(api, bottom) }
  (top, bottom)
}

// Nests all but one item in one chain, and makes every link.
fn try_deep(api: web.Client) {
  shared = add_folder(api, "root")

  // Adding costs more with depth, so it's quicker to join short chains.
  chains = tasks.map_index(99, max_tasks: 16, _ => add_chain(api, 101))
  for i in 1..chains.size { confirm_all(api, "move", chains[i].0, chains[i - 1].1) }
  (top, bottom) = (chains[0].0, chains[chains.size - 1].1)

  links = List.filled_by(9, _ => share(api, top))
  for link in links { check_listing(api, link, max_items - 2) }
  _ = tasks.map_index(max_links - 9, max_tasks: 16, _ => share(api, shared))
  _ = call(api, 409, "POST", "/links", link_to(shared))
  _ = call(api, 409, "GET", "/items/{top}/move-preview?to={shared}")
  extend(api, links[0])
  check_links_of_root(api, max_links, 9 * (max_items - 1) + max_links - 9)

  nested = detail_of(api, links[0]).items.map(item => item.id)
  exclude(api, 200, links[0], nested[1..])
  lift_confirming_all(api, 200, links[0], nested[1])
  check_listing(api, links[0], 1)
  exclude(api, 200, links[1], [nested[1]])
  lift_confirming_all(api, 200, links[1], nested[1])

  confirm_all(api, "move", bottom, shared)
  _ = call(api, 200, "GET", "/links?limit=1000")
  _ = call(api, 204, "DELETE", "/me")
}

// A link that has ended takes none of the quota, even a moment later.
fn try_ending_at_quota() {
  server = start()
  ann = join("ann")
  photos = add_folder(ann, "root")
  _ = add_photos(ann, photos, max_items - 1)
  links = List.filled_by(10, _ => share(ann, photos))
  for at, link in links {
    _ = call(ann, 409, "POST", "/links", link_to(photos))
    if at % 2 == 0 { withdraw(ann, link) } else { delete(ann, link) }
    _ = share(ann, photos)
  }

  kill_and_erase(server)
}

fn main() {
  try_ending_at_quota()

  var server = start()
  ann = join("ann")
  (shared, link) = fill_wide(ann)
  extend(ann, link)

  // It's all really on the disk.
  kill(server)
  server = start()
  check_listing(ann, link, max_items - 1)
  expiry = json.decode<Expiry>(call(ann, 200, "POST", "/open/{link.token}"))
  if expiry != last_expiry { panic("the new expiry was lost") }
  withdraw(ann, link)
  _ = call(ann, 200, "POST", "/items/{shared}/trash")
  _ = call(ann, 204, "DELETE", "/items/{shared}")

  try_deep(join("bo"))

  // On Windows, :term is a kill.
  stopped = exec.stop(server, :term, 10s)
  if stopped is not :exited(0) and Process.system() is not :windows {
    panic("the server didn't stop cleanly")
  }
}
