// Deletes large accounts on the built server while its memory is short, and reads what's left.
import exec
import io
import tasks
import web
import server/saved_state
import ../src/state { database }
import ./driver {
  Link, add_folder, add_largest_files, add_photos, call, check_listing, check_refused, fill, join,
  kill, max_items, share, start,
}

const log_file: Path = "server.log"

fn start_logging(memory: Setting) -> exec.Child { start(memory, :file(log_file, :append)) }

fn data_size() -> Int { io.walk("data", _ => true).sum(entry => entry.stat.size) }

// Waits until the server has stopped saving, or for the minute that a removal may take.
fn wait_for_removals() {
  var size = -1
  for _ in 0..15 {
    earlier = replace(edit size, data_size())
    if size == earlier { return }
    _ = tasks.sleep(4s)
  }
}

// Stops the server, checks how many items, links and sights it has saved, and removes its files.
fn check_stored(server: exec.Child, expected: (Int, Int, Int)) {
  kill(server)
  if io.read_text(log_file).contains("stuck") { panic("a job was stuck") }
  with saved_state.Store = database.open_in("data") {
    saved = database.state()
    stored = (saved.tree.items.size(), saved.links.size(), saved.sights.rows.size())
    if stored != expected { panic("{stored} rows are stored, and not {expected}") }
    database.close()
  }

  io.remove_tree("data")
  io.remove(log_file)
}

// Makes that many links to a folder of 99 files, and returns one of them.
fn share_many(api: web.Client, count: Size) -> Link {
  folder = add_folder(api, "root")
  _ = add_photos(api, folder, 99)
  tasks.map_index(count, max_tasks: 16, _ => share(api, folder))[0]
}

pub fn try_leaving_full_server(memory: Setting, links_each: Size, has_crash: Bool) {
  var server = start_logging(memory)
  bo = join("bo")
  leavers = List.filled_by(3, i => join("leaver{i}"))
  folder = add_folder(bo, "root")
  _ = add_photos(bo, folder, 1)
  kept = share(bo, folder)

  links = leavers.map(leaver => share_many(leaver, links_each))
  fill(leavers)
  for leaver in leavers { _ = call(leaver, 204, "DELETE", "/me") }
  if has_crash {
    kill(server)
    server = start_logging(memory)
  }

  for link in links { check_refused(bo, link, 404, "not_found") }
  wait_for_removals()
  _ = add_folder(bo, "root")
  _ = join("newcomer")
  check_listing(bo, kept, 1)
  check_stored(server, (3, 1, 2))
}

fn try_largest() {
  server = start_logging("128M")
  ann = join("ann")
  folder = add_folder(ann, "root")
  add_largest_files(ann, folder, max_items - 1)
  for _ in 0..10 { _ = share(ann, folder) }
  _ = call(ann, 204, "DELETE", "/me")
  wait_for_removals()
  check_stored(server, (0, 0, 0))
}

fn main() {
  try_largest()
  try_leaving_full_server("48M", links_each: 100, has_crash: true)
}
