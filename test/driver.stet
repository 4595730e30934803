// Steps that the scripts share. They run the built server, on real sockets and files.
import exec
import io
import json { Json }
import net
import settings
import tasks
import web

data Login is Json { name: Text, password: Text }
data Joined is Json { token: Text }
pub data Entry is Json { id: Text }
pub data Listing is Json { items: List<Entry> }
pub data Link is Json { id: Text, token: Text }
pub data Status is Json { status: Text }
pub data Detail is Json { link: Status, items: List<Entry>, excluded: List<Entry> }
data Count is Json { openings: Int }
data Counts is Json { links: List<Count> }
data Refusal is Json { error: Text }

pub const max_items = 10_000
pub const max_links = 1_000

// Starts the server, and waits until it says that it's ready.
pub fn start(memory: Setting = "1G", log: exec.Stdio = :inherit) -> exec.Child {
  program = settings.program("PROGRAM") else panic("PROGRAM isn't set")
  options = exec.Start {
    output: :pipe,
    error: log,
    settings: [exec.EnvVar { name: "STET_MEMORY", value: memory }],
    overrides: exec.any_environment(),
  }

  :started(server) = exec.start(program, options) else panic("the server didn't start")
  if Exec.stream(server, :output)?.next() is none { panic("the server didn't start") }
  server
}

pub fn kill(server: exec.Child) { _ = exec.stop(server, :kill, 0s) }

// The next server to start has no data.
pub fn kill_and_erase(server: exec.Child) {
  kill(server)
  io.remove_tree("data")
}

pub fn join(name: Str) -> web.Client {
  url = settings.url("URL") else panic("URL isn't set")
  var api = web.Client { site: web.site(url) }
  token =
    api.post_json<Joined>("/join", json.encode(Login { name, password: "a long password" })).token
  api.auth = web.bearer_from_secret(copy token, url)
  api
}

pub fn send(api: web.Client, method: Str, path: Url, body: Str = "") -> web.Response {
  sent: web.Body = if body.is_empty() { :empty } else { :bytes("application/json", body) }
  :response(reply) =
    api.send(path, web.Request { method, body: sent, max_body: 64 << 20 }) else panic("no reply")
  reply
}

// Returns the reply's body, which has to come with this status.
pub fn call(api: web.Client, status: Int, method: Str, path: Url, body: Str = "") -> List<u8> {
  reply = send(api, method, path, body)
  if reply.status != status {
    panic("{method} {path} got {reply.status}, and not {status}")
  }

  reply.body
}

pub fn folder_in(parent: Str) -> Text {
  json.object().put("parent", parent).put("name", "folder").put("kind", "folder").finish()
}

pub fn add_folder(api: web.Client, parent: Str) -> Text {
  json.decode<Entry>(call(api, 201, "POST", "/items", folder_in(parent))).id
}

fn file_in(parent: Str, name: Str, content: Str) -> Text {
  file = json.object().put("parent", parent).put("name", name).put("kind", "file")
  file.put("content", content).finish()
}

fn largest_file_in(parent: Str, filler: Str = "c") -> Text {
  file_in(parent, "n".repeat(255), filler.repeat(1_024))
}

pub fn add_largest_files(api: web.Client, parent: Str, count: Size, filler: Str = "c") {
  _ = tasks.map_index(count, max_tasks: 16, _ => {
    _ = call(api, 201, "POST", "/items", largest_file_in(parent, filler))
  })
}

// Returns the new files' ids.
pub fn add_photos(api: web.Client, parent: Str, count: Size) -> List<Text> {
  tasks.map_index(count, max_tasks: 16, _ => {
    json.decode<Entry>(call(api, 201, "POST", "/items", file_in(parent, "photo.jpg", "blob:17"))).id
  })
}

// Adds the largest files until one is refused. Returns true if that's for lack of memory, and false
// if it's for the member's quota.
fn fills_server(api: web.Client) -> Bool {
  refusals = tasks.map_index(16, _ => {
    loop {
      status = send(api, "POST", "/items", largest_file_in("root")).status
      if status == 507 or status == 409 { return status }
      if status != 201 { panic("adding a file got {status}") }
    }
  })

  refusals.has(507)
}

pub fn fill(members: [web.Client]) {
  for member in members {
    if fills_server(member) { return }
  }

  panic("the server never filled")
}

pub fn link_to(folder: Str, depth: Int = max_items, exclude: [Text] = []) -> Text {
  json.object()
    .put("folder", folder)
    .put("recipient", "r".repeat(255))
    .put("expires_at", "9999-01-01T00:00:00Z")
    .put("depth", depth)
    .put("exclude", exclude)
    .put("max_openings", 999)
    .finish()
}

pub fn share(api: web.Client, folder: Str, depth: Int = max_items, exclude: [Text] = []) -> Link {
  json.decode<Link>(call(api, 201, "POST", "/links", link_to(folder, depth, exclude)))
}

pub fn withdraw(api: web.Client, link: Link) {
  _ = call(api, 200, "POST", "/links/{link.id}/withdraw")
}

pub fn delete(api: web.Client, link: Link) { _ = call(api, 204, "DELETE", "/links/{link.id}") }

pub fn detail_of(api: web.Client, link: Link) -> Detail {
  json.decode<Detail>(call(api, 200, "GET", "/links/{link.id}"))
}

pub fn check_listing(api: web.Client, link: Link, size: Int) {
  listed = json.decode<Listing>(call(api, 200, "POST", "/open/{link.token}")).items.size
  if listed != size { panic("{listed} items were listed, and not {size}") }
}

pub fn check_refused(api: web.Client, link: Link, status: Int, code: Str) {
  refusal = json.decode<Refusal>(call(api, status, "POST", "/open/{link.token}"))
  if refusal.error != code { panic("a visitor got {refusal.error}, and not {code}") }
}

pub fn openings_of_first_link(api: web.Client) -> Int {
  json.decode<Counts>(call(api, 200, "GET", "/links")).links[0].openings
}

// Asks for a link's listing on that many connections, and reads no reply.
pub fn leave_unread(link: Link, count: Size, gap: Duration) -> List<net.Conn> {
  port = settings.port("PORT") else panic("PORT isn't set")
  List.filled_by(count, _ => {
    connection = net.connect("127.0.0.1", port)
    connection.add(
      "POST /open/{link.token} HTTP/1.1\r\nhost: 127.0.0.1\r\ncontent-length: 0\r\n\r\n"
    )
    _ = tasks.sleep(gap)
    connection
  })
}
