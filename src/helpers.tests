// Steps that the scenes share. Scenes run the real server on a simulated network, disk and clock.
import json
import server/scenarios { Reply, TestClient, anonymous, as_user, move_clock, wait }
import ./main

pub fn with_server(scene: fn()) { scenarios.run(main.main, scene) }

pub fn sign_up(name: Str) -> TestClient {
  as_user(name).with_login(anonymous().post("/join", "name={name}&password={name}+password", :form))
}

pub fn post_folder(owner: TestClient, parent: Str, name: Str) -> Reply {
  body = json.object().put("parent", parent).put("name", name).put("kind", "folder")
  owner.post("/items", body.finish())
}

pub fn post_file(owner: TestClient, parent: Str, name: Str) -> Reply {
  body = json.object().put("parent", parent).put("name", name).put("kind", "file")
  owner.post("/items", body.put("content", "blob:{name}").finish())
}

// These two return the new item's id.
pub fn add_folder(owner: TestClient, parent: Str, name: Str) -> Text {
  post_folder(owner, parent, name).text_at("id")
}

pub fn add_file(owner: TestClient, parent: Str, name: Str) -> Text {
  post_file(owner, parent, name).text_at("id")
}

pub fn post_trash(owner: TestClient, id: Str) -> Reply { owner.post("/items/{id}/trash", "") }

pub fn put_in_trash(owner: TestClient, id: Str) { expect post_trash(owner, id).status() == 200 }

// A refusal's status and code, as in "409 in_trash".
pub fn refusal(reply: Reply) -> Text { "{reply.status()} {reply.text_at("error")}" }

// The names in a reply's "items", in order, with spaces between them.
pub fn names(reply: Reply) -> Text {
  List.filled_by(Size(reply.int_at("items.size")), i => reply.text_at("items.{i}.name")).join(" ")
}

// The same for a list whose order doesn't matter.
pub fn sorted_names(reply: Reply, field: Str) -> Text {
  json.decode<List<Named>>(reply.json_at(field)).map(item => item.name).sorted().join(" ")
}

// A scene starts on 2027-03-01, just after 09:00.
pub const scene_start = Moment.from_seconds(1_803_891_600)
const tomorrow = "2027-03-02T09:00:00Z"

pub fn time_at(since_start: Duration) -> Text { "{scene_start + since_start}" }

// Sets the server's clock while the job that saves expiries is asleep, which it is once it has had
// nothing to do for a while. So a link that expires by this isn't saved as expired until the scene
// next waits.
pub fn jump_to(since_start: Duration) {
  wait(10s)

  // `move_clock` drops any part of a millisecond, which would leave the clock just short.
  move_clock(Duration.from_ms((scene_start + since_start).ms() - Clock.now().ms()))
}

pub fn post_link(
  owner: TestClient,
  folder: Str,
  depth: Int = 9,
  max_openings: Int = 5,
  expires_at: Str = tomorrow,
  recipient: Str? = none,
  exclude: [Text] = [],
) -> Reply {
  var body = json.object()
    .put("folder", folder)
    .put("recipient", recipient else "{owner.name}'s friend")
    .put("expires_at", expires_at)
    .put("depth", depth)
    .put("max_openings", max_openings)
  if not exclude.is_empty() { body = body.put("exclude", exclude) }
  owner.post("/links", body.finish())
}

pub data Shared { id: Text, token: Text }

pub fn share(
  owner: TestClient,
  folder: Str,
  depth: Int = 9,
  max_openings: Int = 5,
  expires_at: Str = tomorrow,
  exclude: [Text] = [],
) -> Shared {
  reply = post_link(owner, folder, depth, max_openings, expires_at, exclude: exclude)
  Shared { id: reply.text_at("id"), token: reply.text_at("token") }
}

pub fn patch_expiry(owner: TestClient, link: Shared, expires_at: Str) -> Reply {
  owner.patch("/links/{link.id}", json.object().put("expires_at", expires_at).finish())
}

// The names that a link shows, as its owner is told.
pub fn shown(owner: TestClient, link: Shared) -> Text { names(owner.get("/links/{link.id}")) }

pub fn excluded(owner: TestClient, link: Shared) -> Text {
  sorted_names(owner.get("/links/{link.id}"), "excluded")
}

pub fn open_link(link: Shared) -> Reply { anonymous().post("/open/{link.token}", "") }

// Each way that a link can end, what its visitor is then told, and the time that the clock has to
// jump to, if any. Only `just_expired` leaves the ending unsaved.
pub table WayToEnd    | refusal: Str    | jump: Duration {
  withdrawn           | "410 withdrawn" | 0s
  deleted             | "404 not_found" | 0s
  used_up             | "410 used_up"   | 0s
  shortened           | "410 expired"   | 1h
  expired             | "410 expired"   | 24h
  expired_and_visited | "410 expired"   | 24h
  just_expired        | "410 expired"   | 24h
}

// Tries each way but one.
pub fn each_way_except(left_out: WayToEnd) -> WayToEnd {
  each(WayToEnd.all.filter(way => way != left_out))
}

// Ends a link that expires `tomorrow`, and hasn't been opened.
pub fn end_link(owner: TestClient, link: Shared, way: WayToEnd) {
  match way {
    :withdrawn => {
      expect owner.post("/links/{link.id}/withdraw", "").status() == 200
    }
    :deleted => { expect owner.delete("/links/{link.id}").status() == 204 }
    :used_up => for _ in 0..owner.get("/links/{link.id}").int_at("link.max_openings") {
      expect open_link(link).status() == 200
    }
    :shortened => {
      expect patch_expiry(owner, link, time_at(way.jump)).status() == 200
      jump_to(way.jump)
      wait(5s)
    }
    :expired => {
      jump_to(way.jump)
      wait(5s)
    }
    :expired_and_visited => {
      jump_to(way.jump)
      expect refusal(open_link(link)) == way.refusal
    }
    :just_expired => jump_to(way.jump)
  }
}

// Pairs of a link and an item, as a request's "confirm" or "exclude".
pub fn choices(pairs: [(Shared, Text)]) -> Map<Text, List<Text>> {
  var by_link = Map<Text, List<Text>>()
  for (link, item) in pairs { by_link.get_or_insert(link.id, []).push(item) }
  by_link
}

pub fn add_answering(
  owner: TestClient,
  parent: Str,
  name: Str,
  confirm: [Shared] = [],
  exclude: [Shared] = [],
) -> Reply {
  body = json.object()
    .put("parent", parent)
    .put("name", name)
    .put("kind", "folder")
    .put("confirm", choices(confirm.map(link => (link, "new"))))
    .put("exclude", choices(exclude.map(link => (link, "new"))))
  owner.post("/items", body.finish())
}

// Sends a move or a restore.
pub fn relocate(
  owner: TestClient,
  action: Str,
  id: Str,
  to: Str,
  confirm: [(Shared, Text)] = [],
  exclude: [(Shared, Text)] = [],
) -> Reply {
  body =
    json.object().put("to", to).put("confirm", choices(confirm)).put("exclude", choices(exclude))
  owner.post("/items/{id}/{action}", body.finish())
}

data Named is json.Json { id: Text, name: Text }
data Change is json.Json { id: Text, gains: List<Text>, loses: List<Text> }
data Changes is json.Json { links: List<Change>, items: List<Named> }

// What a preview says of one link, as in "+plan -draft".
pub fn effect_on(link: Shared, preview: Reply) -> Text {
  changes = json.try_decode<Changes>(preview.body) else panic("not a preview: {preview.body}")
  change = changes.links.first_where(each => each.id == link.id) else return ""
  name = Map.of(changes.items, item => (item.id, item.name))
  (change.gains.map(id => "+{name[id]}") + change.loses.map(id => "-{name[id]}")).join(" ")
}

// How many items each link in a preview would gain.
pub fn gain_counts(preview: Reply) -> List<Int> {
  json.decode<Changes>(preview.body).links.map(change => change.gains.size)
}

pub fn exclude_from(owner: TestClient, link: Shared, items: [Text]) -> Reply {
  owner.post("/links/{link.id}/exclude", json.object().put("items", items).finish())
}

pub fn get_lift_preview(owner: TestClient, link: Shared, item: Str) -> Reply {
  owner.get("/links/{link.id}/lift-preview?item={item}")
}

// The answers are about the link that's lifted from.
pub fn lift_from(
  owner: TestClient,
  link: Shared,
  item: Str,
  confirm: [Text] = [],
  exclude: [Text] = [],
) -> Reply {
  body = json.object()
    .put("item", item)
    .put("confirm", choices(confirm.map(id => (link, id))))
    .put("exclude", choices(exclude.map(id => (link, id))))
  owner.post("/links/{link.id}/lift", body.finish())
}

// Photos holds beach and Trip. Trip holds map, passport and Scans, which holds visa. Private,
// beside Photos, holds tax. Link B shares Photos, and the later link C shares Trip, both at
// depth 2.
pub data Album {
  ann: TestClient,
  photos: Text,
  beach: Text,
  trip: Text,
  map: Text,
  passport: Text,
  scans: Text,
  visa: Text,
  private: Text,
  tax: Text,
  b: Shared,
  c: Shared,
}

pub fn with_album(scene: fn(Album)) {
  with_server(() => {
    ann = sign_up("ann")
    (photos, private) = (add_folder(ann, "root", "Photos"), add_folder(ann, "root", "Private"))
    trip = add_folder(ann, photos, "Trip")
    scans = add_folder(ann, trip, "Scans")
    scene(Album {
      ann,
      photos,
      beach: add_file(ann, photos, "beach"),
      trip,
      map: add_file(ann, trip, "map"),
      passport: add_file(ann, trip, "passport"),
      scans,
      visa: add_file(ann, scans, "visa"),
      private,
      tax: add_file(ann, private, "tax"),
      b: share(ann, photos, depth: 2, max_openings: 20),
      c: share(ann, trip, depth: 2, max_openings: 20),
    })
  })
}
