// Runs random histories on the server and on a plain model, and compares every preview, listing and
// refusal. The model saves no sights. It works out what a link shows from the tree, each time.
import json { Json }
import random
import server/scenarios { Reply, TestClient, kill, start, wait }
import ./helpers {
  Shared, choices, exclude_from, open_link, patch_expiry, post_link, put_in_trash, refusal, sign_up,
  time_at, with_server,
}

// An item, as the model keeps it and as replies show it.
data Entry is Json { id: Text, parent: Text, name: Text, kind: Text, content: Text? }

data ModelLink {
  shared: Shared,
  recipient: Text,
  folder: Text,
  depth: Int,
  openings_left: Int,
  last_hour: Int,
  status: Text = "live",
  excluded: Set<Text> = Set(),
}

fn ModelLink.end(edit self, status: Str) {
  if @status == "live" { @status = status }
}

// Each link expires between two whole hours.
fn expiry_in(hour: Int) -> Text { time_at(1h * hour + 30m) }

data Model {
  items: Map<Text, Entry> = Map(),
  trashed_from: Map<Text, Text> = Map(),
  links: List<ModelLink> = [],
  hour: Int = 0,
}

// The item, its parent, and so on, up to "root" or "trash".
fn Model.path(self, id: Str) -> List<Text> {
  var path: List<Text> = [id]
  while @items.get(path[path.size - 1]) is some(item) { path.push(item.parent) }
  path
}

fn Model.under(self, top: Str) -> List<Text> { @items.keys().filter(id => @path(id).has(top)) }

fn Model.sees(self, link: ModelLink, id: Str) -> Bool {
  path = @path(id)
  distance = path.find(link.folder) else return false
  link.status == "live"
    and path.has("root")
    and distance <= link.depth
    and not path[..distance + 1].any(each => link.excluded.has(each))
}

fn Model.seen(self, link: ModelLink) -> Set<Text> {
  Set.of(@items.keys().filter(id => @sees(link, id)))
}

fn by_id(entries: [Entry]) -> List<Entry> { entries.sorted_by(entry => entry.id[..]) }

fn Model.entries(self, ids: Set<Text>) -> List<Entry> { by_id(ids.map(id => @items[id])) }

// Why nothing can be put in `id` or shared from it, or none if it can.
fn Model.refusal_as_folder(self, id: Str) -> Text? {
  if @items.get(id)?.kind == "file" { return "409 not_a_folder" }
  if @path(id).has("trash") { "409 in_trash" } else { none }
}

// Why these can't be excluded from a link to `folder`, or none if they can.
fn Model.refusal_to_exclude(self, folder: Str, ids: [Text]) -> Text? {
  if ids.any(id => not @items.has(id)) { return "404 not_found" }
  if ids.any(id => @path(folder).has(id)) { "409 holds_link_folder" } else { none }
}

// Where a restore with no `to` puts an item.
fn Model.way_back(self, id: Str) -> Text? {
  if @items[id].parent != "trash" { return none }
  folder = @trashed_from[id]
  if @path(folder).has("root") { folder } else { none }
}

fn Model.with_item(self, item: Entry) -> Model {
  var after = copy self
  after.items[item.id] = item
  after
}

data Change is Json { id: Text, recipient: Text, gains: List<Text>, loses: List<Text> }
data Preview is Json { links: List<Change>, items: List<Entry> }

// Sorting keeps a repeated id, which a Set would hide.
fn Preview.sorted(self) -> Preview {
  links = @links.map(it => Change { ..it, gains: it.gains.sorted(), loses: it.loses.sorted() })
  Preview { links: links.sorted_by(change => change.id[..]), items: by_id(@items) }
}

// What would change for each link, if an item were placed or an exclusion lifted to give `after`.
fn Model.preview(self, after: Model) -> Preview {
  var links = List<Change>(), ids = Set<Text>()
  for at, link in @links {
    gains = after.seen(after.links[at]).difference(@seen(link)).into_list()
    loses = @seen(link).difference(after.seen(after.links[at])).into_list()
    if gains.is_empty() and loses.is_empty() { continue }
    ids.extend(gains + loses)
    links.push(Change { id: link.shared.id, recipient: link.recipient, gains, loses })
  }

  Preview { links, items: after.entries(ids) }
}

fn Model.expect_preview(self, text: Str, after: Model) {
  expect json.decode<Preview>(text).sorted() == @preview(after).sorted()
}

type Run { ann: TestClient, rng: random.Rng, model: Model = Model {}, links_made: Int = 0 }

fn Run.pick(edit self, ids: [Text]) -> Text? { @rng.choice(ids).map(id => copy id) }

// With so few, items in one folder often share a name.
fn Run.pick_name(edit self) -> Text { "name {@rng.below(4)}" }

// Now and then this is a file, or is in the trash.
fn Run.pick_place(edit self) -> Text {
  is_careless = @rng.below(8) == 0
  places = @model.items.keys().filter(id => is_careless or @model.refusal_as_folder(id) is none)
  @pick(places + ["root"]) else "root"
}

// A request that places an item or lifts an exclusion, without its answers.
data Asking { path: Text, fields: List<(Text, Text?)> }

fn Run.send(
  self,
  request: Asking,
  confirm: [(Shared, Text)] = [],
  exclude: [(Shared, Text)] = [],
) -> Reply {
  var body = json.object().put("confirm", choices(confirm)).put("exclude", choices(exclude))
  for (name, value) in request.fields {
    if value is some(text) { body = body.put(name, text) }
  }

  @ann.post(request.path, body.finish())
}

// Answers at random, and sends a request about item `id` that leads to `after`: first with one
// answer too few, then with one too many, and then as it should be. Returns that reply, and what it
// excluded.
fn Run.answer(edit self, request: Asking, id: Text, after: Model) -> (Reply, List<(Shared, Text)>) {
  var needed = List<(Shared, Text)>(), spare = List<(Shared, Text)>()
  var exclude = List<(Shared, Text)>(), strays = List<(Shared, Text)>()
  for at, link in after.links {
    gains = after.seen(link).difference(@model.seen(@model.links[at]))
    if not gains.has(id) { strays.push((link.shared, id)) }
    var answered = copy link
    for gain in gains {
      if @rng.below(5) == 0 {
        exclude.push((link.shared, gain))
        answered.excluded.add(gain)
      }
    }

    // It makes no difference whether what an exclusion hides is confirmed too.
    for gain in gains {
      if after.sees(answered, gain) {
        needed.push((link.shared, gain))
      } else if @rng.below(2) == 0 {
        spare.push((link.shared, gain))
      }
    }
  }

  if not needed.is_empty() {
    var too_few = needed + spare
    too_few.remove(@rng.below(needed.size))
    @expect_question(@send(request, too_few, exclude), after)
  }

  if @rng.choice(strays) is some(stray) {
    match @rng.below(6) {
      0 => @expect_question(@send(request, needed + [stray], exclude), after)
      1 => @expect_question(@send(request, needed, exclude + [stray]), after)
      else => {}
    }
  }

  (@send(request, needed + spare, exclude), exclude)
}

fn Run.place(edit self, request: Asking, item: Entry) {
  after = @model.with_item(item)
  (reply, exclude) = @answer(request, item.id, after)
  is_new = item.id == "new"
  expect reply.status() == if is_new { 201 } else { 200 }
  saved = if is_new { Entry { ..item, id: reply.text_at("id") } } else { item }
  expect json.decode<Entry>(reply.body) == saved

  @model.items[saved.id] = saved
  for edit link in @model.links {
    for (shared, id) in exclude {
      if shared == link.shared {
        link.excluded.add(if is_new { saved.id } else { id })
      }
    }

    if link.excluded.has(link.folder) { link.end("withdrawn") }
  }
}

fn Run.expect_question(self, reply: Reply, after: Model) {
  expect refusal(reply) == "409 needs_confirmation"
  @model.expect_preview(reply.json_at("preview"), after)
}

fn Run.add(edit self) {
  (parent, name) = (@pick_place(), @pick_name())
  content: Text? = if @rng.below(4) == 0 { "blob:{@rng.below(1_000)}" } else { none }
  kind: Text = if content is none { "folder" } else { "file" }
  request = Asking {
    path: "/items",
    fields: [("parent", parent), ("name", name), ("kind", kind), ("content", content)],
  }

  if @model.refusal_as_folder(parent) is some(refused) {
    expect refusal(@send(request)) == refused
  } else {
    @place(request, Entry { id: "new", parent, name, kind, content })
  }
}

// Moves or restores one of the items that are under `from`.
fn Run.relocate(edit self, action: Str, from: Str, to: Text?) {
  id = @pick(@model.under(from)) else return
  request = Asking { path: "/items/{id}/{action}", fields: [("to", to)] }
  preview = @ann.get("{request.path}-preview{to.map(folder => "?to={folder}") else ""}")
  parent = to else @model.way_back(id) else ""
  refused: Text? = if parent.is_empty() {
    "409 needs_folder"
  } else if @model.refusal_as_folder(parent) is some(reason) {
    reason
  } else if @model.path(parent).has(id) {
    "409 inside_itself"
  } else {
    none
  }

  if refused is some(reason) {
    expect refusal(preview) == reason and refusal(@send(request)) == reason
    return
  }

  item = Entry { ..@model.items[id], parent }
  @model.expect_preview(preview.body, @model.with_item(item))
  @place(request, item)
}

fn Run.trash(edit self) {
  id = @pick(@model.under("root")) else return
  item = Entry { ..@model.items[id], parent: "trash" }
  @model.expect_preview(@ann.get("/items/{id}/trash-preview").body, @model.with_item(item))
  put_in_trash(@ann, id)
  @model.trashed_from[id] = @model.items[id].parent
  @model.items[id] = item
}

fn Run.purge(edit self) {
  id = @pick(@model.under("trash")) else return
  expect @ann.delete("/items/{id}").status() == 204
  purged = @model.under(id)
  for gone in purged {
    expect @ann.get("/items/{gone}").status() == 404
    _ = @model.items.swap_remove(gone)
  }

  for edit link in @model.links {
    if purged.has(link.folder) { link.end("withdrawn") }
  }
}

fn Run.rename(edit self) {
  id = @pick(@model.items.keys()) else return
  name = @pick_name()
  @model.items[id].name = name
  reply = @ann.call("PATCH", "/items/{id}", json.object().put("name", name).finish())
  expect json.decode<Entry>(reply.body) == @model.items[id]
}

fn Run.share(edit self) {
  folder = @pick_place()
  (depth, openings) = (1 + @rng.below(3), 1 + @rng.below(3))
  last_hour = @model.hour + @rng.below(3)
  @links_made += 1
  recipient = "friend {@links_made}"
  excluded = if @rng.below(3) == 0 { @pick_items() } else { [] }
  reply = post_link(@ann, folder, depth, openings, expiry_in(last_hour), recipient, excluded)
  if folder == "root" {
    expect refusal(reply) == "409 is_root"
  } else if @model.refusal_as_folder(folder) is some(refused) {
    expect refusal(reply) == refused
  } else if @model.refusal_to_exclude(folder, excluded) is some(refused) {
    expect refusal(reply) == refused
  } else {
    shared = Shared { id: reply.text_at("id"), token: reply.text_at("token") }
    @model.links.push(ModelLink {
      shared,
      recipient,
      folder,
      depth,
      openings_left: openings,
      last_hour,
      excluded: Set.of(excluded),
    })
  }
}

fn Run.pick_link(edit self) -> Size? {
  if @model.links.is_empty() { none } else { @rng.below(@model.links.size) }
}

data Listing is Json {
  id: Text,
  name: Text,
  expires_at: Text,
  openings_left: Int,
  items: List<Entry>,
}

fn Run.open(edit self) {
  at = @pick_link() else return
  link = @model.links[at]
  reply = open_link(link.shared)
  if not @model.sees(link, link.folder) {
    expect refusal(reply) == "410 {if link.status == "live" { "unavailable" } else { link.status }}"
    return
  }

  listing = json.decode<Listing>(reply.body)
  expect Listing { ..listing, items: by_id(listing.items) } == Listing {
    id: link.folder,
    name: @model.items[link.folder].name,
    expires_at: expiry_in(link.last_hour),
    openings_left: link.openings_left - 1,
    items: @model.entries(@model.seen(link)).filter(item => item.id != link.folder),
  }

  @model.links[at].openings_left -= 1
  if listing.openings_left == 0 { @model.links[at].end("used_up") }
}

// Up to three items from anywhere, perhaps with a repeat. Now and then, one isn't an item.
fn Run.pick_items(edit self) -> List<Text> {
  var items = List<Text>()
  for _ in 0..@rng.below(4) {
    ids: List<Text> = if @rng.below(16) == 0 {
      ["root", "trash", "none"]
    } else {
      @model.items.keys()
    }

    if @pick(ids) is some(id) { items.push(id) }
  }

  items
}

fn Run.exclude(edit self) {
  at = @pick_link() else return
  items = @pick_items()
  link = @model.links[at]
  reply = exclude_from(@ann, link.shared, items)
  if link.status != "live" {
    expect refusal(reply) == "409 link_ended"
  } else if @model.refusal_to_exclude(link.folder, items) is some(refused) {
    expect refusal(reply) == refused
  } else {
    expect reply.status() == 200
    @model.links[at].excluded.extend(items)
  }
}

// It usually names an item that's excluded, if there is one.
fn Run.lift(edit self) {
  at = @pick_link() else return
  link = @model.links[at]
  is_careless = link.excluded.is_empty() or @rng.below(8) == 0
  id = @pick(if is_careless { @model.items.keys() } else { link.excluded.keys() }) else return
  request = Asking { path: "/links/{link.shared.id}/lift", fields: [("item", id)] }
  preview = @ann.get("{request.path}-preview?item={id}")
  refused: Text? = if link.status != "live" {
    "409 link_ended"
  } else if not @model.items.has(id) {
    "404 not_found"
  } else if not link.excluded.has(id) {
    "409 not_excluded"
  } else {
    none
  }

  if refused is some(reason) {
    expect refusal(preview) == reason and refusal(@send(request)) == reason
    return
  }

  var after = copy @model
  _ = after.links[at].excluded.swap_remove(id)
  @model.expect_preview(preview.body, after)
  (reply, exclude) = @answer(request, id, after)
  expect reply.status() == 200
  for (_, item) in exclude { after.links[at].excluded.add(item) }
  @model = after
}

// Now and then, the time has passed.
fn Run.change_expiry(edit self) {
  at = @pick_link() else return
  link = @model.links[at]
  last_hour = @model.hour - 1 + @rng.below(5)
  reply = patch_expiry(@ann, link.shared, expiry_in(last_hour))
  if last_hour < @model.hour {
    expect reply.status() == 400
  } else if link.status != "live" {
    expect refusal(reply) == "409 link_ended"
  } else {
    expect reply.status() == 200 and reply.body == @ann.get("/links").json_at("links.{at}")
    @model.links[at].last_hour = last_hour
  }
}

fn Run.withdraw(edit self) {
  at = @pick_link() else return
  @model.links[at].end("withdrawn")
  link = @model.links[at]
  expect @ann.post("/links/{link.shared.id}/withdraw", "").text_at("status") == link.status
}

fn Run.delete_link(edit self) {
  at = @pick_link() else return
  link = @model.links.remove(at)
  expect @ann.delete("/links/{link.shared.id}").status() == 204
  expect open_link(link.shared).status() == 404
  expect @ann.get("/links").int_at("links.size") == @model.links.size
}

fn Run.wait_an_hour(edit self) {
  wait(1h)
  @model.hour += 1
  for edit link in @model.links {
    if @model.hour > link.last_hour { link.end("expired") }
  }
}

fn Run.step(edit self) {
  match @rng.below(58) {
    0..=7 => @add()
    8..=17 => @relocate("move", from: "root", to: @pick_place())
    18..=21 => @trash()
    22..=24 => @relocate("restore", from: "trash", to: @pick_place())
    25..=27 => @relocate("restore", from: "trash", to: none)
    28 => @purge()
    29..=30 => @rename()
    31..=34 => @share()
    35..=37 => @open()
    38 => @withdraw()
    39 => @delete_link()
    40 => @wait_an_hour()
    41..=46 => @exclude()
    47..=52 => @lift()
    53..=56 => @change_expiry()
    else => {
      kill()
      start([])
    }
  }
}

data Detail is Json { items: List<Entry>, excluded: List<Entry> }

fn Run.expect_links(self) {
  for link in @model.links {
    reply = @ann.get("/links/{link.shared.id}")
    detail = json.decode<Detail>(reply.body)
    excluded = @model.items.keys().filter(id => link.status == "live" and link.excluded.has(id))
    expect by_id(detail.items) == @model.entries(@model.seen(link))
    expect by_id(detail.excluded) == @model.entries(Set.of(excluded))
    expect reply.text_at("link.status") == link.status
    expect reply.text_at("link.expires_at") == expiry_in(link.last_hour)
    expect reply.int_at("link.max_openings") - reply.int_at("link.openings") == link.openings_left
  }
}

data Showing is Json { id: Text, shows: Int }
data Showings is Json { links: List<Showing> }

fn Run.expect_showing(edit self) {
  top = @pick(@model.items.keys() + ["root", "trash"]) else return
  counts = @model.links.map(link => {
    Showing { id: link.shared.id, shows: @model.under(top).count(id => @model.sees(link, id)) }
  })

  expect json.decode<Showings>(@ann.get("/items/{top}/links").body).links
    == counts.filter(each => each.shows > 0)
}

test "the server agrees with a plain model" with scenarios {
  set_time_limit(5m)
  seed = each(0..64)
  with_server(() => {
    var run = Run { ann: sign_up("ann"), rng: random.new(u64(seed)) }
    for _ in 0..10 { run.add() }
    for _ in 0..4 { run.share() }
    for _ in 0..110 {
      run.step()
      run.expect_links()
      run.expect_showing()
    }
  })
}
