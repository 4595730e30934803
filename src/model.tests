// Runs random histories on the server and on a plain model, and compares every preview and listing.
// The model saves no sights. It works out what a link shows from the tree, each time.
import json { Json }
import random
import server/scenarios { Reply, TestClient, kill, start, wait }
import ./helpers { Shared, add_answering, open_link, post_folder, relocate, share, sign_up }
import ./main

data ModelLink {
  shared: Shared,
  folder: Text,
  depth: Int,
  openings_left: Int,
  last_hour: Int,
  is_withdrawn: Bool = false,
  excluded: Set<Text> = Set(),
}

data Model { parents: Map<Text, Text> = Map(), links: List<ModelLink> = [], hour: Int = 0 }

// The item, its parent, and so on, up to "root" or "trash".
fn Model.path(self, id: Str) -> List<Text> {
  var path: List<Text> = [id]
  while @parents.get(path[path.size - 1]) is some(parent) { path.push(parent) }
  path
}

fn Model.sees(self, link: ModelLink, id: Str) -> Bool {
  path = @path(id)
  distance = path.find(link.folder) else return false
  not link.is_withdrawn
    and link.openings_left > 0
    and @hour <= link.last_hour
    and path.has("root")
    and distance <= link.depth
    and not path[..distance + 1].any(each => link.excluded.has(each))
}

fn Model.seen(self, link: ModelLink) -> Set<Text> {
  Set.of(@parents.keys().filter(id => @sees(link, id)))
}

data Change is Json { id: Text, gains: Set<Text>, loses: Set<Text> }
data Preview is Json { links: List<Change> }
data Entry is Json { id: Text }
data Entries is Json { items: List<Entry> }

fn ids_in(reply: Reply) -> List<Text> {
  json.decode<Entries>(reply.body).items.map(entry => entry.id)
}

// What would change for each link if `id` were in `to`.
fn Model.changes(self, id: Str, to: Str) -> List<Change> {
  var after = copy self
  after.parents[id] = to
  all = @links.map(link => Change {
    id: link.shared.id,
    gains: after.seen(link).difference(@seen(link)),
    loses: @seen(link).difference(after.seen(link)),
  })

  all.filter(change => not change.gains.is_empty() or not change.loses.is_empty())
}

fn expect_preview(text: Str, expected: [Change]) {
  expect json.decode<Preview>(text).links.sorted_by(change => change.id[..])
    == expected.sorted_by(change => change.id[..])
}

type Run { ann: TestClient, rng: random.Rng, model: Model = Model {} }

fn Run.pick(edit self, ids: [Text]) -> Text? { @rng.choice(ids).map(id => copy id) }

fn Run.under(self, top: Str) -> List<Text> {
  @model.parents.keys().filter(id => @model.path(id).has(top))
}

fn Run.pick_place(edit self) -> Text { @pick(@under("root") + ["root"]) else "root" }

fn Run.add(edit self) {
  parent = @pick_place()
  changes = @model.changes("new", parent)
  asked = @model.links.map(link => link.shared).filter(link => changes.any(it => it.id == link.id))
  if not asked.is_empty() {
    expect_preview(post_folder(@ann, parent, "x").json_at("preview"), changes)
  }

  var exclude = List<Shared>()
  for link in asked {
    if @rng.below(5) == 0 { exclude.push(link) }
  }

  id = add_answering(@ann, parent, "x", confirm: asked, exclude: exclude).text_at("id")
  @model.parents[id] = parent
  for edit link in @model.links {
    if exclude.has(link.shared) { link.excluded.add(id) }
  }
}

fn Run.relocate(edit self, action: Str, from: Str) {
  id = @pick(@under(from)) else return
  to = @pick_place()
  if @model.path(to).has(id) {
    expect relocate(@ann, action, id, to).status() == 409
    return
  }

  changes = @model.changes(id, to)
  expect_preview(@ann.get("/items/{id}/{action}-preview?to={to}").body, changes)
  var confirm = List<(Shared, Text)>(), exclude = List<(Shared, Text)>()
  for edit link in @model.links {
    change = changes.first_where(it => it.id == link.shared.id) else continue
    for gain in change.gains {
      if @rng.below(5) > 0 {
        confirm.push((link.shared, gain))
      } else {
        exclude.push((link.shared, gain))
        link.excluded.add(gain)
      }
    }
  }

  if not confirm.is_empty() {
    expect relocate(@ann, action, id, to, confirm[1..]).status() == 409
  }

  expect relocate(@ann, action, id, to, confirm, exclude).status() == 200
  @model.parents[id] = to
}

fn Run.trash(edit self) {
  id = @pick(@under("root")) else return
  expect_preview(@ann.get("/items/{id}/trash-preview").body, @model.changes(id, "trash"))
  expect @ann.post("/items/{id}/trash", "").status() == 200
  @model.parents[id] = "trash"
}

fn Run.purge(edit self) {
  id = @pick(@under("trash")) else return
  expect @ann.delete("/items/{id}").status() == 204
  for gone in @under(id) { _ = @model.parents.swap_remove(gone) }
}

fn Run.share(edit self) {
  folder = @pick(@under("root")) else return
  (depth, openings) = (1 + @rng.below(3), 1 + @rng.below(3))
  last_hour = @model.hour + @rng.below(3)

  // The scene starts at 09:00, so each link expires between two whole hours.
  midnight = Moment.from_seconds(1_803_859_200)
  expires_at = "{midnight + 9h + 30m + 1h * last_hour}"
  shared = share(@ann, folder, depth, openings, expires_at)
  @model.links.push(ModelLink { shared, folder, depth, openings_left: openings, last_hour })
}

fn Run.use_link(edit self, withdraws: Bool) {
  if @model.links.is_empty() { return }
  at = @rng.below(@model.links.size)
  link = @model.links[at]
  if withdraws {
    expect @ann.post("/links/{link.shared.id}/withdraw", "").status() == 200
    @model.links[at].is_withdrawn = true
  } else if @model.sees(link, link.folder) {
    listing = open_link(link.shared)
    expect Set.of(ids_in(listing) + [listing.text_at("id")]) == @model.seen(link)
    @model.links[at].openings_left -= 1
  } else {
    expect open_link(link.shared).status() == 410
  }
}

fn Run.step(edit self) {
  match @rng.below(32) {
    0..=6 => @add()
    7..=15 => @relocate("move", from: "root")
    16..=18 => @trash()
    19..=22 => @relocate("restore", from: "trash")
    23 => @purge()
    24..=26 => @share()
    27..=28 => @use_link(withdraws: false)
    29 => @use_link(withdraws: true)
    30 => {
      wait(1h)
      @model.hour += 1
    }
    else => {
      kill()
      start([])
    }
  }
}

test "the server agrees with a plain model" with scenarios {
  set_time_limit(5m)
  seed = each(0..64)
  scenarios.run(main.main, () => {
    var run = Run { ann: sign_up("ann"), rng: random.new(u64(seed)) }
    for _ in 0..8 { run.add() }
    for _ in 0..3 { run.share() }
    for _ in 0..60 {
      run.step()
      for link in run.model.links {
        expect Set.of(ids_in(run.ann.get("/links/{link.shared.id}"))) == run.model.seen(link)
      }
    }
  })
}
