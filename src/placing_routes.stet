// The routes that give an item a place. Each asks before a link reaches anything new.
import error
import json { Json }
import server/http { Created, Reply, Request, Response, SignedIn }
import server/verbs { Verbs }
import ./audit
import ./placing
import ./previews { Preview, ask, preview }
import ./review { Answers, Choices }
import ./route_options
import ./state { database }
import ./tree { Item, Kind, Name, Reference, Tree }
import ./views { KindName }

pub fn add_routes(edit router: http.Router<Text>) {
  // One of these may touch every item that a member's links cover, and its answers may name them
  // all.
  router.with(route_options.many_items, group => {
    group.read("GET /items/:id/move-preview", preview_move)
    group.read("GET /items/:id/trash-preview", preview_trash)
    group.read("GET /items/:id/restore-preview", preview_restore)
    group.write("POST /items", add)
    group.write("POST /items/:id/move", move)
    group.write("POST /items/:id/trash", trash)
    group.write("POST /items/:id/restore", restore)
    group.write("DELETE /items/:id", purge)
  })
}

// `placed` gives the item as it would be afterward, or fails if that isn't possible.
fn preview_placing(
  caller: SignedIn<Text>,
  request: Request,
  id: Str,
  placed: pure fn(Tree, Str) -> Item fails error.Error,
) -> Preview {
  now = Clock.now()
  database.read(request, state => {
    item = placed(state.tree, caller.id)
    preview(state, caller.id, review.plan(state, caller.id, id, item, now))
  })
}

fn place(
  caller: SignedIn<Text>,
  request: Request,
  id: Str,
  answers: Answers,
  placed: pure fn(Tree, Str) -> Item fails error.Error,
) -> Response {
  audit.log_target(request, caller, id)
  database.write(request, caller, (state, tx) => {
    item = placed(state.tree, tx.user_id)
    match placing.place(edit state, tx.user_id, id, item, answers, tx.now) {
      :placed => http.json_of(200, views.item(id, item))
      :unanswered(planned) => ask(state, tx.user_id, planned)
    }
  })
}

data MoveQuery is http.Query { to: Text }
data Move is Json { to: Text, confirm: Choices = Map(), exclude: Choices = Map() }

fn preview_move(caller: SignedIn<Text>, request: Request, id: Str, query: MoveQuery) -> Preview {
  preview_placing(caller, request, id, (items, owner) => items.moved(owner, id, query.to))
}

fn move(caller: SignedIn<Text>, request: Request, id: Str, body: Move) -> Response {
  answers = Answers { confirm: body.confirm, exclude: body.exclude }
  place(caller, request, id, answers, (items, owner) => items.moved(owner, id, body.to))
}

fn preview_trash(caller: SignedIn<Text>, request: Request, id: Str) -> Preview {
  preview_placing(caller, request, id, (items, owner) => items.trashed(owner, id))
}

// No link gains by this, so there's nothing to answer.
fn trash(caller: SignedIn<Text>, request: Request, id: Str) -> Response {
  answers = Answers { confirm: Map(), exclude: Map() }
  place(caller, request, id, answers, (items, owner) => items.trashed(owner, id))
}

data RestoreQuery is http.Query { to: Text? }
data Restore is Json { to: Text?, confirm: Choices = Map(), exclude: Choices = Map() }

fn preview_restore(
  caller: SignedIn<Text>,
  request: Request,
  id: Str,
  query: RestoreQuery,
) -> Preview {
  preview_placing(caller, request, id, (items, owner) => items.restored(owner, id, query.to))
}

fn restore(caller: SignedIn<Text>, request: Request, id: Str, body: Restore) -> Response {
  answers = Answers { confirm: body.confirm, exclude: body.exclude }
  place(caller, request, id, answers, (items, owner) => items.restored(owner, id, body.to))
}

fn purge(caller: SignedIn<Text>, request: Request, id: Str) -> Response {
  audit.log_target(request, caller, id)
  database.write(request, caller, (state, tx) => {
    placing.purge(edit state, tx.user_id, id, tx.now)
    http.empty(204)
  })
}

// What a preview and its answers call an item that has no id yet.
const new_item = "new"

data NewItem is Json {
  parent: Text,
  name: Name,
  kind: KindName,
  content: Reference?,
  confirm: Choices = Map(),
  exclude: Choices = Map(),
}

fn NewItem.item(self) -> Item {
  kind: Kind = match (@kind, @content) {
    (:folder, none) => :folder
    (:file, some(content)) => :file(content)
    else => fail error.bad_request("A file needs content, and a folder can't have any.")
  }

  Item { parent: @parent, name: @name, kind }
}

fn with_id(take choices: Choices, id: Str) -> Choices {
  var renamed = choices
  for _, edit items in renamed {
    if items.swap_remove(new_item) { items.add(id) }
  }

  renamed
}

fn add(caller: SignedIn<Text>, request: Request, new: NewItem) -> Response {
  item = new.item()
  id = tree.new_id()
  answers = Answers { confirm: with_id(new.confirm, id), exclude: with_id(new.exclude, id) }
  database.write(request, caller, (state, tx) => {
    owner = tx.user_id
    state.tree.check_folder(owner, item.parent)
    match placing.place(edit state, owner, id, item, answers, tx.now) {
      :placed => Created(views.item(id, item)).respond()
      :unanswered(_) => ask(state, owner, review.plan(state, owner, new_item, item, tx.now))
    }
  })
}
