// The routes by which a member browses their tree and renames its items.
import json { Json }
import server/http { Request, Response, SignedIn }
import server/verbs { Verbs }
import ./audit
import ./state { database }
import ./tree { Name }
import ./views { ItemView, Paging }

pub fn add_routes(edit router: http.Router<Text>) {
  router.read("GET /items/:id", show)
  router.read("GET /items/:id/children", list_children)
  router.write("PATCH /items/:id", rename)
}

fn show(caller: SignedIn<Text>, request: Request, id: Str) -> ItemView {
  database.read(request, state => views.item(id, state.tree.item(caller.id, id)))
}

data Children is Json { items: List<ItemView>, next: Text? }

fn list_children(caller: SignedIn<Text>, request: Request, id: Str, paging: Paging) -> Children {
  database.read(request, state => {
    state.tree.check_exists(caller.id, id)
    rows = state.tree.items.all_by(it => it.place).under((caller.id, id))
    page = rows.page(paging.from, paging.limit, ((_, child), item) => views.item(child, item))
    Children { items: page.items, next: page.next }
  })
}

data Renaming is Json { name: Name }

fn rename(caller: SignedIn<Text>, request: Request, id: Str, renaming: Renaming) -> Response {
  audit.log_target(request, caller, id)
  database.write(request, caller, (state, tx) => {
    state.rename(tx.user_id, id, renaming.name)
    http.json_of(200, views.item(id, state.tree.item(tx.user_id, id)))
  })
}
