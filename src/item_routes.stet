// The routes by which a member works with their tree.
import error
import json { Json }
import server/http { Created, Reply, Request, Response, SignedIn }
import server/verbs { Verbs }
import ./state { database }
import ./tree { Item, Kind, Name, Reference }
import ./views { KindName }

pub fn add_routes(edit router: http.Router<Text>) { router.write("POST /items", add) }

data NewItem is Json { parent: Text, name: Name, kind: KindName, content: Reference? }

fn NewItem.item(self) -> Item {
  kind: Kind = match (@kind, @content) {
    (:folder, none) => :folder
    (:file, some(content)) => :file(content)
    else => fail error.bad_request("A file needs content, and a folder can't have any.")
  }

  Item { parent: @parent, name: @name, kind }
}

fn add(caller: SignedIn<Text>, request: Request, new: NewItem) -> Response {
  item = new.item()
  id = tree.new_id()
  database.write(request, caller, (state, tx) => {
    state.tree.add(tx.user_id, id, item)
    Created(views.item(id, item)).respond()
  })
}
