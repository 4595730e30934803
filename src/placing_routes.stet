// The routes that give an item a place. Each asks before a link reaches anything new.
import error
import json { Json }
import server/http { Created, Reply, Request, Response, SignedIn }
import server/verbs { Verbs }
import ./placing
import ./review { Answers, Choices, Plan }
import ./sharing
import ./state { State, database }
import ./tree { Item, Kind, Name, Reference }
import ./views { ItemView, KindName }

pub fn add_routes(edit router: http.Router<Text>) {
  // The answers may name as many items as a member's links can cover.
  router.with(http.Options { max_body: 8 << 20 }, group => { group.write("POST /items", add) })
}

data EffectView is Json { id: Text, recipient: Text, gains: List<Text>, loses: List<Text> }

// Links name items by id, and `items` describes each of those once.
data Preview is Json { links: List<EffectView>, items: List<ItemView> }

fn preview(state: State, owner: Str, planned: Plan) -> Preview {
  var links = List<EffectView>(), ids = Set<Text>()
  for effect in planned.effects {
    recipient = sharing.link(state, owner, effect.link).terms.recipient
    links.push(EffectView { id: effect.link, recipient, gains: effect.gains, loses: effect.losses })
    ids.extend(effect.gains)
    ids.extend(effect.losses)
  }

  Preview { links, items: ids.map(id => views.item(id, planned.item_after(state, owner, id))) }
}

data Question is Json { error: Text, message: Text, preview: Preview }

fn ask(state: State, owner: Str, planned: Plan) -> Response {
  question = Question {
    error: "needs_confirmation",
    message: "Confirm or exclude exactly what these links would gain.",
    preview: preview(state, owner, planned),
  }

  http.json(409, json.encode(question))
}

// What a preview and its answers call an item that has no id yet.
const new_item = "new"

data NewItem is Json {
  parent: Text,
  name: Name,
  kind: KindName,
  content: Reference?,
  confirm: Choices = Map(),
  exclude: Choices = Map(),
}

fn NewItem.item(self) -> Item {
  kind: Kind = match (@kind, @content) {
    (:folder, none) => :folder
    (:file, some(content)) => :file(content)
    else => fail error.bad_request("A file needs content, and a folder can't have any.")
  }

  Item { parent: @parent, name: @name, kind }
}

fn with_id(take choices: Choices, id: Str) -> Choices {
  var renamed = choices
  for _, edit items in renamed {
    if items.swap_remove(new_item) { items.add(id) }
  }

  renamed
}

fn add(caller: SignedIn<Text>, request: Request, new: NewItem) -> Response {
  item = new.item()
  id = tree.new_id()
  answers = Answers { confirm: with_id(new.confirm, id), exclude: with_id(new.exclude, id) }
  database.write(request, caller, (state, tx) => {
    owner = tx.user_id
    state.tree.check_folder(owner, item.parent)
    match placing.place(edit state, owner, id, item, answers, tx.now) {
      :placed => Created(views.item(id, item)).respond()
      :unanswered(_) => ask(state, owner, review.plan(state, owner, new_item, item, tx.now))
    }
  })
}
