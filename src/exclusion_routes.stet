// The routes by which a member changes what a link hides.
import json { Json }
import server/http { Request, Response, SignedIn }
import server/verbs { Verbs }
import ./audit
import ./exclusions
import ./lifting
import ./previews { Preview, ask, preview }
import ./review { Answers, Choices }
import ./route_options
import ./sharing
import ./state { database }
import ./views

pub fn add_routes(edit router: http.Router<Text>) {
  // One of these may name all of a member's items.
  router.with(route_options.many_items, group => {
    group.write("POST /links/:id/exclude", exclude)
    group.read("GET /links/:id/lift-preview", preview_lift)
    group.write("POST /links/:id/lift", lift)
  })
}

data Excluding is Json { items: List<Text> }

fn exclude(caller: SignedIn<Text>, request: Request, id: Str, body: Excluding) -> Response {
  audit.log_target(request, caller, id)
  items = Set.of(body.items)
  database.write(request, caller, (state, tx) => {
    exclusions.exclude(edit state, tx.user_id, id, items, tx.now)
    http.json_of(200, sharing.view(state, tx.user_id, id, tx.now))
  })
}

data LiftQuery is http.Query { item: Text }

fn preview_lift(caller: SignedIn<Text>, request: Request, id: Str, query: LiftQuery) -> Preview {
  now = Clock.now()
  database.read(request, state => {
    preview(state, caller.id, lifting.plan(state, caller.id, id, query.item, now))
  })
}

data Lifting is Json { item: Text, confirm: Choices = Map(), exclude: Choices = Map() }

fn lift(caller: SignedIn<Text>, request: Request, id: Str, body: Lifting) -> Response {
  audit.log_target(request, caller, id)
  answers = Answers { confirm: body.confirm, exclude: body.exclude }
  database.write(request, caller, (state, tx) => {
    match lifting.lift(edit state, tx.user_id, id, body.item, answers, tx.now) {
      :lifted => http.json_of(200, sharing.view(state, tx.user_id, id, tx.now))
      :unanswered(planned) => ask(state, tx.user_id, planned)
    }
  })
}
