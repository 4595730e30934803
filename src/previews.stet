// How a Plan is sent to its owner: as a preview, or as a question that their answers didn't settle.
import json { Json }
import server/http { Response }
import ./review { Effect, Plan }
import ./sharing
import ./state { State }
import ./views { ItemView }

data EffectView is Json { id: Text, recipient: Text, gains: List<Text>, loses: List<Text> }

// Links name items by id, and `items` describes each of those once.
pub data Preview is Json { links: List<EffectView>, items: List<ItemView> }

pub fn preview(state: State, owner: Str, planned: Plan) -> Preview {
  claim if succeeds { tells(result.links, planned.effects, state, owner) }

  var links = List<EffectView>(), ids = Set<Text>()
  for effect in planned.effects {
    recipient = sharing.link(state, owner, effect.link).terms.recipient
    links.push(EffectView { id: effect.link, recipient, gains: effect.gains, loses: effect.losses })
    ids.extend(effect.gains)
    ids.extend(effect.losses)
  }

  Preview { links, items: ids.map(id => views.item(id, planned.item_after(state, owner, id))) }
}

// Whether each Effect is sent as it is, under its own link's recipient.
spec fn tells(sent: [EffectView], effects: [Effect], state: State, owner: Str) -> Bool {
  sent.size == effects.size and every at, effect in effects {
    state.links.row((owner, effect.link)) is some(link)
      and sent[at] == EffectView {
        id: effect.link,
        recipient: link.terms.recipient,
        gains: effect.gains,
        loses: effect.losses,
      }
  }
}

data Question is Json { error: Text, message: Text, preview: Preview }

pub fn ask(state: State, owner: Str, planned: Plan) -> Response {
  question = Question {
    error: "needs_confirmation",
    message: "Confirm or exclude exactly what these links would gain.",
    preview: preview(state, owner, planned),
  }

  http.json(409, json.encode(question))
}
