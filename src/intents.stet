// Two things may change only if their owner asks: an exclusion is lifted, and an expiry is set. But
// the rules see just the State before and after a change, and not the request. So `State.lift` and
// `State.set_expiry` each leave a note of what was asked for, which is called an intent. The rules
// look for a new intent that matches the change, and refuse one that was made by mistake. Nothing
// else reads an intent, and package.stet limits who may leave one.
//
// The two are kept differently, because of what a full server does:
// - `State.expiry_change` is a field, with the latest one by anyone. An earlier expiry has to be
//   saved on a full server, which may refuse a new row, even in a table that isn't saved. The store
//   saves every field, though this one is of no use after its change.
// - `State.lifts` is a table that isn't saved, with each owner's latest. A lift needn't work on a
//   full server. Making it a field would add to the saved data, and would change which lifts get
//   507 there.
part of state

// In each, `count` tells it from an earlier intent that asked for the same.
pub data Lift { link: Text, item: Text, count: Int }
pub data ExpiryChange { owner: Text, link: Text, expires_at: Moment, count: Int }

pub fn State.lift(edit self, owner: Str, link: Str, item: Str) {
  @sights.forget(owner, link, [item])
  @lifts.put(owner, Lift { link, item, count: (@lifts.get(owner)?.count else 0) + 1 })
}

// Whether this is the exclusion that its owner has lifted since `before`.
pub fn State.has_lifted(self, before: State, owner: Str, link: Str, item: Str) -> Bool {
  latest = @lifts.get(owner) else return false
  latest.link == link and latest.item == item and before.lifts.get(owner) != latest
}

pub fn State.set_expiry(edit self, owner: Str, id: Str, expires_at: Moment) {
  link = @links.get((owner, id)) else panic("the caller has found the link")
  @links.put((owner, id), Link { ..link, terms: Terms { ..link.terms, expires_at } })
  count = (@expiry_change?.count else 0) + 1
  @expiry_change = ExpiryChange { owner, link: id, expires_at, count }
}

// Whether this is the expiry that the link's owner has set since `before`.
fn State.has_set_expiry(self, before: State, owner: Str, id: Str, expires_at: Moment) -> Bool {
  latest = @expiry_change else return false
  latest.owner == owner
    and latest.link == id
    and latest.expires_at == expires_at
    and before.expiry_change != latest
}

pub fn State.forget_intents(edit self, owner: Str) {
  @lifts.remove(owner)
  if @expiry_change?.owner == owner { @expiry_change = none }
}
