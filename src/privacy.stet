// Proves that asking for a link tells a member nothing of anyone else's. Nothing calls this.
part of link_routes

type Outcome = replied(LinkDetail) | refused(error.Error)

fn outcome_of(state: State, member: Str, id: Str, now: Moment) -> Outcome {
  :replied(detail_of(state, member, id, now) catch refusal { return :refused(refusal) })
}

// Making, changing or deleting another member's link makes no difference to the reply or the
// refusal, whichever id is asked for.
pub fn others_link_changes_no_reply(
  edit state: State,
  member: Str,
  asked_id: Str,
  now: Moment,
  key: (Text, Text),
  other: Link?,
) -> ProofOnly<Bool> fails nothing {
  claim result

  if key.0 == member { return proof_only(true) }
  before = outcome_of(state, member, asked_id, now)
  if other is some(link) { state.links.put(key, link) } else { state.links.remove(key) }
  after = outcome_of(state, member, asked_id, now)
  proof_only(identical(before, after))
}
