// A share link: its terms, and what's left of them.
import codec
import server/store

// Who the link is for, in its owner's words. Visitors aren't shown it.
pub type Recipient = Text
  where not it.is_blank() and it.size <= 255, "must be 1 to 255 bytes, and not blank"

pub type Positive = Int where it >= 1

// What the owner chose when they made the link. At depth 1, it reaches just the folder's own items.
pub data Terms {
  folder: Text,
  recipient: Recipient,
  expires_at: Moment,
  depth: Positive,
  max_openings: Positive,
}

// The time comes first, so that links are listed oldest first. This isn't `tx.new_id()`, whose
// counter would tell a member that others had just made links.
pub fn new_id() -> Text { "{Clock.now().micros().hex(14)}{codec.hex(Random.bytes(9))}" }

// The token itself isn't saved, so a copy of the data opens no link.
pub type TokenHash = [u8; 32]

pub type Ending = expired | used_up | withdrawn

// An ending is saved, so that it's final even if the machine's clock is set back.
pub data Link { terms: Terms, token_hash: TokenHash, openings: Int = 0, ending: Ending? = none }
  where 0 <= openings <= terms.max_openings

// Returns why the link doesn't work at this time, or none if it's live.
pub fn Link.ending_at(self, now: Moment) -> Ending? {
  claim (result is none)
    == (@ending is none and now < @terms.expires_at and @openings < @terms.max_openings)

  // The reason is the saved one, or else one that's true.
  claim if @ending is not none {
    result == @ending
  } else {
    result is none
      or (result == :used_up and @openings >= @terms.max_openings)
      or (result == :expired and now >= @terms.expires_at)
  }

  if @ending is some(ending) { return ending }
  if @openings == @terms.max_openings { return :used_up }
  if now >= @terms.expires_at { :expired } else { none }
}

pub fn Link.is_live(self, now: Moment) -> Bool { @ending_at(now) is none }

pub data LinkIndexes { token: store.Index<TokenHash>, expires: store.Due }

pub LinkIndexes is store.Indexes<(Text, Text), Link> {
  fn add_keys(edit self, _key: (Text, Text), link: Link) {
    @token.add_unique(link.token_hash)
    if link.ending is none { @expires.add(link.terms.expires_at) }
  }
}

// By owner and id.
pub type Links = store.Table<(Text, Text), Link, store.InMemory, LinkIndexes>
