// Which items each link may show. A sight is one row, which says that a link shows an item or
// excludes it. README.md and the comments call all of one link's sights its list.
//
// A link shows nothing without a row here, wherever the item is in the tree, so a mistake about the
// tree hides an item and doesn't expose it.
import server/store

pub type Sight = shown | excluded

pub type Sights {
  // By owner, link and item.
  pub readonly rows: store.Table<(Text, Text, Text), Sight> = store.Table(),

  // The links that have ended or been deleted, and still have rows. By owner and link.
  // sweeping.stet says how those rows go.
  pub readonly leftovers: Leftovers = store.Table(),
}

// Each holds its turn to be swept. That's a time in 1970, so it's due however the clock is set.
pub type Leftovers = store.Table<(Text, Text), Moment, store.InMemory, LeftoverIndexes>

pub data LeftoverIndexes { turn: store.Due }

pub LeftoverIndexes is store.Indexes<(Text, Text), Moment> {
  fn add_keys(edit self, _key: (Text, Text), turn: Moment) { @turn.add(turn) }
}

pub type SightKey = (Text, Text, Text)

pub Sights is store.Tables

pub fn Sights.empty() -> Sights { Sights {} }

pub fn Sights.shows(self, owner: Str, link: Str, item: Str) -> Bool {
  claim result == (@rows.row((owner, link, item)) == :shown)

  @rows.get((owner, link, item)) == :shown
}

pub fn Sights.excludes(self, owner: Str, link: Str, item: Str) -> Bool {
  @rows.get((owner, link, item)) == :excluded
}

pub fn Sights.exclusions(self, owner: Str, link: Str) -> List<Text> {
  claim every item: Text {
    result.has(item) == (@rows.row((owner, link, item)) == :excluded)
  }

  var items = List<Text>()
  for (_, _, item) in @rows.keys_in(:under((owner, link))) {
    if @excludes(owner, link, item) { items.push(item) }
  }

  items
}

pub fn Sights.show(edit self, owner: Str, link: Str, item: Str) {
  @rows.put((owner, link, item), :shown)
}

pub fn Sights.forget(edit self, owner: Str, link: Str, items: [Text]) {
  claim every key: SightKey {
    is_forgotten = key.0 == owner and key.1 == link and items.has(key.2)
    @rows.row(key) == if is_forgotten { none } else { (old self).rows.row(key) }
  }

  for item in items { @rows.remove((owner, link, item)) }
}

// Unless it's lifted, an exclusion lasts as long as the link and the item do, wherever the item
// goes.
pub fn Sights.exclude(edit self, owner: Str, link: Str, items: Set<Text>) {
  claim every key: SightKey {
    is_excluded = key.0 == owner and key.1 == link and items.has(key.2)
    @rows.row(key) == if is_excluded { :excluded } else { (old self).rows.row(key) }
  }

  for item in items {
    invariant every key: SightKey {
      is_done = key.0 == owner and key.1 == link and items.has(key.2) and not _rest.has(key.2)
      @rows.row(key) == if is_done { :excluded } else { (old self).rows.row(key) }
    }

    @rows.put((owner, link, item), :excluded)
  }
}

// Gives a new link what's in its folder, which its owner agrees to by making it.
pub fn Sights.start_link(edit self, owner: Str, link: Str, items: [Text]) {
  claim every key: SightKey {
    is_added = key.0 == owner and key.1 == link and items.has(key.2)
    @rows.row(key) == if is_added { :shown } else { (old self).rows.row(key) }
  }

  claim every item in items { (old self).rows.row((owner, link, item)) is none }
  claim @leftovers.row((owner, link)) is none

  if @leftovers.has((owner, link)) { panic("a link's id is never used again") }
  for item in items { @rows.insert((owner, link, item), :shown) }
}

pub fn Sights.remove_items(edit self, owner: Str, items: Set<Text>) {
  claim every key: SightKey {
    @rows.row(key)
      == if key.0 == owner and items.has(key.2) { none } else { (old self).rows.row(key) }
  }

  keys = @rows.keys_in(:under(owner))
  for at, key in keys {
    invariant every each: SightKey {
      @rows.row(each)
        == if keys[..at].has(each) and items.has(each.2) { none } else { (old self).rows.row(each) }
    }

    if items.has(key.2) { @rows.remove(key) }
  }
}

pub fn Sights.remove_link(edit self, owner: Str, link: Str) {
  claim every key: SightKey {
    @rows.row(key) == if key.0 == owner and key.1 == link { none } else { (old self).rows.row(key) }
  }

  _ = @rows.remove_range(:under((owner, link)))
}

// Removes up to `limit` of a link's rows. It stays among the leftovers until it has none.
pub fn Sights.sweep(edit self, owner: Str, link: Str, limit: Size) {
  claim every key: SightKey {
    @rows.row(key) == (old self).rows.row(key)
      or (key.0 == owner and key.1 == link and @rows.row(key) is none)
  }

  claim @rows.size() >= (old self).rows.size() - limit
  claim @is_dropped(owner, link)
  claim @leftovers.differs_only_at((old self).leftovers, (owner, link))

  keys = @rows.all().under((owner, link)).limit(limit).keys()
  for at, key in keys {
    invariant @rows.size() >= (old self).rows.size() - at

    @rows.remove(key)
  }

  if @rows.count_under((owner, link)) == 0 {
    @leftovers.remove((owner, link))
  } else {
    @leftovers.put((owner, link), (@leftovers.get((owner, link)) else Moment.epoch()) + 1ms)
  }
}

// The link has no rows, or they're waiting to be swept.
pub spec fn Sights.is_dropped(self, owner: Str, link: Str) -> Bool {
  @leftovers.row((owner, link)) is not none
    or every item: Text { @rows.row((owner, link, item)) is none }
}
