// Tags a trip's readings, and seals its log.
part of coldchain

// A reading and its tag, as the host stores them.
pub data Entry { reading: Reading, tag: Tag }

// How a log ended. Its own tag stops someone who cuts the log from writing a seal to match.
pub data Seal { count: Size, last_tag: Tag, tag: Tag }

// Tags one trip's readings, in order. It can't be copied, since that would fork the chain.
pub unique type Logger {
  key: Key,
  // The trip's tag, which the chain starts from.
  origin: Tag,
  pub readonly count: Size,
  pub readonly last_tag: Tag,
}

// Starts a trip's log. Never use a trip's name twice with one key, or one of those logs could be
// passed off as the other. After a restart, call `resume` instead.
pub fn Logger.new(key: Key, trip: Str) -> Logger {
  claim never panics
  claim terminates

  origin = trip_tag(key, trip)
  Logger { key: copy key, origin, count: 0, last_tag: origin }
}

// Adds a reading to the chain, and returns the tag to store beside it.
pub fn Logger.record(edit self, reading: Reading) -> Tag {
  claim result == reading_tag(@key, old @count, old @last_tag, reading)
  claim @last_tag == result and @count == old @count + 1
  claim never allocates

  // No reading is refused, however implausible it is, until the count is full.
  claim never panics except [count_is_full]
  claim before count_is_full() { old @count == 1 << 56 }
  claim terminates

  @last_tag = reading_tag(@key, @count, @last_tag, reading)
  @count = Size.of(@count + 1) else count_is_full()
  @last_tag
}

fn count_is_full() -> never { panic("a trip can't have more than 2^56 readings") }

// Ends the trip. This uses the logger up, since a log could be cut back to any earlier seal.
pub fn Logger.seal(take self) -> Seal {
  claim result.count == old @count and result.last_tag == old @last_tag
  claim never panics
  claim terminates

  Seal { count: @count, last_tag: @last_tag, tag: seal_tag(@key, @origin, @count, @last_tag) }
}

// For claims: whether a logger has this key, and is for the trip whose tag is `start`.
pub spec fn Logger.is_for(self, key: Key, start: Tag) -> Bool {
  identical(@key, key) and @origin == start
}
