// A temperature log that shows whether anyone has edited it.
//
// A Logger gives each reading a keyed tag, which also covers the tag before it, and seals the
// count and the last tag when the trip ends.

pub module

must be proved
must only panic explicitly

import ./key as keys
import ./tags { reading_tag, seal_tag, trip_tag }

pub type Key = keys.Key
pub type WrongKeySize = keys.WrongKeySize
pub type Reading = tags.Reading
pub type Tag = tags.Tag

// How a log ended. Its own tag stops someone who cuts the log from writing a seal to match.
pub data Seal { count: Size, last_tag: Tag, tag: Tag }

// Tags one trip's readings, in order. It can't be copied, since that would fork the chain.
pub unique type Logger {
  key: Key,
  start: Tag,
  pub readonly count: Size,
  pub readonly last_tag: Tag,
}

// Starts a trip's log. Never use a trip's name twice with one key, or one of those logs could be
// passed off as the other.
pub fn Logger.new(key: Key, trip: Str) -> Logger {
  start = trip_tag(key, trip)
  Logger { key: copy key, start, count: 0, last_tag: start }
}

// Adds a reading to the chain, and returns the tag to store beside it.
pub fn Logger.record(edit self, reading: Reading) -> Tag {
  claim result == reading_tag(@key, old @count, old @last_tag, reading)
  claim @last_tag == result and @count == old @count + 1
  claim never allocates

  @last_tag = reading_tag(@key, @count, @last_tag, reading)
  @count += 1
  @last_tag
}

// Ends the trip. This uses the logger up, since a log could be cut back to any earlier seal.
pub fn Logger.seal(take self) -> Seal {
  claim result.count == old @count and result.last_tag == old @last_tag

  Seal { count: @count, last_tag: @last_tag, tag: seal_tag(@key, @start, @count, @last_tag) }
}
