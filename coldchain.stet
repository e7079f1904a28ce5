// A temperature log that shows whether anyone has edited it.
//
// A Logger gives each reading a keyed tag, which also covers the tag before it.

pub module

must be proved
must only panic explicitly

import ./key as keys
import ./tags { reading_tag, trip_tag }

pub type Key = keys.Key
pub type WrongKeySize = keys.WrongKeySize
pub type Reading = tags.Reading
pub type Tag = tags.Tag

// Tags one trip's readings, in order. It can't be copied, since that would fork the chain.
pub unique type Logger { key: Key, pub readonly count: Size, pub readonly last_tag: Tag }

// Starts a trip's log. Never use a trip's name twice with one key, or one of those logs could be
// passed off as the other.
pub fn Logger.new(key: Key, trip: Str) -> Logger {
  Logger { key: copy key, count: 0, last_tag: trip_tag(key, trip) }
}

// Adds a reading to the chain, and returns the tag to store beside it.
pub fn Logger.record(edit self, reading: Reading) -> Tag {
  claim result == reading_tag(@key, old @count, old @last_tag, reading)
  claim @last_tag == result and @count == old @count + 1
  claim never allocates

  @last_tag = reading_tag(@key, @count, @last_tag, reading)
  @count += 1
  @last_tag
}
