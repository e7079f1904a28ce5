// The bytes that go into each kind of tag. Stored logs depend on them, so they must never change.
//
// Numbers are little-endian. Each message ends with a letter for its kind, so that a tag of one
// kind can't be passed off as another.
import ./key { Key, keyed_hash }

pub type Tag = u64

pub data Reading {
  time: Moment,
  sensor: u64,
  // In thousandths of a degree Celsius, so 4.5 °C is 4_500.
  millidegrees: i32,
}

// Returns the trip's tag, which is the origin of its chain.
pub fn trip_tag(key: Key, trip: Str) -> Tag {
  // The whole name is hashed, exactly as it's given.
  claim result == keyed_hash(key, trip_message(trip))

  var message = copy trip.bytes
  message.push('T')
  keyed_hash(key, message)
}

pub spec fn trip_message(trip: Str) -> [u8] { trip.bytes + ['T'] }

pub fn reading_tag(key: Key, position: Size, previous: Tag, reading: Reading) -> Tag {
  keyed_hash(key, reading_message(position, previous, reading))
}

pub fn reading_message(position: Size, previous: Tag, reading: Reading) -> [u8; 37] {
  claim little_endian(result[0..8]) == position and little_endian(result[8..16]) == previous
  claim signed_little_endian(result[16..24]) == reading.time.micros()
  claim little_endian(result[24..32]) == reading.sensor
  claim signed_little_endian(result[32..36]) == reading.millidegrees and result[36] == 'R'

  var message = [u8(0); 37]
  message.store_le64(0, u64(position))
  message.store_le64(8, previous)
  message.store_le64(16, u64.wrap(reading.time.micros()))
  message.store_le64(24, reading.sensor)
  message.store_le32(32, u32.wrap(reading.millidegrees))
  message[36] = 'R'
  message
}

// `origin` is the trip's tag, so a seal fits only the trip that it was made for.
pub fn seal_tag(key: Key, origin: Tag, count: Size, last_tag: Tag) -> Tag {
  keyed_hash(key, seal_message(origin, count, last_tag))
}

pub fn seal_message(origin: Tag, count: Size, last_tag: Tag) -> [u8; 25] {
  claim little_endian(result[0..8]) == count and little_endian(result[8..16]) == last_tag
  claim little_endian(result[16..24]) == origin and result[24] == 'S'

  var message = [u8(0); 25]
  message.store_le64(0, u64(count))
  message.store_le64(8, last_tag)
  message.store_le64(16, origin)
  message[24] = 'S'
  message
}

// The number that some bytes represent in two's complement.
pub spec fn signed_little_endian(bytes: [u8]) -> Int {
  span = 1 << (8 * bytes.size)
  if 2 * little_endian(bytes) < span { little_endian(bytes) } else { little_endian(bytes) - span }
}

// Two trips' names are never hashed as the same bytes, however long or alike they are.
pub proof fn trip_message_omits_nothing(trip: Str, other: Str) {
  require trip_message(trip) == trip_message(other)

  claim trip == other
}

// Nothing about a reading, or its place in the chain, can change without changing what's hashed.
pub proof fn reading_message_omits_nothing(
  position: Size,
  previous: Tag,
  reading: Reading,
  other_position: Size,
  other_previous: Tag,
  other: Reading,
) {
  require reading_message(position, previous, reading)
    == reading_message(other_position, other_previous, other)

  claim position == other_position and previous == other_previous and reading == other
}

// Nor can a seal's count or last tag.
pub proof fn seal_message_omits_nothing(
  origin: Tag,
  count: Size,
  last_tag: Tag,
  other_origin: Tag,
  other_count: Size,
  other_last_tag: Tag,
) {
  require seal_message(origin, count, last_tag)
    == seal_message(other_origin, other_count, other_last_tag)

  claim origin == other_origin and count == other_count and last_tag == other_last_tag
}
