// Lemmas about two chains of tags. No proof can show that SipHash never collides, so two tags are
// proved to differ unless two messages that were really hashed collide.
part of proved

spec fn message_at(origin: Tag, log: [Entry], at: Size) -> [u8; 37] {
  require at < log.size

  reading_message(at, tag_before(origin, log, at), log[at].reading)
}

spec fn message_of_seal(origin: Tag, seal: Seal) -> [u8; 25] {
  seal_message(origin, seal.count, seal.last_tag)
}

spec fn collide(key: Key, message: [u8], other: [u8]) -> Bool {
  message != other and keyed_hash(key, message) == keyed_hash(key, other)
}

spec fn names_collide(key: Key, trip: Str, other: Str) -> Bool {
  trip_message(trip) != trip_message(other) and trip_tag(key, trip) == trip_tag(key, other)
}

// Whether two logs' messages collide at some position before `end`.
spec fn chains_collide(
  key: Key,
  origin: Tag,
  log: [Entry],
  other_origin: Tag,
  other: [Entry],
  end: Int,
) -> Bool {
  require 0 <= end, end <= log.size, end <= other.size

  any i in 0..end {
    collide(key, message_at(origin, log, i), message_at(other_origin, other, i))
  }
}

// Two chains that have the same tag before some position are the same up to it.
proof fn chains_met_all_along(
  key: Key,
  origin: Tag,
  log: [Entry],
  other_origin: Tag,
  other: [Entry],
  end: Size,
) {
  require end <= log.size, end <= other.size
  require fits_up_to(key, origin, log, end), fits_up_to(key, other_origin, other, end)
  decreases end

  claim tag_before(origin, log, end) != tag_before(other_origin, other, end)
    or (origin == other_origin and every i in 0..end { log[i] == other[i] })
    or chains_collide(key, origin, log, other_origin, other, end)

  if end > 0 {
    chains_met_all_along(key, origin, log, other_origin, other, end - 1)
  }
}

// Two chains with the same origin and the same readings have the same tags.
proof fn chains_stay_together(key: Key, origin: Tag, log: [Entry], other: [Entry], end: Size) {
  require end <= log.size, end <= other.size
  require fits_up_to(key, origin, log, end), fits_up_to(key, origin, other, end)
  require every i in 0..end { log[i].reading == other[i].reading }
  decreases end

  claim every i in 0..end { log[i] == other[i] }

  if end > 0 { chains_stay_together(key, origin, log, other, end - 1) }
}

// Two chains that differ in a reading, or in the tag before it, differ in every tag from there on.
proof fn chains_stay_apart(
  key: Key,
  origin: Tag,
  log: [Entry],
  other_origin: Tag,
  other: [Entry],
  at: Size,
  later: Size,
) {
  require at <= later, later < log.size, later < other.size
  require fits_up_to(key, origin, log, log.size), fits_up_to(key, other_origin, other, other.size)
  require log[at].reading != other[at].reading
    or tag_before(origin, log, at) != tag_before(other_origin, other, at)
  decreases later

  claim log[later].tag != other[later].tag
    or chains_collide(key, origin, log, other_origin, other, later + 1)

  if at < later {
    chains_stay_apart(key, origin, log, other_origin, other, at, later - 1)
  }
}
