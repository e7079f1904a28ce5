// Laws that follow a log from the logger to the verifier.
//
// No proof can show that SipHash is hard to forge. So these say that tampering is either reported,
// or else that the log or the seal holds a tag that `is_forged`.
part of proved

pub data Written { log: List<Entry>, seal: Seal }

// Does what a logger's host does on one trip.
pub fn write(key: Key, trip: Str, readings: [Reading]) -> Written {
  spec origin = trip_tag(key, trip)

  claim result.log.size == readings.size
  claim every i in 0..readings.size { result.log[i].reading == readings[i] }
  claim fits_up_to(key, origin, result.log, readings.size)
  claim is_seal_of(key, origin, result.log, result.seal)

  // The laws below are about trips that get written, so they'd hold of a logger that refused some.
  claim never panics

  var logger = Logger.new(key, trip), log = List<Entry>()
  for done, reading in readings {
    invariant log.size == done and logger.count == done and logger.is_for(key, origin)
    invariant logger.last_tag == tag_before(origin, log, done)
      and fits_up_to(key, origin, log, done)

    log.push(Entry { reading, tag: logger.record(reading) })
  }

  Written { log, seal: logger.seal() }
}

pub proof fn unchanged_log_is_clean(key: Key, trip: Str, readings: [Reading]) {
  claim if write(key, trip, readings) returns written {
    verify(key, trip, written.log, written.seal).is_clean()
  }
}

// `found` is any log at all, so this covers one whose tags are all valid, and one that was edited
// too.
pub proof fn short_log_is_truncated(key: Key, trip: Str, readings: [Reading], found: [Entry]) {
  require found.size < readings.size

  claim if write(key, trip, readings) returns written {
    verify(key, trip, found, written.seal).ending is :truncated(missing)
      and missing == readings.size - found.size
  }
}

// Nobody is blamed for readings that come before the first change.
pub proof fn untouched_readings_stay_good(
  key: Key,
  trip: Str,
  readings: [Reading],
  found: [Entry],
  seal: Seal?,
  at: Size,
) {
  require at < found.size, at < readings.size

  claim if write(key, trip, readings) returns written {
    if every i in 0..=at { found[i] == written.log[i] } {
      verify(key, trip, found, seal).status(at) == :good
    }
  }
}

// A reading that was changed or added is never marked good, and the reported position is no later
// than it.
//
// first_change_is_reported doesn't say all of this. It's only about the first change, and lets off
// collisions. This is about each changed reading, even one that follows a forged tag.
pub proof fn changed_reading_is_found(
  key: Key,
  trip: Str,
  readings: [Reading],
  found: [Entry],
  seal: Seal?,
  at: Size,
) {
  require at < found.size, at >= readings.size or found[at].reading != readings[at]

  spec origin = trip_tag(key, trip)

  claim if write(key, trip, readings) returns written
      and verify(key, trip, found, seal) returns verdict {
    (verdict.first_bad is some(reported) and reported <= at and verdict.status(at) != :good)
      or is_forged(key, trip, origin, written, message_at(origin, found, at), found[at].tag)
  }
}

// Once a reading is altered, its tag and every later one are different, so none can be kept.
pub proof fn altered_reading_changes_later_tags(
  key: Key,
  trip: Str,
  readings: [Reading],
  altered: [Reading],
  at: Size,
  later: Size,
) {
  require at <= later, later < readings.size, later < altered.size, altered[at] != readings[at]

  spec origin = trip_tag(key, trip)

  claim if write(key, trip, readings) returns real and write(key, trip, altered) returns other {
    real.log[later].tag != other.log[later].tag
      or chains_collide(key, origin, real.log, origin, other.log, later + 1)
  }

  if write(key, trip, readings) returns real and write(key, trip, altered) returns other {
    chains_stay_apart(key, origin, real.log, origin, other.log, at, later)
  }
}

// A shortened log is never clean, whatever seal comes with it.
//
// changed_seal_is_reported doesn't say all of this. It leaves out a log that comes with its real
// seal or with none, and lets off trips' names that collide.
pub proof fn cut_cannot_be_hidden(
  key: Key,
  trip: Str,
  readings: [Reading],
  found: [Entry],
  seal: Seal?,
) {
  require found.size < readings.size

  spec origin = trip_tag(key, trip)

  claim if write(key, trip, readings) returns written
      and verify(key, trip, found, seal) returns verdict {
    not verdict.is_clean()
      or (seal is some(given)
        and is_forged(key, trip, origin, written, message_of_seal(origin, given), given.tag))
  }
}

// One key may serve many trips, and whoever edits a log may have all of their logs. The next three
// laws hold for any other trip, and only let off a tag that's forged on both. So a tag that's
// borrowed from another trip is covered.

// A log and its seal can't stand in for another trip's.
pub proof fn other_trips_log_is_refused(
  key: Key,
  trip: Str,
  other_trip: Str,
  other_readings: [Reading],
) {
  require trip != other_trip

  spec origin = trip_tag(key, trip)
  spec other_origin = trip_tag(key, other_trip)

  claim if write(key, other_trip, other_readings) returns other
      and verify(key, trip, other.log, other.seal) returns verdict {
    (verdict.ending is :bad_seal and (other.log.is_empty() or verdict.first_bad == 0))
      or names_collide(key, trip, other_trip)
      or collide(
        key,
        message_of_seal(origin, other.seal),
        message_of_seal(other_origin, other.seal),
      )
      or chains_collide(key, origin, other.log, other_origin, other.log, min(1, other.log.size))
  }

  // Naming the first entry's message keeps the search short.
  if write(key, other_trip, other_readings) returns other and other.log.size > 0 {
    prove if origin != other_origin and fits(key, origin, other.log, 0) {
      collide(key, message_at(origin, other.log, 0), message_at(other_origin, other.log, 0))
    }
  }
}

// The first entry that was changed or added, in its reading or its tag, is the one that's reported.
pub proof fn first_change_is_reported(
  key: Key,
  trip: Str,
  readings: [Reading],
  other_trip: Str,
  other_readings: [Reading],
  found: [Entry],
  seal: Seal?,
  at: Size,
) {
  require trip != other_trip, at < found.size, at <= readings.size

  spec origin = trip_tag(key, trip)
  spec other_origin = trip_tag(key, other_trip)
  spec message = message_at(origin, found, at)

  claim if write(key, trip, readings) returns real
      and write(key, other_trip, other_readings) returns other
      and is_first_change(real.log, found, at) {
    verify(key, trip, found, seal).first_bad == at
      or (is_forged(key, trip, origin, real, message, found[at].tag)
        and is_forged(key, other_trip, other_origin, other, message, found[at].tag))
      or names_collide(key, trip, other_trip)
      or chains_collide(key, origin, real.log, other_origin, other.log, min(at, other.log.size))
  }

  if trip_message(trip) == trip_message(other_trip) { trip_message_omits_nothing(trip, other_trip) }

  // The two chains start apart and stay apart, so the other trip never hashed this previous tag
  // at this position.
  if write(key, trip, readings) returns real
      and write(key, other_trip, other_readings) returns other {
    if origin != other_origin and 0 < at < other.log.size {
      chains_stay_apart(key, origin, real.log, other_origin, other.log, 0, at - 1)
    }

    // Naming what each trip could have hashed keeps the search short.
    hashed_only_in_place(trip, origin, real, origin, found, at)
    hashed_only_in_place(other_trip, other_origin, other, origin, found, at)
  }
}

// Any seal but the logger's own is reported as bad.
pub proof fn changed_seal_is_reported(
  key: Key,
  trip: Str,
  readings: [Reading],
  other_trip: Str,
  other_readings: [Reading],
  found: [Entry],
  seal: Seal,
) {
  require trip != other_trip

  spec origin = trip_tag(key, trip)
  spec message = message_of_seal(origin, seal)

  claim if write(key, trip, readings) returns real
      and write(key, other_trip, other_readings) returns other
      and seal != real.seal {
    verify(key, trip, found, seal).ending is :bad_seal
      or (is_forged(key, trip, origin, real, message, seal.tag)
        and is_forged(key, other_trip, trip_tag(key, other_trip), other, message, seal.tag))
      or names_collide(key, trip, other_trip)
  }
}

// The logger only hashed an entry's message if it had that reading there, after the same tag.
proof fn hashed_only_in_place(
  trip: Str,
  origin: Tag,
  real: Written,
  found_origin: Tag,
  found: [Entry],
  at: Size,
) {
  require at < found.size

  claim if was_hashed(trip, origin, real, message_at(found_origin, found, at)) {
    at < real.log.size
      and found[at].reading == real.log[at].reading
      and tag_before(found_origin, found, at) == tag_before(origin, real.log, at)
  }
}

spec fn is_first_change(real: [Entry], found: [Entry], at: Size) -> Bool {
  require at < found.size, at <= real.size

  (at == real.size or found[at] != real[at]) and every i in 0..at { found[i] == real[i] }
}

// Whether the logger hashed a message on this trip, for its name, its seal or any of its readings.
spec fn was_hashed(trip: Str, origin: Tag, written: Written, message: [u8]) -> Bool {
  message == trip_message(trip)
    or message == message_of_seal(origin, written.seal)
    or any i in 0..written.log.size { message == message_at(origin, written.log, i) }
}

// Whether a tag is the right one for a message that the logger never hashed on this trip.
spec fn is_forged(
  key: Key,
  trip: Str,
  origin: Tag,
  written: Written,
  message: [u8],
  tag: Tag,
) -> Bool {
  tag == keyed_hash(key, message) and not was_hashed(trip, origin, written, message)
}
