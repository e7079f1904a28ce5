// Laws that follow a log from the logger to the verifier. This file is only here for its proofs,
// and the package's users can't import it.
//
// No proof can show that SipHash is hard to forge. So the laws about tampering say that it's either
// reported, or else the log holds the right hash of a message that the logger never tagged.
// Likewise, two tags are proved to differ unless two messages that were really hashed collide.
import ./coldchain {
  Checkpoint, Entry, Key, Logger, Reading, Seal, Terms, fits, fits_up_to, good_part, inspect,
  is_at_end, is_seal_of, resume, tag_before, verify,
}
import ./key as keys { keyed_hash }
import ./period as periods { period_holds_reading }
import ./report as reports { readings_of }
import ./sensor { extremes_hold_reading, in_range_has_reading, is_in_stretch }
import ./tags {
  Tag, reading_message, seal_message, trip_message, trip_message_omits_nothing, trip_tag,
}
import ./terms as paperwork { is_named }

pub data Written { log: List<Entry>, seal: Seal }

// Does what a logger's host does on one trip.
pub fn write(key: Key, trip: Str, readings: [Reading]) -> Written {
  spec origin = trip_tag(key, trip)

  claim result.log.size == readings.size
  claim every i in 0..readings.size { result.log[i].reading == readings[i] }
  claim fits_up_to(key, origin, result.log, readings.size)
  claim is_seal_of(key, origin, result.log, result.seal)

  // The laws below are about trips that get written, so they'd hold of a logger that refused some.
  claim never panics

  var logger = Logger.new(key, trip), log = List<Entry>()
  for done, reading in readings {
    invariant log.size == done and logger.count == done and logger.is_for(key, origin)
    invariant logger.last_tag == tag_before(origin, log, done)
      and fits_up_to(key, origin, log, done)

    log.push(Entry { reading, tag: logger.record(reading) })
  }

  Written { log, seal: logger.seal() }
}

pub proof fn unchanged_log_is_clean(key: Key, trip: Str, readings: [Reading]) {
  claim if write(key, trip, readings) returns written {
    verify(key, trip, written.log, written.seal).is_clean()
  }
}

// `found` is any log at all, so this covers one whose tags are all valid, and one that was edited
// too.
pub proof fn short_log_is_truncated(key: Key, trip: Str, readings: [Reading], found: [Entry]) {
  require found.size < readings.size

  claim if write(key, trip, readings) returns written {
    verify(key, trip, found, written.seal).ending is :truncated(missing)
      and missing == readings.size - found.size
  }
}

// Nobody is blamed for readings that come before the first change.
pub proof fn untouched_readings_stay_good(
  key: Key,
  trip: Str,
  readings: [Reading],
  found: [Entry],
  seal: Seal?,
  at: Size,
) {
  require at < found.size, at < readings.size

  claim if write(key, trip, readings) returns written {
    if every i in 0..=at { found[i] == written.log[i] } {
      verify(key, trip, found, seal).status(at) == :good
    }
  }
}

// A reading that was changed or added is never marked good, and the reported position is no later
// than it.
pub proof fn changed_reading_is_found(
  key: Key,
  trip: Str,
  readings: [Reading],
  found: [Entry],
  seal: Seal?,
  at: Size,
) {
  require at < found.size, at >= readings.size or found[at].reading != readings[at]

  claim if write(key, trip, readings) returns written
      and verify(key, trip, found, seal) returns verdict {
    (verdict.first_bad is some(reported) and reported <= at and verdict.status(at) != :good)
      or is_forged_entry(key, trip_tag(key, trip), written.log, found, at)
  }
}

// Once a reading is altered, its tag and every later one are different, so none can be kept.
pub proof fn altered_reading_changes_later_tags(
  key: Key,
  trip: Str,
  readings: [Reading],
  altered: [Reading],
  at: Size,
  later: Size,
) {
  require at <= later, later < readings.size, later < altered.size, altered[at] != readings[at]

  spec origin = trip_tag(key, trip)

  claim if write(key, trip, readings) returns real and write(key, trip, altered) returns other {
    real.log[later].tag != other.log[later].tag
      or chains_collide(key, origin, real.log, origin, other.log, later + 1)
  }

  if write(key, trip, readings) returns real and write(key, trip, altered) returns other {
    chains_stay_apart(key, origin, real.log, origin, other.log, at, later)
  }
}

// A shortened log is never clean, whatever seal comes with it.
pub proof fn cut_cannot_be_hidden(
  key: Key,
  trip: Str,
  readings: [Reading],
  found: [Entry],
  seal: Seal?,
) {
  require found.size < readings.size

  claim if write(key, trip, readings) returns written
      and verify(key, trip, found, seal) returns verdict {
    not verdict.is_clean()
      or (seal is some(given) and is_forged_seal(key, trip_tag(key, trip), written.seal, given))
  }
}

// One key may serve many trips, and whoever edits a log may have all of their logs. The next three
// laws hold for any other trip, so a tag that's borrowed from one doesn't count as forged.

// A log and its seal can't stand in for another trip's.
pub proof fn other_trips_log_is_refused(
  key: Key,
  trip: Str,
  other_trip: Str,
  other_readings: [Reading],
) {
  require trip != other_trip

  spec origin = trip_tag(key, trip)
  spec other_origin = trip_tag(key, other_trip)

  claim if write(key, other_trip, other_readings) returns other
      and verify(key, trip, other.log, other.seal) returns verdict {
    (verdict.ending is :bad_seal and (other.log.is_empty() or verdict.first_bad == 0))
      or names_collide(key, trip, other_trip)
      or collide(
        key,
        message_of_seal(origin, other.seal),
        message_of_seal(other_origin, other.seal),
      )
      or chains_collide(key, origin, other.log, other_origin, other.log, min(1, other.log.size))
  }

  if trip_message(trip) == trip_message(other_trip) { trip_message_omits_nothing(trip, other_trip) }

  // Naming the first entry's message keeps the search short.
  if write(key, other_trip, other_readings) returns other and other.log.size > 0 {
    prove if origin != other_origin and fits(key, origin, other.log, 0) {
      collide(key, message_at(origin, other.log, 0), message_at(other_origin, other.log, 0))
    }
  }
}

// The first entry that was changed or added, in its reading or its tag, is the one that's reported.
pub proof fn first_change_is_reported(
  key: Key,
  trip: Str,
  readings: [Reading],
  other_trip: Str,
  other_readings: [Reading],
  found: [Entry],
  seal: Seal?,
  at: Size,
) {
  require trip != other_trip, at < found.size, at <= readings.size

  spec origin = trip_tag(key, trip)
  spec other_origin = trip_tag(key, other_trip)
  spec message = message_at(origin, found, at)

  claim if write(key, trip, readings) returns real
      and write(key, other_trip, other_readings) returns other
      and is_first_change(real.log, found, at) {
    verify(key, trip, found, seal).first_bad == at
      or (found[at].tag == keyed_hash(key, message)
        and not was_hashed(trip, origin, real, message)
        and not was_hashed(other_trip, other_origin, other, message))
      or names_collide(key, trip, other_trip)
      or chains_collide(key, origin, real.log, other_origin, other.log, min(at, other.log.size))
  }

  if trip_message(trip) == trip_message(other_trip) { trip_message_omits_nothing(trip, other_trip) }

  // The two chains start apart and stay apart, so the other trip never hashed this previous tag
  // at this position.
  if write(key, trip, readings) returns real
      and write(key, other_trip, other_readings) returns other {
    if origin != other_origin and 0 < at < other.log.size {
      chains_stay_apart(key, origin, real.log, other_origin, other.log, 0, at - 1)
    }

    // Naming what each trip could have hashed keeps the search short.
    hashed_only_in_place(trip, origin, real, origin, found, at)
    hashed_only_in_place(other_trip, other_origin, other, origin, found, at)
  }
}

// Any seal but the logger's own is reported as bad.
pub proof fn changed_seal_is_reported(
  key: Key,
  trip: Str,
  readings: [Reading],
  other_trip: Str,
  other_readings: [Reading],
  found: [Entry],
  seal: Seal,
) {
  require trip != other_trip

  spec origin = trip_tag(key, trip)
  spec message = message_of_seal(origin, seal)

  claim if write(key, trip, readings) returns real
      and write(key, other_trip, other_readings) returns other
      and seal != real.seal {
    verify(key, trip, found, seal).ending is :bad_seal
      or (seal.tag == keyed_hash(key, message)
        and not was_hashed(trip, origin, real, message)
        and not was_hashed(other_trip, trip_tag(key, other_trip), other, message))
      or names_collide(key, trip, other_trip)
  }
}

// `open` is what the safe place held just before the trip ended, and `ended` just after.
pub data Kept { log: List<Entry>, seal: Seal, open: Checkpoint, ended: Checkpoint }

// Does what a host with a safe place does on one trip. The laws below hold for any readings, so
// `open` stands for the checkpoint at any point in a trip.
pub fn keep(key: Key, trip: Str, readings: [Reading]) -> Kept {
  spec origin = trip_tag(key, trip)

  claim result.log.size == readings.size
  claim every i in 0..readings.size { result.log[i].reading == readings[i] }
  claim fits_up_to(key, origin, result.log, readings.size)
  claim is_seal_of(key, origin, result.log, result.seal)
  claim is_at_end(origin, result.log, result.open) and result.ended == :ended(result.seal)
  claim never panics

  var (logger, open) = Logger.new_with_checkpoint(key, trip)
  var log = List<Entry>()
  for done, reading in readings {
    invariant log.size == done and logger.count == done and logger.is_for(key, origin)
    invariant logger.last_tag == tag_before(origin, log, done)
      and fits_up_to(key, origin, log, done)

    (entry, checkpoint) = logger.record_with_checkpoint(reading)
    open = checkpoint
    log.push(entry)
  }

  (seal, ended) = logger.seal_with_checkpoint()
  Kept { log, seal, open, ended }
}

pub proof fn checkpoints_change_no_tag_or_seal(key: Key, trip: Str, readings: [Reading]) {
  claim if keep(key, trip, readings) returns kept and write(key, trip, readings) returns plain {
    kept.log == plain.log and kept.seal == plain.seal
  }

  if keep(key, trip, readings) returns kept and write(key, trip, readings) returns plain {
    chains_stay_together(key, trip_tag(key, trip), kept.log, plain.log, readings.size)
  }
}

// The power fails before or after the last entry is stored. The host gets that entry if it needs
// it, and a logger that's in every way the one that it lost.
pub proof fn open_trip_carries_on(key: Key, trip: Str, readings: [Reading], stored: Size) {
  require readings.size - 1 <= stored <= readings.size

  claim if keep(key, trip, readings) returns kept {
    resume(key, trip, kept.log[..stored], kept.open) is :carry_on(logger, missing)
      and missing == kept.log.get(stored)
      and logger.is_for(key, trip_tag(key, trip))
      and logger.count == readings.size
      and logger.last_tag == kept.seal.last_tag
  }
}

pub proof fn ended_trip_gets_its_seal(key: Key, trip: Str, readings: [Reading], found: [Entry]) {
  claim if keep(key, trip, readings) returns kept {
    resume(key, trip, found, kept.ended) is :already_ended(seal) and seal == kept.seal
  }
}

// `found` is any log at all. Even a forged tag is no help, since the last one is in the safe place.
pub proof fn edited_log_is_refused(key: Key, trip: Str, readings: [Reading], found: [Entry]) {
  spec origin = trip_tag(key, trip)

  claim if keep(key, trip, readings) returns kept {
    resume(key, trip, found, kept.open) is :refused
      or (found.size >= readings.size - 1 and found == kept.log.first_items(found.size))
      or restored_collides(key, origin, kept.log, origin, found)
  }

  if keep(key, trip, readings) returns kept
      and resume(key, trip, found, kept.open) is :carry_on(_, _) {
    chains_met_all_along(key, origin, kept.log, origin, found, found.size)
  }
}

// Whatever log comes with them, another trip's checkpoints are refused.
pub proof fn other_trips_checkpoint_is_refused(
  key: Key,
  trip: Str,
  other_trip: Str,
  other_readings: [Reading],
  found: [Entry],
) {
  require trip != other_trip

  spec origin = trip_tag(key, trip)
  spec other_origin = trip_tag(key, other_trip)

  claim if keep(key, other_trip, other_readings) returns other {
    resume(key, trip, found, other.open) is :refused
      or names_collide(key, trip, other_trip)
      or restored_collides(key, other_origin, other.log, origin, found)
  }

  claim if keep(key, other_trip, other_readings) returns other {
    resume(key, trip, found, other.ended) is :refused
      or names_collide(key, trip, other_trip)
      or collide(
        key,
        message_of_seal(origin, other.seal),
        message_of_seal(other_origin, other.seal),
      )
  }

  if keep(key, other_trip, other_readings) returns other
      and resume(key, trip, found, other.open) is :carry_on(_, _) {
    chains_met_all_along(key, other_origin, other.log, origin, found, found.size)
  }
}

// An open trip's checkpoint holds one tag, along with a count and a reading that the log shows
// anyway. That tag is no seal's, whatever count and last tag are put with it.
pub proof fn open_checkpoint_is_no_seal(
  key: Key,
  trip: Str,
  readings: [Reading],
  found: [Entry],
  seal: Seal,
) {
  spec origin = trip_tag(key, trip)
  spec message = message_of_seal(origin, seal)

  claim if keep(key, trip, readings) returns kept
      and verify(key, trip, found, seal) returns verdict {
    match kept.open {
      :started(tag) =>
        seal.tag != tag or verdict.ending is :bad_seal or collide(key, message, trip_message(trip))
      :recorded(count, last) => seal.tag != last.tag
        or verdict.ending is :bad_seal
        or collide(key, message, message_at(origin, kept.log, count - 1))
      :ended(_) => false
    }
  }
}

// A reading that isn't good has no effect on a report's period or figures. Two logs with the same
// good entries get the same ones, whatever else they hold and whatever their seals.
pub proof fn only_good_readings_count(
  key: Key,
  trip: Str,
  log: [Entry],
  seal: Seal?,
  other_log: [Entry],
  other_seal: Seal?,
  terms: Terms,
) {
  claim if inspect(key, trip, log, seal, terms) returns report
      and inspect(key, trip, other_log, other_seal, terms) returns other
      and good_part(log, report.verdict) == good_part(other_log, other.verdict) {
    report.period == other.period
      and report.sensors == other.sensors
      and report.not_in_terms == other.not_in_terms
  }
}

// Writing a report's period into the terms changes nothing in the report, except that no sensor has
// then stopped out of range.
pub proof fn found_period_is_as_if_given(
  key: Key,
  trip: Str,
  log: [Entry],
  seal: Seal?,
  terms: Terms,
) {
  claim if inspect(key, trip, log, seal, terms) returns report and report.period is some(period) {
    inspect(key, trip, log, seal, Terms {
      ..terms,
      start: period.start,
      end: period.end,
    }) returns given
      and given.verdict == report.verdict
      and given.period == report.period
      and given.sensors == report.sensors
      and given.not_in_terms == report.not_in_terms
      and given.reasons == report.reasons.filter(reason => reason is not :stopped_out_of_range(_))
      and (terms.end is none or given == report)
  }
}

// Leaving both times out hides no good reading of the terms' sensors. Each is within its sensor's
// lowest and highest, unless it's at the last Moment, which no period can include.
pub proof fn found_period_hides_no_reading(
  key: Key,
  trip: Str,
  log: [Entry],
  seal: Seal?,
  terms: Terms,
  which: Size,
  at: Size,
) {
  require terms.start is none, terms.end is none, which < terms.sensors.size, at < log.size

  spec reading = log[at].reading

  claim if inspect(key, trip, log, seal, terms) returns report
      and report.verdict.status(at) == :good
      and reading.sensor == terms.sensors[which].sensor
      and reading.time.micros() < 1 << 59 {
    report.sensors[which].extremes is some(extremes)
      and extremes.lowest <= reading.millidegrees <= extremes.highest
  }

  if inspect(key, trip, log, seal, terms) returns report
      and report.verdict.status(at) == :good
      and reading.sensor == terms.sensors[which].sensor
      and reading.time.micros() < 1 << 59 {
    good = good_part(log, report.verdict)
    prove good[at].reading == reading
    period_holds_reading(report.period, terms, good, at)
    if report.period is some(period) {
      readings = readings_of(good, reading.sensor)
      own = terms.sensors[which]
      prove readings.has(reading)
      extremes_hold_reading(report.sensors[which], readings, period, terms.reach, own, reading)
    }
  }
}

// The in-range total is the time that's in no stretch. For any such instant, the log has a good
// reading from that sensor that's recent enough. That one is within the limits, and so is every
// other good one from its time up to the instant.
pub proof fn time_in_range_is_vouched_for(
  key: Key,
  trip: Str,
  log: [Entry],
  seal: Seal?,
  terms: Terms,
  which: Size,
  instant: Moment,
) {
  require which < terms.sensors.size

  spec own = terms.sensors[which]

  claim if inspect(key, trip, log, seal, terms) returns report
      and report.period is some(period)
      and period.start <= instant < period.end
      and not is_in_stretch(report.sensors[which].stretches, instant) {
    any at, entry in log {
      report.verdict.status(at) == :good
        and entry.reading.sensor == own.sensor
        and 0s <= instant - entry.reading.time < terms.reach
        and every other_at, other in log {
          if report.verdict.status(other_at) == :good
              and other.reading.sensor == own.sensor
              and entry.reading.time <= other.reading.time <= instant {
            own.lowest <= other.reading.millidegrees <= own.highest
          }
        }
    }
  }

  if inspect(key, trip, log, seal, terms) returns report
      and report.period is some(period)
      and period.start <= instant < period.end
      and not is_in_stretch(report.sensors[which].stretches, instant) {
    good = good_part(log, report.verdict)
    readings = readings_of(good, own.sensor)
    prove every it in readings {
      it.sensor == own.sensor and any at in 0..good.size { log[at].reading == it }
    }

    in_range_has_reading(report.sensors[which], readings, period, terms.reach, own, instant)
  }
}

// If a load passes, no sensor in its terms has a reading with an earlier time than one that it
// recorded before, in the period or out of it.
pub proof fn passing_load_is_in_time_order(
  key: Key,
  trip: Str,
  log: [Entry],
  seal: Seal?,
  terms: Terms,
  earlier: Size,
  later: Size,
) {
  require earlier < later < log.size, log[earlier].reading.sensor == log[later].reading.sensor
  require is_named(terms.sensors, log[earlier].reading.sensor)

  claim if inspect(key, trip, log, seal, terms) returns report and report.passes() {
    log[earlier].reading.time <= log[later].reading.time
  }
}

// If a load passes with no end given, each reading of its terms' sensors is within the limits, or
// else that sensor has a reading with a later time.
pub proof fn passing_load_has_not_stopped_out_of_range(
  key: Key,
  trip: Str,
  log: [Entry],
  seal: Seal?,
  terms: Terms,
  which: Size,
  at: Size,
) {
  require terms.end is none, which < terms.sensors.size, at < log.size
  require log[at].reading.sensor == terms.sensors[which].sensor

  spec own = terms.sensors[which]
  spec reading = log[at].reading

  claim if inspect(key, trip, log, seal, terms) returns report and report.passes() {
    own.lowest <= reading.millidegrees <= own.highest or any other in log {
      other.reading.sensor == own.sensor and other.reading.time > reading.time
    }
  }
}

// If a load passes, each sensor in its terms has a reading that reaches into the period.
pub proof fn passing_load_was_measured(
  key: Key,
  trip: Str,
  log: [Entry],
  seal: Seal?,
  terms: Terms,
  which: Size,
) {
  require which < terms.sensors.size

  claim if inspect(key, trip, log, seal, terms) returns report and report.passes() {
    report.period is some(period) and any entry in log {
      entry.reading.sensor == terms.sensors[which].sensor
        and entry.reading.time < period.end
        and period.start - entry.reading.time < terms.reach
    }
  }
}

// The logger only hashed an entry's message if it had that reading there, after the same tag.
proof fn hashed_only_in_place(
  trip: Str,
  origin: Tag,
  real: Written,
  found_origin: Tag,
  found: [Entry],
  at: Size,
) {
  require at < found.size

  claim if was_hashed(trip, origin, real, message_at(found_origin, found, at)) {
    at < real.log.size
      and found[at].reading == real.log[at].reading
      and tag_before(found_origin, found, at) == tag_before(origin, real.log, at)
  }
}

// Two chains that have the same tag before some position are the same up to it.
proof fn chains_met_all_along(
  key: Key,
  origin: Tag,
  log: [Entry],
  other_origin: Tag,
  other: [Entry],
  end: Size,
) {
  require end <= log.size, end <= other.size
  require fits_up_to(key, origin, log, end), fits_up_to(key, other_origin, other, end)
  decreases end

  claim tag_before(origin, log, end) != tag_before(other_origin, other, end)
    or (origin == other_origin and every i in 0..end { log[i] == other[i] })
    or chains_collide(key, origin, log, other_origin, other, end)

  if end > 0 {
    chains_met_all_along(key, origin, log, other_origin, other, end - 1)
  }
}

// Two chains with the same origin and the same readings have the same tags.
proof fn chains_stay_together(key: Key, origin: Tag, log: [Entry], other: [Entry], end: Size) {
  require end <= log.size, end <= other.size
  require fits_up_to(key, origin, log, end), fits_up_to(key, origin, other, end)
  require every i in 0..end { log[i].reading == other[i].reading }
  decreases end

  claim every i in 0..end { log[i] == other[i] }

  if end > 0 { chains_stay_together(key, origin, log, other, end - 1) }
}

// Two chains that differ in a reading, or in the tag before it, differ in every tag from there on.
proof fn chains_stay_apart(
  key: Key,
  origin: Tag,
  log: [Entry],
  other_origin: Tag,
  other: [Entry],
  at: Size,
  later: Size,
) {
  require at <= later, later < log.size, later < other.size
  require fits_up_to(key, origin, log, log.size), fits_up_to(key, other_origin, other, other.size)
  require log[at].reading != other[at].reading
    or tag_before(origin, log, at) != tag_before(other_origin, other, at)
  decreases later

  claim log[later].tag != other[later].tag
    or chains_collide(key, origin, log, other_origin, other, later + 1)

  if at < later {
    chains_stay_apart(key, origin, log, other_origin, other, at, later - 1)
  }
}

spec fn collide(key: Key, message: [u8], other: [u8]) -> Bool {
  message != other and keyed_hash(key, message) == keyed_hash(key, other)
}

spec fn names_collide(key: Key, trip: Str, other: Str) -> Bool {
  trip_message(trip) != trip_message(other) and trip_tag(key, trip) == trip_tag(key, other)
}

// Whether two logs' messages collide at some position before `end`.
spec fn chains_collide(
  key: Key,
  origin: Tag,
  log: [Entry],
  other_origin: Tag,
  other: [Entry],
  end: Int,
) -> Bool {
  require 0 <= end, end <= log.size, end <= other.size

  any i in 0..end {
    collide(key, message_at(origin, log, i), message_at(other_origin, other, i))
  }
}

// Whether a found log's messages collide with the real log's at some position. If it's shorter,
// that includes the message for the real entry that would be put after it.
spec fn restored_collides(
  key: Key,
  origin: Tag,
  real: [Entry],
  found_origin: Tag,
  found: [Entry],
) -> Bool {
  end = found.size
  chains_collide(key, origin, real, found_origin, found, min(end, real.size))
    or (end < real.size
      and collide(
        key,
        message_at(origin, real, end),
        reading_message(end, tag_before(found_origin, found, end), real[end].reading),
      ))
}

spec fn message_at(origin: Tag, log: [Entry], at: Size) -> [u8; 37] {
  require at < log.size

  reading_message(at, tag_before(origin, log, at), log[at].reading)
}

spec fn message_of_seal(origin: Tag, seal: Seal) -> [u8; 25] {
  seal_message(origin, seal.count, seal.last_tag)
}

spec fn is_first_change(real: [Entry], found: [Entry], at: Size) -> Bool {
  require at < found.size, at <= real.size

  (at == real.size or found[at] != real[at]) and every i in 0..at { found[i] == real[i] }
}

// Whether the logger hashed a message on this trip, for its name, its seal or any of its readings.
spec fn was_hashed(trip: Str, origin: Tag, written: Written, message: [u8]) -> Bool {
  message == trip_message(trip)
    or message == message_of_seal(origin, written.seal)
    or any i in 0..written.log.size { message == message_at(origin, written.log, i) }
}

// Whether `found[at]` has the right hash of a message that isn't among those of the real log.
spec fn is_forged_entry(key: Key, origin: Tag, real: [Entry], found: [Entry], at: Size) -> Bool {
  require at < found.size

  message = message_at(origin, found, at)
  found[at].tag == keyed_hash(key, message)
    and every i in 0..real.size { message_at(origin, real, i) != message }
}

// Whether `found` has the right hash of a message that isn't the real seal's.
spec fn is_forged_seal(key: Key, origin: Tag, real: Seal, found: Seal) -> Bool {
  message = seal_message(origin, found.count, found.last_tag)
  found.tag == keyed_hash(key, message)
    and message != seal_message(origin, real.count, real.last_tag)
}
