// A temperature log that shows whether anyone has edited it.
//
// A Logger gives each reading a keyed tag, which also covers the tag before it, and seals the
// count and the last tag when the trip ends. `verify` replays the log with the same key, and
// `inspect` also says whether the load stayed cold. `resume` picks a trip up again after its host
// has restarted.

pub module

must be proved
must only panic explicitly

import ./key as keys { keyed_hash }
import ./period as periods { is_period_for }
import ./reasons as failing { is_allowed, out_of_order, stopped_out_of_range }
import ./report as reports { is_report_on, lists_the_others, readings_of, report_on }
import ./sensor as one_sensor
import ./tags { has_right_tag, reading_message, reading_tag, seal_message, seal_tag, trip_tag }
import ./terms as paperwork { refusal }
import ./verdict as verdicts { find_bad_tag, verdict_on }

pub type Key = keys.Key
pub type WrongKeySize = keys.WrongKeySize
pub type Reading = tags.Reading
pub type Tag = tags.Tag
pub type Entry = tags.Entry
pub type Seal = tags.Seal

pub type Verdict = verdicts.Verdict
pub type Ending = verdicts.Ending
pub type Status = verdicts.Status

pub type Terms = paperwork.Terms
pub type SensorTerms = paperwork.SensorTerms
pub type Allowances = paperwork.Allowances
pub type BadTerms = paperwork.BadTerms

pub type Report = reports.Report
pub type Period = periods.Period
pub type Reason = failing.Reason
pub type SensorReport = one_sensor.SensorReport
pub type Totals = one_sensor.Totals
pub type Extremes = one_sensor.Extremes
pub type Stretch = one_sensor.Stretch
pub type Problem = one_sensor.Problem

// Tags one trip's readings, in order. It can't be copied, since that would fork the chain.
pub unique type Logger {
  key: Key,
  // The trip's tag, which the chain starts from.
  origin: Tag,
  pub readonly count: Size,
  pub readonly last_tag: Tag,
}

// Starts a trip's log. Never use a trip's name twice with one key, or one of those logs could be
// passed off as the other. After a restart, call `resume` instead.
pub fn Logger.new(key: Key, trip: Str) -> Logger {
  claim never panics
  claim terminates

  origin = trip_tag(key, trip)
  Logger { key: copy key, origin, count: 0, last_tag: origin }
}

// Adds a reading to the chain, and returns the tag to store beside it.
pub fn Logger.record(edit self, reading: Reading) -> Tag {
  claim result == reading_tag(@key, old @count, old @last_tag, reading)
  claim @last_tag == result and @count == old @count + 1
  claim never allocates

  // No reading is refused, however implausible it is, until the count is full.
  claim never panics except [count_is_full]
  claim before count_is_full() { old @count == 1 << 56 }
  claim terminates

  @last_tag = reading_tag(@key, @count, @last_tag, reading)
  @count = Size.of(@count + 1) else count_is_full()
  @last_tag
}

fn count_is_full() -> never { panic("a trip can't have more than 2^56 readings") }

// Ends the trip. This uses the logger up, since a log could be cut back to any earlier seal.
pub fn Logger.seal(take self) -> Seal {
  claim result.count == old @count and result.last_tag == old @last_tag
  claim never panics
  claim terminates

  Seal { count: @count, last_tag: @last_tag, tag: seal_tag(@key, @origin, @count, @last_tag) }
}

// What a host keeps in its safe place, along with the trip's name, so that a trip survives a
// restart. Whoever edits the log may read it, so in mid-trip it mustn't hold a seal's tag.
pub type Checkpoint =
  // Nothing has been recorded. This is the trip's tag.
  | started(Tag)
  // This many readings have been recorded, and this is the last one's entry.
  | recorded(Size, Entry)
  // The trip has ended with this seal.
  | ended(Seal)

// Starts a trip that can be resumed. Keep its name and the checkpoint before recording anything.
// Settle the trip that's in the safe place first, since that may hold the only copy of its seal.
pub fn Logger.new_with_checkpoint(key: Key, trip: Str) -> (Logger, Checkpoint) {
  claim never panics
  claim terminates

  logger = Logger.new(key, trip)
  checkpoint = Checkpoint.started(logger.origin)
  (logger, checkpoint)
}

// Adds a reading to the chain. Keep the checkpoint, and only then store the entry.
pub fn Logger.record_with_checkpoint(edit self, reading: Reading) -> (Entry, Checkpoint) {
  claim never allocates
  claim never panics except [count_is_full]
  claim terminates

  entry = Entry { reading, tag: @record(reading) }
  (entry, :recorded(@count, entry))
}

// Ends the trip. Keep the checkpoint, and only then store or show the seal. Otherwise a restart
// could reopen the trip, and its log could later be cut back to this seal.
pub fn Logger.seal_with_checkpoint(take self) -> (Seal, Checkpoint) {
  claim never panics
  claim terminates

  seal = @seal()
  (seal, :ended(seal))
}

// What a host may do after a restart.
pub unique type Resumption =
  // The trip is open. If there's an entry, the log lacks it, so store it before anything else.
  | carry_on(Logger, Entry?)
  // The trip has ended with this seal, which may not have been stored yet.
  | already_ended(Seal)
  // The log isn't what was recorded, or the checkpoint is for another key or trip.
  | refused

// Picks a trip up after a restart. `kept` has to be the latest checkpoint, from a place that the
// log's editors can't change, since the log could be cut back to any earlier one. `trip` is the
// name that was kept with it, whatever load comes next.
pub fn resume(key: Key, trip: Str, log: [Entry], kept: Checkpoint) -> Resumption {
  spec origin = trip_tag(key, trip)

  // Whoever edits a log can't keep the host from getting an answer.
  claim never panics
  claim terminates

  // An ended trip gets its seal and is never reopened, whatever the log holds.
  claim (result is :already_ended(_)) == (kept is :ended(seal) and is_genuine(key, origin, seal))
  claim if result is :already_ended(seal) { kept == :ended(seal) }

  // A trip carries on exactly when every tag fits, and the checkpoint is at the log's end or one
  // entry past it.
  claim (result is :carry_on(_, _))
    == (fits_up_to(key, origin, log, log.size)
      and (is_at_end(origin, log, kept) or is_one_past_end(key, origin, log, kept)))

  var logger = Logger.new(key, trip)
  origin = logger.origin
  match kept {
    :started(tag) => if tag == origin and log.is_empty() {
      :carry_on(logger, none)
    } else {
      :refused
    }
    :recorded(count, last) => {
      if not leads_to(key, origin, log, count, last) { return :refused }
      logger.count = count
      logger.last_tag = last.tag
      :carry_on(logger, if log.size < count { last } else { none })
    }
    :ended(seal) => {
      if not has_right_tag(key, origin, seal) { return :refused }
      :already_ended(seal)
    }
  }
}

// Whether a log is a chain of `count` entries that ends with `last`, or lacks only that one.
fn leads_to(key: Key, origin: Tag, log: [Entry], count: Size, last: Entry) -> Bool {
  if log.size != count - 1 and not (log.size == count and log.last() == last) { return false }

  position = count - 1
  earlier = log[..position]
  find_bad_tag(key, origin, earlier) is none
    and last.tag == reading_tag(key, position, earlier.last()?.tag else origin, last.reading)
}

// Replays a log, given the key and the trip's name that it was written with. A log that has no
// seal is never clean, but its readings are still checked.
pub fn verify(key: Key, trip: Str, log: [Entry], seal: Seal?) -> Verdict {
  spec origin = trip_tag(key, trip)

  // Whoever edits a log or a seal can't keep the inspector from getting a verdict.
  claim never panics
  claim terminates

  // The position is that of the first tag that doesn't fit, and there's none only if they all do.
  claim if result.first_bad is some(at) {
    at < log.size and fits_up_to(key, origin, log, at) and not fits(key, origin, log, at)
  } else {
    fits_up_to(key, origin, log, log.size)
  }

  // A reading is good exactly when it's in the log and before that position.
  claim every i: Size {
    (result.status(i) == :good) == (i < (result.first_bad else log.size))
  }

  claim every i: Size { (result.status(i) == :bad) == (result.first_bad == i) }

  // A log is truncated exactly when it's shorter than a genuine seal says, whether or not its tags
  // fit.
  claim (result.ending is :truncated(_))
    == (seal is some(given) and is_genuine(key, origin, given) and log.size < given.count)

  // Each ending means just what its name says, and no log and seal fit two of them.
  claim match result.ending {
    :no_seal => seal is none
    :bad_seal => seal is some(given) and not is_genuine(key, origin, given)
    :truncated(missing) => seal is some(given) and log.size + missing == given.count
    :overlong(extra) => seal is some(given)
      and is_genuine(key, origin, given)
      and extra > 0
      and log.size == given.count + extra
    :wrong_last_tag => seal is some(given)
      and is_genuine(key, origin, given)
      and log.size == given.count
      and given.last_tag != tag_before(origin, log, log.size)
    :complete => seal is some(given) and is_seal_of(key, origin, log, given)
  }

  // It's clean exactly when every tag fits, and a genuine seal has its count and its last tag.
  claim result.is_clean()
    == (fits_up_to(key, origin, log, log.size)
      and seal is some(given)
      and is_seal_of(key, origin, log, given))

  verdict_on(key, trip_tag(key, trip), log, seal)
}

// Verifies a log, and judges by its good readings whether the load kept to the terms. Only terms
// are refused, and never a log.
pub fn inspect(key: Key, trip: Str, log: [Entry], seal: Seal?, terms: Terms) -> Report
    fails BadTerms {
  // Whoever edits a log or a seal can't keep the inspector from getting a report.
  claim never panics
  claim terminates
  claim if refusal(terms) is some(reason) { fails reason } else { succeeds }

  claim if succeeds { result.verdict == verify(key, trip, log, seal) }
  claim if succeeds {
    every i: Size {
      (i < good_part(log, result.verdict).size) == (result.verdict.status(i) == :good)
    }
  }

  // Terms that give both times are judged over just that period.
  claim if succeeds and terms.start is some(start) and terms.end is some(end) {
    result.period is some(period) and period.start == start and period.end == end
  }

  // The good readings supply a time that's left out, and there's no period only if they can't.
  claim if succeeds {
    is_period_for(result.period, terms, good_part(log, result.verdict))
  }

  // Each sensor of the terms has the figures that its good readings give.
  claim if succeeds {
    result.sensors.size == terms.sensors.size and every i, own in terms.sensors {
      is_report_on(
        result.sensors[i],
        result.period,
        terms.reach,
        own,
        good_part(log, result.verdict),
      )
    }
  }

  claim if succeeds {
    lists_the_others(result.not_in_terms, terms.sensors, good_part(log, result.verdict))
  }

  // The load passes exactly when the log is clean, there's a period, and no sensor is over an
  // allowance, is silent throughout, is out of order or has stopped out of range.
  claim if succeeds {
    result.passes()
      == (result.verdict.is_clean()
        and result.period is some(period)
        and every i, own in terms.sensors {
          readings = readings_of(good_part(log, result.verdict), own.sensor)
          is_allowed(result.sensors[i].totals, own.allowances, period)
            and not out_of_order(readings)
            and (terms.end is not none or not stopped_out_of_range(readings, own))
        })
  }

  if refusal(terms) is some(reason) { fail reason }
  verdict = verify(key, trip, log, seal)
  report_on(terms, verdict, log[..(verdict.first_bad else log.size)])
}

// The claims are written in terms of these definitions, which are never compiled.

pub spec fn tag_before(origin: Tag, log: [Entry], position: Int) -> Tag {
  require 0 <= position <= log.size

  if position == 0 { origin } else { log[position - 1].tag }
}

// Whether an entry's tag is the keyed hash of its position, the tag before it and its reading.
pub spec fn fits(key: Key, origin: Tag, log: [Entry], position: Size) -> Bool {
  position < log.size
    and log[position].tag == keyed_hash(
      key,
      reading_message(position, tag_before(origin, log, position), log[position].reading),
    )
}

pub spec fn fits_up_to(key: Key, origin: Tag, log: [Entry], end: Size) -> Bool {
  every position in 0..end { fits(key, origin, log, position) }
}

// Whether a seal's tag is the keyed hash of its trip, its count and its last tag.
pub spec fn is_genuine(key: Key, origin: Tag, seal: Seal) -> Bool {
  seal.tag == keyed_hash(key, seal_message(origin, seal.count, seal.last_tag))
}

pub spec fn is_seal_of(key: Key, origin: Tag, log: [Entry], seal: Seal) -> Bool {
  is_genuine(key, origin, seal)
    and seal.count == log.size
    and seal.last_tag == tag_before(origin, log, log.size)
}

pub spec fn Logger.is_for(self, key: Key, origin: Tag) -> Bool {
  identical(@key, key) and @origin == origin
}

// Whether a checkpoint is that of an open trip that has recorded just this log.
pub spec fn is_at_end(origin: Tag, log: [Entry], kept: Checkpoint) -> Bool {
  match kept {
    :started(tag) => log.size == 0 and tag == origin
    :recorded(count, last) => log.size == count and count > 0 and log[count - 1] == last
    :ended(_) => false
  }
}

// Whether a checkpoint holds an entry that would fit next in a log.
pub spec fn is_one_past_end(key: Key, origin: Tag, log: [Entry], kept: Checkpoint) -> Bool {
  kept is :recorded(count, last)
    and count == log.size + 1
    and last.tag
      == keyed_hash(key, reading_message(log.size, tag_before(origin, log, log.size), last.reading))
}

// The entries that a log's verdict marks good.
pub spec fn good_part(log: [Entry], verdict: Verdict) -> [Entry] {
  log.first_items(verdict.first_bad else log.size)
}
