// Laws about what a report says of a log's readings, and about the loads that pass.
part of proved

// A reading that isn't good has no effect on a report's period or figures. Two logs with the same
// good entries get the same ones, whatever else they hold and whatever their seals.
pub proof fn only_good_readings_count(
  key: Key,
  trip: Str,
  log: [Entry],
  seal: Seal?,
  other_log: [Entry],
  other_seal: Seal?,
  terms: Terms,
) {
  claim if inspect(key, trip, log, seal, terms) returns report
      and inspect(key, trip, other_log, other_seal, terms) returns other
      and good_part(log, report.verdict) == good_part(other_log, other.verdict) {
    report.period == other.period
      and report.sensors == other.sensors
      and report.not_in_terms == other.not_in_terms
  }
}

// Writing a report's period into the terms changes nothing in the report, except that no sensor has
// then stopped out of range.
pub proof fn found_period_is_as_if_given(
  key: Key,
  trip: Str,
  log: [Entry],
  seal: Seal?,
  terms: Terms,
) {
  claim if inspect(key, trip, log, seal, terms) returns report and report.period is some(period) {
    inspect(key, trip, log, seal, Terms {
      ..terms,
      start: period.start,
      end: period.end,
    }) returns given
      and given.verdict == report.verdict
      and given.period == report.period
      and given.sensors == report.sensors
      and given.not_in_terms == report.not_in_terms
      and given.reasons == report.reasons.filter(reason => reason is not :stopped_out_of_range(_))
      and (terms.end is none or given == report)
  }
}

// Leaving both times out hides no good reading of the terms' sensors. Each is within its sensor's
// lowest and highest, unless it's at the last Moment, which no period can include.
pub proof fn found_period_hides_no_reading(
  key: Key,
  trip: Str,
  log: [Entry],
  seal: Seal?,
  terms: Terms,
  which: Size,
  at: Size,
) {
  require terms.start is none, terms.end is none, which < terms.sensors.size, at < log.size

  spec reading = log[at].reading

  claim if inspect(key, trip, log, seal, terms) returns report
      and report.verdict.status(at) == :good
      and reading.sensor == terms.sensors[which].sensor
      and reading.time.micros() < 1 << 59 {
    report.sensors[which].extremes is some(extremes)
      and extremes.lowest <= reading.millidegrees <= extremes.highest
  }

  if inspect(key, trip, log, seal, terms) returns report
      and report.verdict.status(at) == :good
      and reading.sensor == terms.sensors[which].sensor
      and reading.time.micros() < 1 << 59 {
    good = good_part(log, report.verdict)
    prove good[at].reading == reading
    period_holds_reading(report.period, terms, good, at)
    if report.period is some(period) {
      readings = readings_of(good, reading.sensor)
      own = terms.sensors[which]
      prove readings.has(reading)
      extremes_hold_reading(report.sensors[which], readings, period, terms.reach, own, reading)
    }
  }
}

// The in-range total is the time that's in no stretch. For any such instant, the log has a good
// reading from that sensor that's recent enough. That one is within the limits, and so is every
// other good one from its time up to the instant.
pub proof fn time_in_range_is_vouched_for(
  key: Key,
  trip: Str,
  log: [Entry],
  seal: Seal?,
  terms: Terms,
  which: Size,
  instant: Moment,
) {
  require which < terms.sensors.size

  spec own = terms.sensors[which]

  claim if inspect(key, trip, log, seal, terms) returns report
      and report.period is some(period)
      and period.start <= instant < period.end
      and not is_in_stretch(report.sensors[which].stretches, instant) {
    any at, entry in log {
      report.verdict.status(at) == :good
        and entry.reading.sensor == own.sensor
        and 0s <= instant - entry.reading.time < terms.reach
        and every other_at, other in log {
          if report.verdict.status(other_at) == :good
              and other.reading.sensor == own.sensor
              and entry.reading.time <= other.reading.time <= instant {
            own.lowest <= other.reading.millidegrees <= own.highest
          }
        }
    }
  }

  if inspect(key, trip, log, seal, terms) returns report
      and report.period is some(period)
      and period.start <= instant < period.end
      and not is_in_stretch(report.sensors[which].stretches, instant) {
    good = good_part(log, report.verdict)
    readings = readings_of(good, own.sensor)
    prove every it in readings {
      it.sensor == own.sensor and any at in 0..good.size { log[at].reading == it }
    }

    in_range_has_reading(report.sensors[which], readings, period, terms.reach, own, instant)
  }
}

// If a load passes, no sensor in its terms has a reading with an earlier time than one that it
// recorded before, in the period or out of it.
pub proof fn passing_load_is_in_time_order(
  key: Key,
  trip: Str,
  log: [Entry],
  seal: Seal?,
  terms: Terms,
  earlier: Size,
  later: Size,
) {
  require earlier < later < log.size, log[earlier].reading.sensor == log[later].reading.sensor
  require is_named(terms.sensors, log[earlier].reading.sensor)

  claim if inspect(key, trip, log, seal, terms) returns report and report.passes() {
    log[earlier].reading.time <= log[later].reading.time
  }
}

// If a load passes with no end given, each reading of its terms' sensors is within the limits, or
// else that sensor has a reading with a later time.
pub proof fn passing_load_has_not_stopped_out_of_range(
  key: Key,
  trip: Str,
  log: [Entry],
  seal: Seal?,
  terms: Terms,
  which: Size,
  at: Size,
) {
  require terms.end is none, which < terms.sensors.size, at < log.size
  require log[at].reading.sensor == terms.sensors[which].sensor

  spec own = terms.sensors[which]
  spec reading = log[at].reading

  claim if inspect(key, trip, log, seal, terms) returns report and report.passes() {
    own.lowest <= reading.millidegrees <= own.highest or any other in log {
      other.reading.sensor == own.sensor and other.reading.time > reading.time
    }
  }
}

// If a load passes, each sensor in its terms has a reading that reaches into the period.
pub proof fn passing_load_was_measured(
  key: Key,
  trip: Str,
  log: [Entry],
  seal: Seal?,
  terms: Terms,
  which: Size,
) {
  require which < terms.sensors.size

  claim if inspect(key, trip, log, seal, terms) returns report and report.passes() {
    report.period is some(period) and any entry in log {
      entry.reading.sensor == terms.sensors[which].sensor
        and entry.reading.time < period.end
        and period.start - entry.reading.time < terms.reach
    }
  }

  // Going by way of the sensor's own readings keeps the search short.
  if inspect(key, trip, log, seal, terms) returns report
      and report.passes()
      and report.period is some(period) {
    prove good_part(log, report.verdict) == log and report.sensors[which].extremes is not none
    prove any it in readings_of(log, terms.sensors[which].sensor) {
      it.time < period.end and period.start - it.time < terms.reach
    }
  }
}
