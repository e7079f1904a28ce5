// Works out how one sensor spent the period, from its readings.

part sensor_proofs

import ./period as periods { Period }
import ./tags { Reading }
import ./terms as paperwork { SensorTerms }

pub data SensorReport {
  sensor: u64,
  totals: Totals,
  // Of the readings that cover any of the period, or none if none does.
  extremes: Extremes?,
  // In time order. The time between them is in range.
  stretches: List<Stretch>,
}

pub data Totals { in_range: Duration, too_cold: Duration, too_warm: Duration, silent: Duration }

// In thousandths of a degree Celsius.
pub data Extremes { lowest: i32, highest: i32 }

// It runs from `start` up to but not including `end`.
pub data Stretch { start: Moment, end: Moment, problem: Problem }

// A cold stretch has its lowest reading, and a warm one its highest.
pub type Problem = too_cold(i32) | too_warm(i32) | silent

// The readings that have one time, which cover it together.
data Sample { time: Moment, extremes: Extremes }

// The report on a sensor for which no time has been counted.
pub fn blank_report(sensor: u64) -> SensorReport {
  totals = Totals { in_range: 0s, too_cold: 0s, too_warm: 0s, silent: 0s }
  SensorReport { sensor, totals, extremes: none, stretches: [] }
}

// `readings` are the sensor's good ones, in any order.
pub fn judge(
  period: Period,
  reach: Duration,
  own: SensorTerms,
  take readings: List<Reading>,
) -> SensorReport {
  claim result.sensor == own.sensor
  claim adds_up(result, period.start, period.end)
  claim (result.extremes is none) == (result.totals.silent == period.end - period.start)
  claim is_true_to(result, old readings, period, reach, own)

  readings.sort_by_int(reading => reading.time.micros())
  samples = samples_of(readings)
  spec given = old readings

  var report = blank_report(own.sensor)
  var counted_to = period.start
  for i, sample in samples {
    // The report is right about the period up to `counted_to`.
    invariant report.sensor == own.sensor
      and adds_up(report, period.start, counted_to)
      and (report.extremes is none) == (report.totals.silent == counted_to - period.start)
      and follows(report.stretches, given, reach, own, period.start, counted_to)
      and are_extremes(report.extremes, given, reach, period.start, counted_to)

    // The earlier samples have run out by then, and this one hasn't begun to count.
    invariant (every k in 0..i {
      cover_end(samples, k, period, reach) <= max(samples[k].time, counted_to)
    }) and (i == samples.size or counted_to <= max(samples[i].time, period.start))

    next = samples.get(i + 1)?.time else period.end
    start = max(sample.time, period.start)
    end = min(min(next, sample.time + reach), period.end)
    if start >= end { continue }

    proof gap_is_silent(samples, given, period, reach, i, counted_to, start)
    proof sample_covers(samples, given, period, reach, i, start, end)

    if counted_to < start { report.count(counted_to, start, :silent) }
    report.count(start, end, problem_with(sample.extremes, own))
    report.extremes = widened(report.extremes else sample.extremes, sample.extremes)
    counted_to = end
  }

  proof gap_is_silent(samples, given, period, reach, samples.size, counted_to, period.end)
  if counted_to < period.end { report.count(counted_to, period.end, :silent) }
  report
}

// `readings` are in time order.
fn samples_of(readings: [Reading]) -> List<Sample> {
  proved require every j in 0..readings.size {
    every i in 0..j { readings[i].time <= readings[j].time }
  }

  claim summarize(result, readings)

  var samples = List<Sample>()
  for reading in readings {
    extremes = Extremes { lowest: reading.millidegrees, highest: reading.millidegrees }
    if edit samples.last() is some(last) and last.time == reading.time {
      last.extremes = widened(last.extremes, extremes)
    } else {
      samples.push(Sample { time: reading.time, extremes })
    }
  }

  samples
}

fn widened(a: Extremes, b: Extremes) -> Extremes {
  Extremes { lowest: min(a.lowest, b.lowest), highest: max(a.highest, b.highest) }
}

// Returns none if the readings are all in range.
fn problem_with(extremes: Extremes, own: SensorTerms) -> Problem? {
  if extremes.lowest < own.lowest { return :too_cold(extremes.lowest) }
  if extremes.highest > own.highest { return :too_warm(extremes.highest) }
  none
}

// Counts the next piece of the period, which is in range if it has no problem.
fn SensorReport.count(edit self, start: Moment, end: Moment, problem: Problem?) {
  proved require start < end

  claim @sensor == old @sensor and @extremes == old @extremes
  claim @totals.silent == old @totals.silent + if problem == :silent { end - start } else { 0s }
  claim is_extended(old @stretches, @stretches, start, end, problem)
  claim every first: Moment {
    if adds_up(old self, first, start) { adds_up(self, first, end) }
  }

  match problem {
    none => @totals.in_range += end - start
    some(:too_cold(_)) => @totals.too_cold += end - start
    some(:too_warm(_)) => @totals.too_warm += end - start
    some(:silent) => @totals.silent += end - start
  }

  if problem is some(found) {
    add_stretch(edit @stretches, Stretch { start, end, problem: found })
  }
}

// Stretches of one kind that touch are one.
fn add_stretch(edit stretches: List<Stretch>, next: Stretch) {
  if edit stretches.last() is some(last)
      and last.end == next.start
      and worse(last.problem, next.problem) is some(problem) {
    last = Stretch { start: last.start, end: next.end, problem }
  } else {
    stretches.push(next)
  }
}

// Returns none if the two are of different kinds.
fn worse(a: Problem, b: Problem) -> Problem? {
  match (a, b) {
    (:too_cold(one), :too_cold(other)) => :too_cold(min(one, other))
    (:too_warm(one), :too_warm(other)) => :too_warm(max(one, other))
    (:silent, :silent) => :silent
    else => none
  }
}

// The claims are written in terms of these definitions, which are never compiled.

pub spec type Condition = in_range | too_cold | too_warm | silent

pub spec fn condition_of(problem: Problem?) -> Condition {
  match problem {
    none => :in_range
    some(:too_cold(_)) => :too_cold
    some(:too_warm(_)) => :too_warm
    some(:silent) => :silent
  }
}

// Whether the totals add up to the time from `start` to `end`, and agree with the stretches. It's
// in microseconds, since a sum of Durations is clamped.
pub spec fn adds_up(report: SensorReport, start: Moment, end: Moment) -> Bool {
  Totals { in_range, too_cold, too_warm, silent } = report.totals
  in_range.micros() + too_cold.micros() + too_warm.micros() + silent.micros()
      == end.micros() - start.micros()
    and in_range >= 0s
    and too_cold >= 0s
    and too_warm >= 0s
    and silent >= 0s
    and too_cold.micros() == micros_in(report.stretches, :too_cold)
    and too_warm.micros() == micros_in(report.stretches, :too_warm)
    and silent.micros() == micros_in(report.stretches, :silent)
    and are_apart(report.stretches, start, end)
}

spec fn micros_in(stretches: [Stretch], condition: Condition) -> Int {
  stretches.sum(stretch => if condition_of(stretch.problem) == condition {
    stretch.end.micros() - stretch.start.micros()
  } else {
    0
  })
}

// Whether the stretches are between `start` and `end` and in time order, and none is empty,
// overlaps another, or touches one of its own kind.
spec fn are_apart(stretches: [Stretch], start: Moment, end: Moment) -> Bool {
  every j, later in stretches {
    start <= later.start < later.end <= end and every i in 0..j {
      stretches[i].end < later.start
        or (stretches[i].end == later.start
          and condition_of(stretches[i].problem) != condition_of(later.problem))
    }
  }
}

// Whether a report's stretches and extremes are those that a sensor's readings give.
pub spec fn is_true_to(
  report: SensorReport,
  readings: [Reading],
  period: Period,
  reach: Duration,
  own: SensorTerms,
) -> Bool {
  follows(report.stretches, readings, reach, own, period.start, period.end)
    and are_extremes(report.extremes, readings, reach, period.start, period.end)
}

// Whether each stretch is right, and every other instant from `start` to `end` is in range.
spec fn follows(
  stretches: [Stretch],
  readings: [Reading],
  reach: Duration,
  own: SensorTerms,
  start: Moment,
  end: Moment,
) -> Bool {
  (every stretch in stretches {
    is_right(stretch.problem, readings, reach, own, stretch.start, stretch.end)
  })
    and every instant: Moment {
      if start <= instant < end and not is_in_stretch(stretches, instant) {
        condition_at(readings, reach, own, instant) == :in_range
      }
    }
}

pub spec fn is_in_stretch(stretches: [Stretch], instant: Moment) -> Bool {
  any stretch in stretches { stretch.start <= instant < stretch.end }
}

// Whether every instant from `start` to `end` has that kind of problem, and its temperature is the
// worst of the readings that cover any of them.
spec fn is_right(
  problem: Problem?,
  readings: [Reading],
  reach: Duration,
  own: SensorTerms,
  start: Moment,
  end: Moment,
) -> Bool {
  (every instant: Moment {
    if start <= instant < end {
      condition_at(readings, reach, own, instant) == condition_of(problem)
    }
  })
    and match problem {
      some(:too_cold(lowest)) => is_lowest(lowest, readings, reach, start, end)
      some(:too_warm(highest)) => is_highest(highest, readings, reach, start, end)
      else => true
    }
}

spec fn condition_at(
  readings: [Reading],
  reach: Duration,
  own: SensorTerms,
  instant: Moment,
) -> Condition {
  if any it in readings {
    covers(it, readings, reach, instant) and it.millidegrees < own.lowest
  } {
    :too_cold
  } else if any it in readings {
    covers(it, readings, reach, instant) and it.millidegrees > own.highest
  } {
    :too_warm
  } else if any it in readings { covers(it, readings, reach, instant) } {
    :in_range
  } else {
    :silent
  }
}

// Whether an instant is within a reading's reach, and before its sensor's next later reading.
spec fn covers(reading: Reading, readings: [Reading], reach: Duration, instant: Moment) -> Bool {
  0s <= instant - reading.time < reach
    and every other in readings { not (reading.time < other.time <= instant) }
}

// If a reading covers any of the time from `start` to `end`, it covers the first instant of it that
// isn't before its own.
spec fn covers_part(
  reading: Reading,
  readings: [Reading],
  reach: Duration,
  start: Moment,
  end: Moment,
) -> Bool {
  first = max(reading.time, start)
  first < end and covers(reading, readings, reach, first)
}

spec fn are_extremes(
  extremes: Extremes?,
  readings: [Reading],
  reach: Duration,
  start: Moment,
  end: Moment,
) -> Bool {
  if extremes is some(found) {
    is_lowest(found.lowest, readings, reach, start, end)
      and is_highest(found.highest, readings, reach, start, end)
  } else {
    every it in readings { not covers_part(it, readings, reach, start, end) }
  }
}

spec fn is_lowest(
  lowest: i32,
  readings: [Reading],
  reach: Duration,
  start: Moment,
  end: Moment,
) -> Bool {
  (any it in readings {
    covers_part(it, readings, reach, start, end) and it.millidegrees == lowest
  })
    and every it in readings {
      if covers_part(it, readings, reach, start, end) { it.millidegrees >= lowest }
    }
}

spec fn is_highest(
  highest: i32,
  readings: [Reading],
  reach: Duration,
  start: Moment,
  end: Moment,
) -> Bool {
  (any it in readings {
    covers_part(it, readings, reach, start, end) and it.millidegrees == highest
  })
    and every it in readings {
      if covers_part(it, readings, reach, start, end) { it.millidegrees <= highest }
    }
}
