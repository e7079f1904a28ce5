// The lemmas behind `judge`'s claims.
part of sensor

// Whether there's a sample for each time that has readings, in order, with their extremes.
spec fn summarize(samples: [Sample], readings: [Reading]) -> Bool {
  (every j in 0..samples.size {
    every i in 0..j { samples[i].time < samples[j].time }
  })
    and (every it in readings {
      any sample in samples {
        sample.time == it.time
          and sample.extremes.lowest <= it.millidegrees <= sample.extremes.highest
      }
    })
    and every sample in samples {
      (any it in readings {
        it.time == sample.time and it.millidegrees == sample.extremes.lowest
      })
        and any it in readings {
          it.time == sample.time and it.millidegrees == sample.extremes.highest
        }
    }
}

// When a sample stops covering, or the period's end if that's sooner.
spec fn cover_end(samples: [Sample], at: Int, period: Period, reach: Duration) -> Moment {
  require 0 <= at < samples.size

  next = if at + 1 < samples.size { samples[at + 1].time } else { period.end }
  min(min(next, samples[at].time + reach), period.end)
}

// Whether `after` is `before` with one more piece of the period counted.
spec fn is_extended(
  before: [Stretch],
  after: [Stretch],
  start: Moment,
  end: Moment,
  problem: Problem?,
) -> Bool {
  found = problem else return after == before
  if before.last() is some(last)
      and last.end == start
      and worse(last.problem, found) is some(worst) {
    after
      == before.with_item_at(before.size - 1, Stretch { start: last.start, end, problem: worst })
  } else {
    after == before + [Stretch { start, end, problem: found }]
  }
}

// Nothing covers the time after the samples before `at` have run out, and before that one begins.
proof fn gap_is_silent(
  samples: [Sample],
  readings: [Reading],
  period: Period,
  reach: Duration,
  at: Int,
  start: Moment,
  end: Moment,
) {
  require summarize(samples, readings), 0 <= at <= samples.size, end <= period.end
  require every k in 0..at {
    cover_end(samples, k, period, reach) <= max(samples[k].time, start)
  }

  require at == samples.size or end <= max(samples[at].time, start)

  claim are_extremes(none, readings, reach, start, end)
  claim every own: SensorTerms { is_right(:silent, readings, reach, own, start, end) }
}

// Until a sample runs out, the readings that cover the time are just those that it was made of.
proof fn sample_covers(
  samples: [Sample],
  readings: [Reading],
  period: Period,
  reach: Duration,
  at: Int,
  start: Moment,
  end: Moment,
) {
  require summarize(samples, readings), 0 <= at < samples.size
  require samples[at].time <= start < end <= cover_end(samples, at, period, reach)

  claim are_extremes(samples[at].extremes, readings, reach, start, end)
  claim every own: SensorTerms {
    is_right(problem_with(samples[at].extremes, own), readings, reach, own, start, end)
  }
}

// Counting a piece that's right keeps the stretches right.
proof fn piece_follows(
  before: [Stretch],
  after: [Stretch],
  readings: [Reading],
  reach: Duration,
  own: SensorTerms,
  start: Moment,
  middle: Moment,
  end: Moment,
  problem: Problem?,
) {
  about is_extended(before, after, middle, end, problem),
    follows(before, readings, reach, own, start, middle)

  require middle < end, every stretch in before { stretch.start < stretch.end }
  require follows(before, readings, reach, own, start, middle)
  require is_right(problem, readings, reach, own, middle, end)
  require is_extended(before, after, middle, end, problem)

  claim follows(after, readings, reach, own, start, end)
}

// What it means that an instant of the period is in no stretch.
pub proof fn in_range_has_reading(
  report: SensorReport,
  readings: [Reading],
  period: Period,
  reach: Duration,
  own: SensorTerms,
  instant: Moment,
) {
  require is_true_to(report, readings, period, reach, own)
  require period.start <= instant < period.end, not is_in_stretch(report.stretches, instant)

  claim any it in readings {
    0s <= instant - it.time < reach and every other in readings {
      if it.time <= other.time <= instant { own.lowest <= other.millidegrees <= own.highest }
    }
  }

  // Naming the instant's condition keeps the search short.
  prove condition_at(readings, reach, own, instant) == :in_range
}

// A reading that's inside the period covers some of it, and so counts toward the extremes.
pub proof fn extremes_hold_reading(
  report: SensorReport,
  readings: [Reading],
  period: Period,
  reach: Duration,
  own: SensorTerms,
  reading: Reading,
) {
  require is_true_to(report, readings, period, reach, own), reach > 0s
  require readings.has(reading), period.start <= reading.time < period.end

  claim report.extremes is some(extremes)
    and extremes.lowest <= reading.millidegrees <= extremes.highest
}
