// Inspects ten million readings, from ten sensors and from a thousand, with the period given and
// with it left out. It expects each inspection to take less than a minute.
import coldchain {
  Allowances, Entry, Key, Logger, Period, Reading, Reason, SensorTerms, Terms, Totals,
}

const count = 10_000_000
const trip = "load 4411"

// Each sensor reads once a minute. Its readings are too cold, in range and too warm by turns, with
// a silence after each, which gives nearly as many stretches as there can be.
fn reading_number(number: Int, sensors: Int) -> Reading {
  minute = number / sensors
  Reading {
    time: Moment.epoch() + minute * 1m,
    sensor: u64(number % sensors),
    millidegrees: i32(minute % 3 * 5_000),
  }
}

// The readings are recorded `stride` apart. It has no factor in common with `count`, so each is
// recorded once.
fn is_judged_in_time(sensors: Int, stride: Int, is_given: Bool) -> Bool {
  key = Key.new("sixteen secrets!")
  var logger = Logger.new(key, trip), log = List<Entry>()
  for position in 0..count {
    reading = reading_number(position * stride % count, sensors)
    log.push(Entry { reading, tag: logger.record(reading) })
  }

  minutes = count / sensors
  var totals = Totals {
    too_cold: (minutes + 2) / 3 * 45s,
    in_range: (minutes + 1) / 3 * 45s,
    too_warm: minutes / 3 * 45s,
    silent: minutes * 15s,
  }

  var period = Period { start: Moment.epoch(), end: Moment.epoch() + minutes * 1m }
  var stretches = 2 * minutes - (minutes + 1) / 3
  if not is_given {
    // The period ends just after the last readings, which are cold ones.
    period = Period { ..period, end: period.end - 1m + 1us }
    totals.too_cold -= 45s - 1us
    totals.silent -= 15s
    stretches -= 1
  }

  allowances = Allowances {
    too_cold: totals.too_cold,
    too_warm: totals.too_warm,
    silent: totals.silent,
  }

  terms = Terms {
    start: if is_given { period.start } else { none },
    end: if is_given { period.end } else { none },
    reach: 45s,
    sensors: List.filled_by(sensors, i => SensorTerms {
      sensor: u64(i),
      lowest: 2_000,
      highest: 8_000,
      allowances,
    }),
  }

  began = Clock.monotonic()
  report = coldchain.inspect(key, trip, log, logger.seal(), terms)
  took = Clock.monotonic() - began

  var reasons = List<Reason>()
  for own in terms.sensors {
    if stride != 1 { reasons.push(:out_of_order(own.sensor)) }
    if not is_given { reasons.push(:stopped_out_of_range(own.sensor)) }
  }

  is_right = report.reasons == reasons
    and report.period == period
    and report.sensors.size == sensors
    and report.sensors.all(own => own.totals == totals and own.stretches.size == stretches)

  source = if is_given { "given" } else { "found" }
  Console.print(
    "{sensors} sensors, stride {stride}, period {source}: took {took}, right: {is_right}"
  )
  is_right and took < 1m
}

fn main() -> u8 {
  for sensors in [10, 1_000] {
    for stride in [1, 6_180_339] {
      for is_given in [true, false] {
        if not is_judged_in_time(sensors, stride, is_given) { return 1 }
      }
    }
  }

  0
}
