// Logs a trip on which the fridge warms up, and inspects the log after each of several cover-ups.
// Then it judges a load whose log is clean, but which didn't stay cold.
import coldchain {
  Allowances, Ending, Entry, Key, Logger, Problem, Reading, Reason, Report, Seal, SensorTerms,
  Terms,
}
import json { Json }

const trip = "truck 7, consignment 4411"

// The package leaves storage to its host. This one keeps a trip as JSON.
data StoredTrip { log: List<Entry>, seal: Seal? }

StoredTrip is Json

// The logger's side.
fn log_trip(key: Key, temperatures: [i32]) -> Text {
  var logger = Logger.new(key, trip), log = List<Entry>()
  var time = Moment.from_seconds(1_800_000_000)
  for millidegrees in temperatures {
    reading = Reading { time, sensor: 1, millidegrees }
    log.push(Entry { reading, tag: logger.record(reading) })
    time += 5m
  }

  json.encode(StoredTrip { log, seal: logger.seal() })
}

// The inspector's side. The trip's name comes from the paperwork, and not from the log.
fn show_verdict(title: Str, key: Key, stored: StoredTrip) {
  verdict = coldchain.verify(key, trip, stored.log, stored.seal)
  Console.print("{title}: {if verdict.is_clean() { "clean" } else { "NOT CLEAN" }}")
  statuses = List.filled_by(stored.log.size, position => verdict.status(position).name)
  Console.print("  readings: {statuses.join(" ")}")
  Console.print("  ending:   {describe(verdict.ending)}")
}

fn describe(ending: Ending) -> Text {
  match ending {
    :complete => "as sealed"
    :truncated(missing) => "{missing.with_noun("reading", "readings")} missing"
    :overlong(extra) => "{extra.with_noun("reading", "readings")} too many"
    :wrong_last_tag => "the last tag isn't the sealed one"
    :bad_seal => "the seal doesn't fit, so readings may be missing"
    :no_seal => "no seal, so readings may be missing"
  }
}

const day_trip = "truck 7, consignment 4412"
const midnight = Moment.from_seconds(1_799_971_200)

// The power is off from 10:00 to 13:00, and the load then sits at 14 °C for an hour.
fn log_day(key: Key) -> StoredTrip {
  var logger = Logger.new(key, day_trip), log = List<Entry>()
  for minute in 0..24 * 60 by 5 {
    hour = minute / 60
    if 10 <= hour < 13 { continue }
    millidegrees: i32 = if hour == 13 { 14_000 } else { 4_200 }
    reading = Reading { time: midnight + minute * 1m, sensor: 1, millidegrees }
    log.push(Entry { reading, tag: logger.record(reading) })
  }

  StoredTrip { log, seal: logger.seal() }
}

// The terms come from the paperwork too.
fn judge_day(key: Key, stored: StoredTrip) {
  allowances = Allowances { too_cold: 0s, too_warm: 30m, silent: 20m }
  terms = Terms {
    start: midnight,
    end: midnight + 24h,
    reach: 15m,
    sensors: [SensorTerms { sensor: 1, lowest: 2_000, highest: 8_000, allowances }],
  }

  show_report(
    "A day with a power cut",
    coldchain.inspect(key, day_trip, stored.log, stored.seal, terms),
  )
}

fn show_report(title: Str, report: Report) {
  Console.print("{title}: {if report.passes() { "passes" } else { "FAILS" }}")
  Console.print("  log: {if report.verdict.is_clean() { "clean" } else { "NOT CLEAN" }}")
  if report.period is some(period) { Console.print("  period: {period.start} to {period.end}") }
  for own in report.sensors {
    Console.print("  sensor {own.sensor}:")
    totals = own.totals
    Console.print("    in range {minutes(totals.in_range)}, too cold {minutes(totals.too_cold)}")
    Console.print("    too warm {minutes(totals.too_warm)}, silent {minutes(totals.silent)}")
    if own.extremes is some(extremes) {
      Console.print("    lowest {celsius(extremes.lowest)}, highest {celsius(extremes.highest)}")
    }

    for stretch in own.stretches {
      Console.print("    {stretch.start} to {stretch.end}: {describe_problem(stretch.problem)}")
    }
  }

  for sensor in report.not_in_terms { Console.print("  sensor {sensor} isn't in the terms") }
  for reason in report.reasons { Console.print("  reason: {describe_reason(reason)}") }
}

fn describe_problem(problem: Problem) -> Text {
  match problem {
    :too_cold(lowest) => "too cold, down to {celsius(lowest)}"
    :too_warm(highest) => "too warm, up to {celsius(highest)}"
    :silent => "silent"
  }
}

fn describe_reason(reason: Reason) -> Text {
  match reason {
    :log_not_clean => "the log isn't clean"
    :no_period => "there's no period to judge"
    :too_cold(sensor) => "sensor {sensor} was too cold for too long"
    :too_warm(sensor) => "sensor {sensor} was too warm for too long"
    :silent(sensor) => "sensor {sensor} was silent for too long"
    :out_of_order(sensor) => "sensor {sensor}'s readings aren't in time order"
    :stopped_out_of_range(sensor) => "sensor {sensor} was out of range when it last read"
  }
}

fn minutes(length: Duration) -> Text { "{length.float_seconds() / 60.0} min" }

fn celsius(millidegrees: i32) -> Text { "{F64(millidegrees) / 1_000.0} °C" }

fn main() {
  // A real logger and its inspector would each load these bytes from their own secret storage.
  key = Key.new(Random.bytes(16))
  stored = json.decode<StoredTrip>(log_trip(key, [4_100, 4_300, 4_200, 11_800, 12_400]))
  show_verdict("Untouched", key, stored)

  var edited = copy stored
  edited.log[3].reading.millidegrees = 4_200
  show_verdict("A warm reading is edited", key, edited)

  var cut = copy stored
  cut.log.truncate(3)
  show_verdict("The warm readings are cut off", key, cut)

  if edit cut.seal is some(seal) { seal = Seal { ..seal, count: 3, last_tag: cut.log[2].tag } }
  show_verdict("The seal is rewritten to match", key, cut)

  judge_day(key, log_day(key))
}
