// What someone who accepts a load relies on, whatever the rules for passing it are.
import ./coldchain { Allowances, Reading, SensorTerms, Terms }
import ./sample_loads { inspected }
import ./samples { at, chilled, reading_at }

// Too cold, in range or too warm.
type Degrees = i32 where 1 <= it <= 9
type Minutes = Int where 0 <= it <= 20

// No drawn load is over these allowances, so that many pass.
fn lenient(sensor: u64) -> SensorTerms {
  allowances = Allowances { too_cold: 1_000h, too_warm: 1_000h, silent: 1_000h }
  SensorTerms { ..chilled(sensor), allowances }
}

// Each reading is some minutes after the one before, and the first after 08:00.
fn drawn_readings(steps: [(Minutes, Degrees)], sensor: u64 = 1) -> List<Reading> {
  var time = at(8, 0), readings = List<Reading>()
  for (minutes, degrees) in steps {
    time += minutes * 1m
    readings.push(reading_at(time, degrees * 1_000, sensor))
  }

  readings
}

test "a load that passes shows every reading that was taken since the start, whatever its clock did" (
  before: List<(Minutes, Degrees)>,
  after: List<(Minutes, Degrees)>,
  slip: Minutes,
) {
  var readings = drawn_readings([(0, 4)] + before + after)
  for edit reading in readings[1 + before.size..] { reading.time -= slip * 10m }

  report = inspected(readings, Terms { start: at(8, 0), reach: 15m, sensors: [lenient(1)] })
  if report.passes() {
    expect report.sensors[0].extremes is some(extremes)
      and readings.all(reading => extremes.lowest <= reading.millidegrees <= extremes.highest)
  }
}

test "a load that passes with no end given is no colder or warmer for any later delivery" (
  first: List<(Minutes, Degrees)>,
  second: List<(Minutes, Degrees)>,
  delay: Minutes,
) {
  readings = drawn_readings(first) + drawn_readings(second, sensor: 2)
  terms = Terms { reach: 15m, sensors: [lenient(1), lenient(2)] }
  report = inspected(readings, terms)
  if report.passes() and report.period is some(period) {
    delivered = inspected(readings, Terms { ..terms, end: period.end + delay * 1m })
    for i, own in report.sensors {
      totals = delivered.sensors[i].totals
      expect totals.too_cold == own.totals.too_cold and totals.too_warm == own.totals.too_warm
    }
  }
}
