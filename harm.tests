// What someone who accepts a load relies on, whatever the rules for passing it are.
import ./coldchain { Allowances, Reading, Report, SensorTerms, Terms, inspect }
import ./samples { at, chilled, reading_at, sample_key, write_log }

// Too cold, in range or too warm.
type Degrees = i32 where 1 <= it <= 9
type Minutes = Int where 0 <= it <= 20

fn inspected(readings: [Reading], terms: Terms) -> Report {
  (log, seal) = write_log(sample_key(), "load 4411", readings)
  inspect(sample_key(), "load 4411", log, seal, terms)
}

// No drawn load is over these allowances, so that many pass.
fn lenient(sensor: u64) -> SensorTerms {
  allowances = Allowances { too_cold: 1_000h, too_warm: 1_000h, silent: 1_000h }
  SensorTerms { ..chilled(sensor), allowances }
}

// Sensor 1's readings. Each is some minutes after the one before, and the first after 08:00.
fn drawn_readings(steps: [(Minutes, Degrees)]) -> List<Reading> {
  var time = at(8, 0), readings = List<Reading>()
  for (minutes, degrees) in steps {
    time += minutes * 1m
    readings.push(reading_at(time, degrees * 1_000))
  }

  readings
}

test "a load that passes shows every reading that was taken since the start, whatever its clock did" (
  before: List<(Minutes, Degrees)>,
  after: List<(Minutes, Degrees)>,
  slip: Minutes,
) {
  var readings = drawn_readings([(0, 4)] + before + after)
  for edit reading in readings[1 + before.size..] { reading.time -= slip * 10m }

  report = inspected(readings, Terms { start: at(8, 0), reach: 15m, sensors: [lenient(1)] })
  if report.passes() {
    expect report.sensors[0].extremes is some(extremes)
      and readings.all(reading => extremes.lowest <= reading.millidegrees <= extremes.highest)
  }
}
