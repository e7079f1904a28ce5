// What the tests of inspections share.
import ./coldchain {
  Extremes, Reading, Reason, Report, SensorReport, SensorTerms, Stretch, Terms, Totals, inspect,
}
import ./samples {
  at, chilled, reading_at, sample_key, sample_terms, stretch, totals_of, write_log,
}

pub const trip = "load 4411"

// Terms that give neither time.
pub fn untimed(sensors: [SensorTerms] = [chilled(1)]) -> Terms { Terms { reach: 15m, sensors } }

// Inspects a log that's sealed and untouched.
pub fn inspected(readings: [Reading], terms: Terms = sample_terms()) -> Report {
  (log, seal) = write_log(sample_key(), trip, readings)
  inspect(sample_key(), trip, log, seal, terms)
}

// A reading every ten minutes from `first`.
pub fn series(first: Moment, temperatures: [i32]) -> List<Reading> {
  List.filled_by(temperatures.size, i => reading_at(first + i * 10m, temperatures[i]))
}

// Every ten minutes from 08:00, with one warm reading.
pub fn six_readings() -> List<Reading> {
  series(at(8, 0), [4_100, 8_000, 2_000, 11_800, 4_400, 4_300])
}

pub fn figures(
  totals: Totals,
  lowest: i32,
  highest: i32,
  stretches: [Stretch],
  sensor: u64 = 1,
) -> SensorReport {
  SensorReport { sensor, totals, extremes: Extremes { lowest, highest }, stretches }
}

pub fn figures_of_six() -> SensorReport {
  figures(totals_of(in_range: 50m, too_warm: 10m), 2_000, 11_800, [
    stretch(30, 40, :too_warm(11_800)),
  ])
}

pub fn expect_no_period(report: Report, reasons: [Reason] = [:no_period], others: [u64] = []) {
  expect report.period is none and not report.passes()
  expect report.sensors
    == [SensorReport { sensor: 1, totals: totals_of(), extremes: none, stretches: [] }]
  expect report.reasons == reasons and report.not_in_terms == others
}
