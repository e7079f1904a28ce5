// Which readings count toward a report's totals, extremes and stretches.
import ./coldchain { Entry, Reading, SensorReport, SensorTerms, inspect, verify }
import ./sample_loads { figures, figures_of_six, inspected, six_readings, trip }
import ./samples {
  at, chilled, reading_at, sample_key, sample_terms, stretch, totals_of, write_log,
}

fn silent_all_hour(sensor: u64) -> SensorReport {
  SensorReport {
    sensor,
    totals: totals_of(silent: 60m),
    extremes: none,
    stretches: [stretch(0, 60, :silent)],
  }
}

type CoverUp = cooled | warmed | other_sensor | cut

test "only time inside the period counts, and every reason is given" {
  report = inspected([
    reading_at(at(7, 55), 4_000),
    reading_at(at(8, 5), 9_000),
    reading_at(at(8, 40), 9_500),
    reading_at(at(8, 45), 1_500),
    reading_at(at(8, 50), 4_000),
    reading_at(at(9, 0), 20_000),
  ])

  totals = totals_of(in_range: 15m, too_cold: 5m, too_warm: 20m, silent: 20m)
  stretches = [
    stretch(5, 20, :too_warm(9_000)),
    stretch(20, 40, :silent),
    stretch(40, 45, :too_warm(9_500)),
    stretch(45, 50, :too_cold(1_500)),
  ]

  expect report.sensors == [figures(totals, 1_500, 9_500, stretches)]
  expect report.reasons == [:too_cold(1), :too_warm(1), :silent(1)]
}

test "readings from an edit or a cut onward count for nothing" {
  var (log, seal) = write_log(sample_key(), trip, six_readings())
  match each(CoverUp.all) {
    :cooled => log[3].reading.millidegrees = 4_300
    :warmed => log[3].reading.millidegrees = 30_000
    :other_sensor => log[3].reading.sensor = 9
    :cut => log.truncate(3)
  }

  report = inspect(sample_key(), trip, log, seal, sample_terms())
  totals = totals_of(in_range: 35m, silent: 25m)
  expect report.sensors == [figures(totals, 2_000, 8_000, [stretch(35, 60, :silent)])]
  expect report.reasons == [:log_not_clean, :silent(1)] and report.not_in_terms.is_empty()
  expect report.verdict == verify(sample_key(), trip, log, seal)
}

test "the readings after one that was removed count for nothing" {
  var (log, seal) = write_log(sample_key(), trip, six_readings())
  _ = log.remove(2)
  report = inspect(sample_key(), trip, log, seal, sample_terms())
  expect report.verdict.first_bad == 2 and report.verdict.ending == :truncated(1)

  totals = totals_of(in_range: 25m, silent: 35m)
  expect report.sensors == [figures(totals, 4_100, 8_000, [stretch(25, 60, :silent)])]
  expect report.reasons == [:log_not_clean, :silent(1)]
}

test "a reading that's added with a copy of the last tag counts for nothing" {
  var (log, seal) = write_log(sample_key(), trip, six_readings())
  log.push(Entry { reading: reading_at(at(8, 55), 30_000), tag: log[5].tag })
  report = inspect(sample_key(), trip, log, seal, sample_terms())
  expect report.verdict.first_bad == 6 and report.verdict.ending == :overlong(1)
  expect report.sensors == [figures_of_six()] and report.reasons == [:log_not_clean]
}

test "a log with no seal has its figures, but fails" {
  (log, _) = write_log(sample_key(), trip, six_readings())
  report = inspect(sample_key(), trip, log, none, sample_terms())
  expect report.sensors == [figures_of_six()]
  expect not report.passes() and report.reasons == [:log_not_clean]
}

test "under another key, the sensor is silent" {
  (log, seal) = write_log(sample_key(), trip, six_readings())
  report = inspect(sample_key(1), trip, log, seal, sample_terms())
  expect report.sensors == [silent_all_hour(1)] and report.reasons == [:log_not_clean, :silent(1)]
}

test "readings are judged by their times, and the worst of a tie counts" {
  harmless = inspected(six_readings().reversed() + [reading_at(at(8, 30), 4_000)])
  expect harmless.sensors == [figures_of_six()] and harmless.reasons == [:out_of_order(1)]

  cold = inspected(six_readings().reversed() + [reading_at(at(8, 30), 1_000)])
  totals = totals_of(in_range: 50m, too_cold: 10m)
  expect cold.sensors == [figures(totals, 1_000, 11_800, [stretch(30, 40, :too_cold(1_000))])]
  expect cold.reasons == [:too_cold(1), :out_of_order(1)]
}

test "each sensor is judged alone, and those that aren't in the terms are only listed" {
  var readings = List<Reading>()
  for i, reading in six_readings() {
    readings.push(reading)
    if i < 4 { readings.push(reading_at(at(8, 15 * i), -18_000, sensor: 2)) }
    if i is 1 | 2 { readings.push(reading_at(reading.time, 40_000, sensor: 9)) }
    if i == 4 { readings.push(reading_at(reading.time, 40_000, sensor: 7)) }
  }

  frozen = SensorTerms { ..chilled(2), lowest: -25_000, highest: -15_000 }
  report = inspected(readings, sample_terms([chilled(3), chilled(1), frozen]))
  expect report.sensors == [
    silent_all_hour(3),
    figures_of_six(),
    figures(totals_of(in_range: 60m), -18_000, -18_000, [], sensor: 2),
  ]

  expect report.not_in_terms == [7, 9] and report.reasons == [:silent(3)]
  expect inspected(readings, sample_terms([chilled(1), frozen])).passes()
}

test "a sensor that isn't in the terms is listed, even if it only read outside the period" {
  others = [reading_at(at(12, 0), 0, sensor: u64.max_value()), reading_at(at(3, 0), 0, sensor: 0)]
  report = inspected(six_readings() + others)
  expect report.not_in_terms == [0, u64.max_value()] and report.passes()
}

test "a sensor is judged even if its lowest and highest allowed are the same" {
  exact = SensorTerms { ..chilled(1), lowest: 4_000, highest: 4_000 }
  expect inspected([], sample_terms([exact])).sensors == [silent_all_hour(1)]
}
