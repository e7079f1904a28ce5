// When a load fails, and the reasons that are given. clocks.tests has those for being out of order.
import ./coldchain { Extremes, Period, SensorTerms, Stretch, Terms, inspect }
import ./sample_loads {
  expect_no_period, figures, figures_of_six, inspected, series, six_readings, trip, untimed,
}
import ./samples {
  at, chilled, reading_at, sample_key, sample_terms, stretch, totals_of, write_log,
}

// Sensors 1 and 2, which may each be silent for twenty minutes.
fn patient_terms() -> Terms {
  var terms = untimed([chilled(1), chilled(2)])
  for edit own in terms.sensors { own.allowances.silent = 20m }
  terms
}

test "a load passes if it's too warm for just its allowance" {
  report = inspected(six_readings())
  expect report.sensors == [figures_of_six()] and report.not_in_terms.is_empty()
  expect report.verdict.is_clean() and report.passes() and report.reasons.is_empty()
}

test "a load fails if it's too warm for longer, by however little" {
  var readings = six_readings()
  readings[4].millidegrees = 8_001
  report = inspected(readings)
  totals = totals_of(in_range: 40m, too_warm: 20m)
  expect report.sensors == [figures(totals, 2_000, 11_800, [stretch(30, 50, :too_warm(11_800))])]
  expect not report.passes() and report.reasons == [:too_warm(1)]
}

test "a microsecond of silence counts" {
  times: List<Moment> = [at(8, 0), at(8, 15), at(8, 30) + 1us, at(8, 45)]
  readings = times.map(time => reading_at(time, 4_000))
  report = inspected(readings)
  gap = Stretch { start: at(8, 30), end: at(8, 30) + 1us, problem: :silent }
  expect report.sensors[0].stretches == [gap] and report.reasons == [:silent(1)]

  var terms = sample_terms()
  terms.sensors[0].allowances.silent = 1us
  expect inspected(readings, terms).passes()
}

test "a sensor that never read fails, even if the period is shorter than its allowance" {
  readings = series(at(8, 0), [4_000, 4_000])
  expect inspected(readings, patient_terms()).reasons == [:silent(2)]
  expect inspected(readings + [reading_at(at(8, 10), 4_000, sensor: 2)], patient_terms()).passes()
}

test "every sensor of an empty log fails as silent, if there's a period" {
  timed = Terms { ..patient_terms(), start: at(8, 0), end: at(8, 20) }
  expect inspected([], timed).reasons == [:silent(1), :silent(2)]
  expect inspected([], patient_terms()).reasons == [:no_period]
}

test "a sensor whose readings all miss the period fails, unless one covers a microsecond of it" {
  var terms = sample_terms()
  terms.sensors[0].allowances.silent = 24h
  expect inspected([reading_at(each(at(7, 45), at(9, 0)), 4_000)], terms).reasons == [:silent(1)]
  expect inspected([reading_at(each(at(7, 45) + 1us, at(9, 0) - 1us), 4_000)], terms).passes()
}

test "with no end given, a load fails if it's still hot when the log stops" {
  readings = series(at(8, 0), [4_000, 4_000, 30_000])
  report = inspected(readings, untimed())
  expect report.sensors[0].totals == totals_of(in_range: 20m, too_warm: 1us)
  expect report.reasons == [:stopped_out_of_range(1)]

  tied = inspected(readings + [reading_at(at(8, 20), 4_000)], untimed())
  expect tied.reasons == [:stopped_out_of_range(1)]

  alone = inspected([reading_at(at(8, 0), 30_000)], untimed())
  expect alone.reasons == [:stopped_out_of_range(1)]
}

test "with no end given, a load fails if a sensor ends too cold, even before the others stop" {
  second = [reading_at(at(8, 0), 4_000, sensor: 2), reading_at(at(8, 15), 1_900, sensor: 2)]
  var terms = untimed([chilled(1), chilled(2)])
  terms.sensors[1].allowances.too_cold = 10m

  report = inspected(series(at(8, 0), [4_000; 3]) + second, terms)
  expect report.sensors[1].totals == totals_of(in_range: 15m, too_cold: 5m + 1us)
  expect report.reasons == [:stopped_out_of_range(2)]
}

test "a load hasn't stopped out of range if it's last seen within its limits, or an end is given" {
  expect inspected(series(at(8, 0), [4_000, 4_000, each(2_000, 8_000)]), untimed()).passes()
  expect inspected(series(at(8, 0), [4_000, 4_000, 30_000, 4_000]), untimed()).passes()

  hot = series(at(8, 0), [4_000, 4_000, 30_000])
  expect inspected(hot, Terms { ..untimed(), end: at(8, 25) }).passes()
}

test "a sensor has stopped out of range even if its last reading is before the period" {
  readings = [reading_at(at(7, 0), 30_000, sensor: 2)] + six_readings()
  report = inspected(readings, Terms { ..untimed([chilled(1), chilled(2)]), start: at(8, 0) })
  expect report.reasons == [:silent(2), :stopped_out_of_range(2)]
}

test "a sensor has stopped out of range if its last good reading is, whatever follows an edit" {
  var (log, seal) = write_log(sample_key(), trip, six_readings())
  log[4].reading.millidegrees = 4_000
  report = inspect(sample_key(), trip, log, seal, untimed())
  expect report.period == Period { start: at(8, 0), end: at(8, 30) + 1us }
  expect report.sensors[0].totals == totals_of(in_range: 30m, too_warm: 1us)
  expect report.reasons == [:log_not_clean, :stopped_out_of_range(1)]
}

test "a sensor that ends both too cold and too warm has stopped out of range once" {
  readings = series(at(8, 0), [4_000, 30_000]) + [reading_at(at(8, 10), 1_000)]
  report = inspected(readings, untimed())
  expect report.sensors[0].totals == totals_of(in_range: 10m, too_cold: 1us)
  expect report.sensors[0].extremes == Extremes { lowest: 1_000, highest: 30_000 }
  expect report.reasons == [:too_cold(1), :stopped_out_of_range(1)]
}

test "a sensor's reasons come in one order, and it gives none if there's no period" {
  readings = [reading_at(at(8, 40), 30_000), reading_at(at(8, 0), 1_000)]
  var terms = untimed()
  terms.sensors[0].allowances.too_warm = 0s

  report = inspected(readings, terms)
  expect report.sensors[0].totals == totals_of(too_cold: 15m, too_warm: 1us, silent: 25m)
  expect report.reasons
    == [:too_cold(1), :too_warm(1), :silent(1), :out_of_order(1), :stopped_out_of_range(1)]

  expect_no_period(inspected(readings, Terms { ..terms, start: at(9, 0) }))
}

test "reasons come sensor by sensor, in the terms' order" {
  readings = [
    reading_at(at(8, 0), 1_000),
    reading_at(at(8, 20), 4_000),
    reading_at(at(8, 0), -18_000, sensor: 2),
    reading_at(at(8, 20), -10_000, sensor: 2),
    reading_at(at(8, 10), -18_000, sensor: 2),
  ]

  frozen = SensorTerms { ..chilled(2), lowest: -25_000, highest: -15_000 }
  expect inspected(readings, untimed([frozen, chilled(1)])).reasons
    == [:out_of_order(2), :stopped_out_of_range(2), :too_cold(1), :silent(1)]
}
