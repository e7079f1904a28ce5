// Which period is judged, when the terms give it and when the log has to.
import ./coldchain { Extremes, Reason, SensorReport, Stretch, inspect }
import ./sample_loads {
  expect_no_period, figures, figures_of_six, inspected, six_readings, trip, untimed,
}
import ./samples { at, chilled, reading_at, sample_key, stretch, totals_of, write_log }

fn period_of_six() -> Period { Period { start: at(8, 0), end: at(8, 50) + 1us } }

fn untimed_figures_of_six() -> SensorReport {
  SensorReport { ..figures_of_six(), totals: totals_of(in_range: 40m + 1us, too_warm: 10m) }
}

test "a report gives the period that it judged" {
  expect inspected(each(six_readings(), [])).period == Period { start: at(8, 0), end: at(9, 0) }
}

test "with neither time, the period runs from the earliest reading to just past the latest" {
  is_reversed = each(false, true)
  readings = if is_reversed { six_readings().reversed() } else { six_readings() }
  reasons: List<Reason> = if is_reversed { [:out_of_order(1)] } else { [] }
  report = inspected(readings, untimed())
  expect report.period == period_of_six() and report.sensors == [untimed_figures_of_six()]
  expect report.reasons == reasons

  (log, _) = write_log(sample_key(), trip, readings)
  unsealed = inspect(sample_key(), trip, log, none, untimed())
  expect unsealed.period == report.period and unsealed.sensors == report.sensors
  expect unsealed.reasons == [Reason.log_not_clean] + reasons
}

test "with only a start, the log supplies the end" {
  early = inspected(six_readings(), Terms { ..untimed(), start: at(7, 50) })
  expect early.period == Period { ..period_of_six(), start: at(7, 50) }
  expect early.sensors == [
    figures(totals_of(in_range: 40m + 1us, too_warm: 10m, silent: 10m), 2_000, 11_800, [
      stretch(-10, 0, :silent),
      stretch(30, 40, :too_warm(11_800)),
    ]),
  ]

  expect early.reasons == [:silent(1)]

  late = inspected(six_readings(), Terms { ..untimed(), start: at(8, 35) })
  totals = totals_of(in_range: 10m + 1us, too_warm: 5m)
  expect late.sensors == [figures(totals, 4_300, 11_800, [stretch(35, 40, :too_warm(11_800))])]
  expect late.period == Period { ..period_of_six(), start: at(8, 35) } and late.passes()
}

test "with only an end, the log supplies the start" {
  report = inspected(six_readings(), Terms { ..untimed(), end: at(9, 10) })
  expect report.period == Period { start: at(8, 0), end: at(9, 10) }
  expect report.sensors[0].totals == totals_of(in_range: 55m, too_warm: 10m, silent: 5m)
  expect report.reasons == [:silent(1)]
}

test "the latest reading counts, for a microsecond" {
  var readings = six_readings()
  readings[5].millidegrees = 30_000
  report = inspected(readings, untimed())
  last = Stretch { start: at(8, 50), end: at(8, 50) + 1us, problem: :too_warm(30_000) }
  totals = totals_of(in_range: 40m, too_warm: 10m + 1us)
  expect report.sensors
    == [figures(totals, 2_000, 30_000, [stretch(30, 40, :too_warm(11_800)), last])]
  expect report.reasons == [:too_warm(1), :stopped_out_of_range(1)]
}

test "the terms' sensors share the period that's found, and the others have no say in it" {
  others = [
    reading_at(at(8, 5), 5_000, sensor: 2),
    reading_at(at(8, 20), 5_000, sensor: 2),
    reading_at(at(7, 0), 4_000, sensor: 9),
    reading_at(at(10, 0), 4_000, sensor: 9),
  ]

  report = inspected(six_readings() + others, untimed([chilled(1), chilled(2)]))
  stretches = [
    stretch(0, 5, :silent),
    Stretch { start: at(8, 35), end: at(8, 50) + 1us, problem: :silent },
  ]

  expect report.period == period_of_six()
    and report.sensors == [
      untimed_figures_of_six(),
      figures(totals_of(in_range: 30m, silent: 20m + 1us), 5_000, 5_000, stretches, sensor: 2),
    ]

  expect report.reasons == [:silent(2)] and report.not_in_terms == [9]
}

test "one reading gives a period of one microsecond" {
  report = inspected([reading_at(at(8, 0), 4_000)], untimed())
  expect report.period == Period { start: at(8, 0), end: at(8, 0) + 1us }
  expect report.sensors == [figures(totals_of(in_range: 1us), 4_000, 4_000, [])] and report.passes()
}

test "a load fails if no reading supplies a missing time, or the end isn't after the start" {
  expect_no_period(inspected([], untimed()))
  expect_no_period(inspected([reading_at(at(8, 0), 4_000, sensor: 9)], untimed()), others: [9])
  expect_no_period(inspected(six_readings(), Terms { ..untimed(), start: at(9, 0) }))
  expect_no_period(inspected(six_readings(), Terms { ..untimed(), end: at(8, 0) }))
  expect_no_period(inspect(sample_key(), trip, [], none, untimed()), [:log_not_clean, :no_period])
}

test "only good readings supply a time" {
  var (log, seal) = write_log(sample_key(), trip, six_readings())
  expect_no_period(inspect(sample_key(1), trip, log, seal, untimed()), [:log_not_clean, :no_period])

  log[3].reading.time = each(at(6, 0), at(12, 0))
  report = inspect(sample_key(), trip, log, seal, untimed())
  expect report.period == Period { start: at(8, 0), end: at(8, 20) + 1us }
  expect report.sensors == [figures(totals_of(in_range: 20m + 1us), 2_000, 8_000, [])]
  expect report.reasons == [:log_not_clean]
}

test "a period that's found never ends past the last time that a reading can have" {
  first = Moment.checked_from_micros(-(1 << 59)) else panic("it's the first Moment")
  last = Moment.checked_from_micros(1 << 59) else panic("it's the last Moment")
  expect_no_period(inspected([reading_at(last, 4_000)], untimed()))

  report = inspected([reading_at(last, 30_000), reading_at(first, 4_000)], untimed())
  expect report.period == Period { start: first, end: last }
  expect report.sensors[0].totals == totals_of(in_range: 15m, silent: last - first - 15m)
  expect report.sensors[0].extremes == Extremes { lowest: 4_000, highest: 4_000 }
  expect report.reasons == [:silent(1), :out_of_order(1), :stopped_out_of_range(1)]
}
