import ./samples { at, chilled, reading_at, stretch, totals_of }

// Each reading is given by its minutes past 08:00, and its temperature.
fn judged(readings: [(Int, i32)]) -> SensorReport {
  judge(
    Period { start: at(8, 0), end: at(9, 0) },
    15m,
    chilled(1),
    readings.map(((minute, degrees)) => reading_at(at(8, minute), degrees)),
  )
}

test "a reading covers the time until the next one, or until its reach runs out" {
  report = judged([(40, 9_000), (0, 4_000), (10, 1_000)])
  expect report.totals == totals_of(in_range: 10m, too_cold: 15m, too_warm: 15m, silent: 20m)
  expect report.extremes == Extremes { lowest: 1_000, highest: 9_000 }
  expect report.stretches == [
    stretch(10, 25, :too_cold(1_000)),
    stretch(25, 40, :silent),
    stretch(40, 55, :too_warm(9_000)),
    stretch(55, 60, :silent),
  ]
}

test "a sensor with no reading that covers any of the period is silent, and has no extremes" {
  report = judged(each(List<(Int, i32)>(), [(-15, 30_000)], [(60, 30_000)], [(-90, 0), (90, 0)]))
  expect report.totals == totals_of(silent: 60m) and report.extremes is none
  expect report.stretches == [stretch(0, 60, :silent)]
}

test "of the readings before the start, only the last covers any of the period" {
  report =
    judged([(-2, 30_000), (each(-1, 0), 4_000), (14, 4_000), (29, 4_000), (44, 4_000), (59, 4_000)])
  expect report.totals == totals_of(in_range: 60m) and report.stretches.is_empty()
  expect report.extremes == Extremes { lowest: 4_000, highest: 4_000 }
}

test "stretches of one kind are one only if they touch, and give their worst reading" {
  report = judged([
    (0, 1_999),
    (5, 500),
    (10, 1_000),
    (15, 2_000),
    (20, 1_500),
    (25, 8_001),
    (30, 12_000),
    (45, 9_000),
  ])
  expect report.stretches == [
    stretch(0, 15, :too_cold(500)),
    stretch(20, 25, :too_cold(1_500)),
    stretch(25, 60, :too_warm(12_000)),
  ]
}

test "a warm reading that ties with a cold one counts toward the highest, but no warm stretch" {
  (first, second) = each((i32(30_000), i32(1_000)), (1_000, 30_000))
  report = judged([(0, 9_000), (15, first), (15, 4_000), (15, second), (30, 9_500), (45, 4_000)])
  expect report.totals == totals_of(in_range: 15m, too_cold: 15m, too_warm: 30m)
  expect report.extremes == Extremes { lowest: 1_000, highest: 30_000 }
  expect report.stretches == [
    stretch(0, 15, :too_warm(9_000)),
    stretch(15, 30, :too_cold(1_000)),
    stretch(30, 45, :too_warm(9_500)),
  ]
}

test "time is exact over the longest period, with the longest reach" {
  first = Moment.checked_from_micros(-(1 << 59)) else panic("it's the first Moment")
  last = Moment.checked_from_micros(1 << 59) else panic("it's the last Moment")
  (period, reach) = (Period { start: first, end: last }, last - first)
  expect judge(period, reach, chilled(1), []).totals.silent.micros() == 1 << 60

  (coldest, warmest) = (i32.min_value(), i32.max_value())
  readings = [reading_at(last, 4_000), reading_at(last - 1us, warmest), reading_at(first, coldest)]
  report = judge(period, reach, chilled(1), readings)
  expect report.totals.too_cold.micros() == (1 << 60) - 1 and report.totals.too_warm == 1us
  expect report.stretches == [
    Stretch { start: first, end: last - 1us, problem: :too_cold(coldest) },
    Stretch { start: last - 1us, end: last, problem: :too_warm(warmest) },
  ]
}
