import ./coldchain { Extremes, Stretch, inspect, verify }
import ./samples {
  at, chilled, reading_at, sample_key, sample_terms, stretch, totals_of, write_log,
}

const trip = "load 4411"

// Inspects a log that's sealed and untouched.
fn inspected(readings: [Reading], terms: Terms = sample_terms()) -> Report {
  (log, seal) = write_log(sample_key(), trip, readings)
  inspect(sample_key(), trip, log, seal, terms)
}

fn figures(
  totals: Totals,
  lowest: i32,
  highest: i32,
  stretches: [Stretch],
  sensor: u64 = 1,
) -> SensorReport {
  SensorReport { sensor, totals, extremes: Extremes { lowest, highest }, stretches }
}

fn silent_all_hour(sensor: u64) -> SensorReport {
  SensorReport {
    sensor,
    totals: totals_of(silent: 60m),
    extremes: none,
    stretches: [stretch(0, 60, :silent)],
  }
}

// Every ten minutes from 08:00, with one warm reading.
fn six_readings() -> List<Reading> {
  temperatures: List<i32> = [4_100, 8_000, 2_000, 11_800, 4_400, 4_300]
  List.filled_by(6, i => reading_at(at(8, 10 * i), temperatures[i]))
}

fn figures_of_six() -> SensorReport {
  figures(totals_of(in_range: 50m, too_warm: 10m), 2_000, 11_800, [
    stretch(30, 40, :too_warm(11_800)),
  ])
}

test "a load passes if it's too warm for just its allowance" {
  report = inspected(six_readings())
  expect report.sensors == [figures_of_six()] and report.not_in_terms.is_empty()
  expect report.verdict.is_clean() and report.passes() and report.reasons.is_empty()
}

test "a report gives the period that it judged" {
  expect inspected(each(six_readings(), [])).period == Period { start: at(8, 0), end: at(9, 0) }
}

test "a load fails if it's too warm for longer, by however little" {
  var readings = six_readings()
  readings[4].millidegrees = 8_001
  report = inspected(readings)
  totals = totals_of(in_range: 40m, too_warm: 20m)
  expect report.sensors == [figures(totals, 2_000, 11_800, [stretch(30, 50, :too_warm(11_800))])]
  expect not report.passes() and report.reasons == [:too_warm(1)]
}

test "only time inside the period counts, and every reason is given" {
  report = inspected([
    reading_at(at(7, 55), 4_000),
    reading_at(at(8, 5), 9_000),
    reading_at(at(8, 40), 9_500),
    reading_at(at(8, 45), 1_500),
    reading_at(at(8, 50), 4_000),
    reading_at(at(9, 0), 20_000),
  ])

  totals = totals_of(in_range: 15m, too_cold: 5m, too_warm: 20m, silent: 20m)
  stretches = [
    stretch(5, 20, :too_warm(9_000)),
    stretch(20, 40, :silent),
    stretch(40, 45, :too_warm(9_500)),
    stretch(45, 50, :too_cold(1_500)),
  ]

  expect report.sensors == [figures(totals, 1_500, 9_500, stretches)]
  expect report.reasons == [:too_cold(1), :too_warm(1), :silent(1)]
}

type CoverUp = cooled | warmed | other_sensor | cut

test "readings from an edit or a cut onward count for nothing" {
  var (log, seal) = write_log(sample_key(), trip, six_readings())
  match each(CoverUp.all) {
    :cooled => log[3].reading.millidegrees = 4_300
    :warmed => log[3].reading.millidegrees = 30_000
    :other_sensor => log[3].reading.sensor = 9
    :cut => log.truncate(3)
  }

  report = inspect(sample_key(), trip, log, seal, sample_terms())
  totals = totals_of(in_range: 35m, silent: 25m)
  expect report.sensors == [figures(totals, 2_000, 8_000, [stretch(35, 60, :silent)])]
  expect report.reasons == [:log_not_clean, :silent(1)] and report.not_in_terms.is_empty()
  expect report.verdict == verify(sample_key(), trip, log, seal)
}

test "a log with no seal has its figures, but fails" {
  (log, _) = write_log(sample_key(), trip, six_readings())
  report = inspect(sample_key(), trip, log, none, sample_terms())
  expect report.sensors == [figures_of_six()]
  expect not report.passes() and report.reasons == [:log_not_clean]
}

test "under another key, the sensor is silent" {
  (log, seal) = write_log(sample_key(), trip, six_readings())
  report = inspect(sample_key(1), trip, log, seal, sample_terms())
  expect report.sensors == [silent_all_hour(1)] and report.reasons == [:log_not_clean, :silent(1)]
}

test "readings are judged by their times, and the worst of a tie counts" {
  harmless = inspected(six_readings().reversed() + [reading_at(at(8, 30), 4_000)])
  expect harmless.sensors == [figures_of_six()] and harmless.reasons == [:out_of_order(1)]

  cold = inspected(six_readings().reversed() + [reading_at(at(8, 30), 1_000)])
  totals = totals_of(in_range: 50m, too_cold: 10m)
  expect cold.sensors == [figures(totals, 1_000, 11_800, [stretch(30, 40, :too_cold(1_000))])]
  expect cold.reasons == [:too_cold(1), :out_of_order(1)]
}

test "each sensor is judged alone, and those that aren't in the terms are only listed" {
  var readings = List<Reading>()
  for i, reading in six_readings() {
    readings.push(reading)
    if i < 4 { readings.push(reading_at(at(8, 15 * i), -18_000, sensor: 2)) }
    if i is 1 | 2 { readings.push(reading_at(reading.time, 40_000, sensor: 9)) }
    if i == 4 { readings.push(reading_at(reading.time, 40_000, sensor: 7)) }
  }

  frozen = SensorTerms { ..chilled(2), lowest: -25_000, highest: -15_000 }
  report = inspected(readings, sample_terms([chilled(3), chilled(1), frozen]))
  expect report.sensors == [
    silent_all_hour(3),
    figures_of_six(),
    figures(totals_of(in_range: 60m), -18_000, -18_000, [], sensor: 2),
  ]

  expect report.not_in_terms == [7, 9] and report.reasons == [:silent(3)]
  expect inspected(readings, sample_terms([chilled(1), frozen])).passes()
}

test "a sensor that isn't in the terms is listed, even if it only read outside the period" {
  others = [reading_at(at(12, 0), 0, sensor: u64.max_value()), reading_at(at(3, 0), 0, sensor: 0)]
  report = inspected(six_readings() + others)
  expect report.not_in_terms == [0, u64.max_value()] and report.passes()
}

test "a microsecond of silence counts" {
  times: List<Moment> = [at(8, 0), at(8, 15), at(8, 30) + 1us, at(8, 45)]
  readings = times.map(time => reading_at(time, 4_000))
  report = inspected(readings)
  gap = Stretch { start: at(8, 30), end: at(8, 30) + 1us, problem: :silent }
  expect report.sensors[0].stretches == [gap] and report.reasons == [:silent(1)]

  var terms = sample_terms()
  terms.sensors[0].allowances.silent = 1us
  expect inspected(readings, terms).passes()
}

test "bad terms are refused with their reason" {
  sound = sample_terms()
  limits = SensorTerms { ..chilled(1), lowest: 8_000, highest: 2_000 }
  allowances = Allowances { ..chilled(1).allowances, silent: -1m }
  expect inspected([], Terms { ..sound, end: at(8, 0) }) fails :end_not_after_start
  expect inspected([], Terms { ..sound, reach: 0s }) fails :reach_not_above_zero
  expect inspected([], Terms { ..untimed(), reach: 0s }) fails :reach_not_above_zero
  expect inspected([], sample_terms([])) fails :no_sensors
  expect inspected([], sample_terms([chilled(1), chilled(1)])) fails :sensor_named_twice(1)
  expect inspected([], sample_terms([limits])) fails :lowest_above_highest(1)
  expect inspected([], sample_terms([
    SensorTerms { ..chilled(1), allowances },
  ])) fails :negative_allowance(1)
  expect inspected([], Terms { ..sample_terms([]), reach: 0s }) fails :reach_not_above_zero

  exact = SensorTerms { ..chilled(1), lowest: 4_000, highest: 4_000 }
  expect inspected([], sample_terms([exact])).sensors == [silent_all_hour(1)]
}

// Terms that give neither time.
fn untimed(sensors: [SensorTerms] = [chilled(1)]) -> Terms { Terms { reach: 15m, sensors } }

fn period_of_six() -> Period { Period { start: at(8, 0), end: at(8, 50) + 1us } }

fn untimed_figures_of_six() -> SensorReport {
  SensorReport { ..figures_of_six(), totals: totals_of(in_range: 40m + 1us, too_warm: 10m) }
}

test "with neither time, the period runs from the earliest reading to just past the latest" {
  is_reversed = each(false, true)
  readings = if is_reversed { six_readings().reversed() } else { six_readings() }
  reasons: List<Reason> = if is_reversed { [:out_of_order(1)] } else { [] }
  report = inspected(readings, untimed())
  expect report.period == period_of_six() and report.sensors == [untimed_figures_of_six()]
  expect report.reasons == reasons

  (log, _) = write_log(sample_key(), trip, readings)
  unsealed = inspect(sample_key(), trip, log, none, untimed())
  expect unsealed.period == report.period and unsealed.sensors == report.sensors
  expect unsealed.reasons == [Reason.log_not_clean] + reasons
}

test "with only a start, the log supplies the end" {
  early = inspected(six_readings(), Terms { ..untimed(), start: at(7, 50) })
  expect early.period == Period { ..period_of_six(), start: at(7, 50) }
  expect early.sensors == [
    figures(totals_of(in_range: 40m + 1us, too_warm: 10m, silent: 10m), 2_000, 11_800, [
      stretch(-10, 0, :silent),
      stretch(30, 40, :too_warm(11_800)),
    ]),
  ]

  expect early.reasons == [:silent(1)]

  late = inspected(six_readings(), Terms { ..untimed(), start: at(8, 35) })
  totals = totals_of(in_range: 10m + 1us, too_warm: 5m)
  expect late.sensors == [figures(totals, 4_300, 11_800, [stretch(35, 40, :too_warm(11_800))])]
  expect late.period == Period { ..period_of_six(), start: at(8, 35) } and late.passes()
}

test "with only an end, the log supplies the start" {
  report = inspected(six_readings(), Terms { ..untimed(), end: at(9, 10) })
  expect report.period == Period { start: at(8, 0), end: at(9, 10) }
  expect report.sensors[0].totals == totals_of(in_range: 55m, too_warm: 10m, silent: 5m)
  expect report.reasons == [:silent(1)]
}

test "the latest reading counts, for a microsecond" {
  var readings = six_readings()
  readings[5].millidegrees = 30_000
  report = inspected(readings, untimed())
  last = Stretch { start: at(8, 50), end: at(8, 50) + 1us, problem: :too_warm(30_000) }
  totals = totals_of(in_range: 40m, too_warm: 10m + 1us)
  expect report.sensors
    == [figures(totals, 2_000, 30_000, [stretch(30, 40, :too_warm(11_800)), last])]
  expect report.reasons == [:too_warm(1), :stopped_out_of_range(1)]
}

test "the terms' sensors share the period that's found, and the others have no say in it" {
  others = [
    reading_at(at(8, 5), 5_000, sensor: 2),
    reading_at(at(8, 20), 5_000, sensor: 2),
    reading_at(at(7, 0), 4_000, sensor: 9),
    reading_at(at(10, 0), 4_000, sensor: 9),
  ]

  report = inspected(six_readings() + others, untimed([chilled(1), chilled(2)]))
  stretches = [
    stretch(0, 5, :silent),
    Stretch { start: at(8, 35), end: at(8, 50) + 1us, problem: :silent },
  ]

  expect report.period == period_of_six()
    and report.sensors == [
      untimed_figures_of_six(),
      figures(totals_of(in_range: 30m, silent: 20m + 1us), 5_000, 5_000, stretches, sensor: 2),
    ]

  expect report.reasons == [:silent(2)] and report.not_in_terms == [9]
}

test "one reading gives a period of one microsecond" {
  report = inspected([reading_at(at(8, 0), 4_000)], untimed())
  expect report.period == Period { start: at(8, 0), end: at(8, 0) + 1us }
  expect report.sensors == [figures(totals_of(in_range: 1us), 4_000, 4_000, [])] and report.passes()
}

fn expect_no_period(report: Report, reasons: [Reason] = [:no_period], others: [u64] = []) {
  expect report.period is none and not report.passes()
  expect report.sensors
    == [SensorReport { sensor: 1, totals: totals_of(), extremes: none, stretches: [] }]
  expect report.reasons == reasons and report.not_in_terms == others
}

test "a load fails if no reading supplies a missing time, or the end isn't after the start" {
  expect_no_period(inspected([], untimed()))
  expect_no_period(inspected([reading_at(at(8, 0), 4_000, sensor: 9)], untimed()), others: [9])
  expect_no_period(inspected(six_readings(), Terms { ..untimed(), start: at(9, 0) }))
  expect_no_period(inspected(six_readings(), Terms { ..untimed(), end: at(8, 0) }))
  expect_no_period(inspect(sample_key(), trip, [], none, untimed()), [:log_not_clean, :no_period])
}

test "only good readings supply a time" {
  var (log, seal) = write_log(sample_key(), trip, six_readings())
  expect_no_period(inspect(sample_key(1), trip, log, seal, untimed()), [:log_not_clean, :no_period])

  log[3].reading.time = each(at(6, 0), at(12, 0))
  report = inspect(sample_key(), trip, log, seal, untimed())
  expect report.period == Period { start: at(8, 0), end: at(8, 20) + 1us }
  expect report.sensors == [figures(totals_of(in_range: 20m + 1us), 2_000, 8_000, [])]
  expect report.reasons == [:log_not_clean]
}

test "a period that's found never ends past the last time that a reading can have" {
  first = Moment.checked_from_micros(-(1 << 59)) else panic("it's the first Moment")
  last = Moment.checked_from_micros(1 << 59) else panic("it's the last Moment")
  expect_no_period(inspected([reading_at(last, 4_000)], untimed()))

  report = inspected([reading_at(last, 30_000), reading_at(first, 4_000)], untimed())
  expect report.period == Period { start: first, end: last }
  expect report.sensors[0].totals == totals_of(in_range: 15m, silent: last - first - 15m)
  expect report.sensors[0].extremes == Extremes { lowest: 4_000, highest: 4_000 }
  expect report.reasons == [:silent(1), :out_of_order(1), :stopped_out_of_range(1)]
}

// A reading every ten minutes from `first`.
fn series(first: Moment, temperatures: [i32]) -> List<Reading> {
  List.filled_by(temperatures.size, i => reading_at(first + i * 10m, temperatures[i]))
}

test "a load fails if its clock is reset, which puts its hot readings before the period" {
  readings = series(at(8, 0), [4_000; 6]) + series(Moment.epoch(), [30_000; 60])
  open_ended = inspected(readings, Terms { ..untimed(), start: at(8, 0) })
  expect open_ended.sensors == [figures(totals_of(in_range: 50m + 1us), 4_000, 4_000, [])]
  expect open_ended.reasons == [:out_of_order(1)]
    and inspected(readings).reasons == [:out_of_order(1)]
}

test "a load fails if its clock is put back, so that earlier readings cut its hot ones short" {
  terms = Terms { ..sample_terms(), end: at(14, 0) }
  var readings =
    series(at(8, 0), List.filled_by(42, i => if 18 <= i < 24 { 30_000 } else { 4_000 }))
  on_time = inspected(readings, terms)
  expect on_time.sensors[0].totals == totals_of(in_range: 300m, too_warm: 60m)
  expect on_time.reasons == [:too_warm(1)]

  for edit reading in readings[18..] { reading.time -= 61m }
  report = inspected(readings, terms)
  expect report.sensors[0].totals == totals_of(in_range: 354m, too_warm: 6m)
  expect report.reasons == [:out_of_order(1)]
}

test "equal times are in order, and a microsecond earlier isn't" {
  var readings = six_readings()
  readings.insert(4, reading_at(at(8, 30), 4_000))
  report = inspected(readings)
  expect report.sensors == [figures_of_six()] and report.passes()

  readings[4].time -= 1us
  expect inspected(readings).reasons == [:out_of_order(1)]
}

test "each sensor has its own order, which only matters if it's in the terms" {
  second = List.filled_by(4, i => reading_at(at(8, 15 * i), 4_000, sensor: 2))
  both = sample_terms([chilled(1), chilled(2)])
  expect inspected(six_readings() + second, both).passes()
  expect inspected(six_readings() + second.reversed(), both).reasons == [:out_of_order(2)]

  other = [reading_at(at(8, 10), 4_000, sensor: 9), reading_at(at(8, 0), 4_000, sensor: 9)]
  expect inspected(six_readings() + other).passes()
}

test "only a good reading can be out of order" {
  var (log, seal) = write_log(sample_key(), trip, six_readings())
  log[5].reading.time = at(7, 0)
  report = inspect(sample_key(), trip, log, seal, sample_terms())
  expect report.reasons == [:log_not_clean, :silent(1)]
}

test "a clock that slips back by no more than the gap between readings goes unnoticed" {
  var readings = six_readings()
  slip = each(1us, 10m)
  for edit reading in readings[4..] { reading.time -= slip }
  expect inspected(readings, untimed()).passes()
}

test "so does a clock that stands still, whose readings all tie" {
  stuck = List.filled(60, reading_at(at(8, 10), 30_000))
  readings = [reading_at(at(8, 0), 4_000)] + stuck + [reading_at(at(8, 20), 4_000)]
  report = inspected(readings, untimed())
  expect report.sensors[0].totals == totals_of(in_range: 10m + 1us, too_warm: 10m)
  expect report.passes()
}

test "with no end given, a load fails if it's still hot when the log stops" {
  readings = series(at(8, 0), [4_000, 4_000, 30_000])
  report = inspected(readings, untimed())
  expect report.sensors[0].totals == totals_of(in_range: 20m, too_warm: 1us)
  expect report.reasons == [:stopped_out_of_range(1)]

  tied = inspected(readings + [reading_at(at(8, 20), 4_000)], untimed())
  expect tied.reasons == [:stopped_out_of_range(1)]

  alone = inspected([reading_at(at(8, 0), 30_000)], untimed())
  expect alone.reasons == [:stopped_out_of_range(1)]
}

test "so it does if a sensor is too cold at its own last reading, before the others stop" {
  second = [reading_at(at(8, 0), 4_000, sensor: 2), reading_at(at(8, 15), 1_900, sensor: 2)]
  var terms = untimed([chilled(1), chilled(2)])
  terms.sensors[1].allowances.too_cold = 10m

  report = inspected(series(at(8, 0), [4_000; 3]) + second, terms)
  expect report.sensors[1].totals == totals_of(in_range: 15m, too_cold: 5m + 1us)
  expect report.reasons == [:stopped_out_of_range(2)]
}

test "a load hasn't stopped out of range if it's last seen within its limits, or an end is given" {
  expect inspected(series(at(8, 0), [4_000, 4_000, each(2_000, 8_000)]), untimed()).passes()
  expect inspected(series(at(8, 0), [4_000, 4_000, 30_000, 4_000]), untimed()).passes()

  hot = series(at(8, 0), [4_000, 4_000, 30_000])
  expect inspected(hot, Terms { ..untimed(), end: at(8, 25) }).passes()
}

test "a sensor has stopped out of range even if its last reading is before the period" {
  readings = [reading_at(at(7, 0), 30_000, sensor: 2)] + six_readings()
  report = inspected(readings, Terms { ..untimed([chilled(1), chilled(2)]), start: at(8, 0) })
  expect report.reasons == [:silent(2), :stopped_out_of_range(2)]
}

test "a sensor's reasons come in one order, and it gives none if there's no period" {
  readings = [reading_at(at(8, 40), 30_000), reading_at(at(8, 0), 1_000)]
  var terms = untimed()
  terms.sensors[0].allowances.too_warm = 0s

  report = inspected(readings, terms)
  expect report.sensors[0].totals == totals_of(too_cold: 15m, too_warm: 1us, silent: 25m)
  expect report.reasons
    == [:too_cold(1), :too_warm(1), :silent(1), :out_of_order(1), :stopped_out_of_range(1)]

  expect_no_period(inspected(readings, Terms { ..terms, start: at(9, 0) }))
}

// Sensors 1 and 2, which may each be silent for twenty minutes.
fn patient_terms() -> Terms {
  var terms = untimed([chilled(1), chilled(2)])
  for edit own in terms.sensors { own.allowances.silent = 20m }
  terms
}

test "a sensor that never read fails, even if the period is shorter than its allowance" {
  readings = series(at(8, 0), [4_000, 4_000])
  expect inspected(readings, patient_terms()).reasons == [:silent(2)]
  expect inspected(readings + [reading_at(at(8, 10), 4_000, sensor: 2)], patient_terms()).passes()
}

test "so does every sensor of an empty log, if there's a period" {
  timed = Terms { ..patient_terms(), start: at(8, 0), end: at(8, 20) }
  expect inspected([], timed).reasons == [:silent(1), :silent(2)]
  expect inspected([], patient_terms()).reasons == [:no_period]
}

test "a sensor whose readings all miss the period fails, unless one covers a microsecond of it" {
  var terms = sample_terms()
  terms.sensors[0].allowances.silent = 24h
  expect inspected([reading_at(each(at(7, 45), at(9, 0)), 4_000)], terms).reasons == [:silent(1)]
  expect inspected([reading_at(each(at(7, 45) + 1us, at(9, 0) - 1us), 4_000)], terms).passes()
}

// A log can't tell two probes apart if they share a number, so README.md warns against it.
test "a reading cuts off the one before it, however soon it follows" {
  hot = series(at(8, 0), [30_000; 6])
  report = inspected(hot.flat_map(reading => [reading, reading_at(reading.time + 1us, 4_000)]))
  expect report.sensors[0].totals == totals_of(in_range: 60m - 6us, too_warm: 6us)
  expect report.passes()
}
