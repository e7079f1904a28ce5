// What a load's report shows when its readings' times are wrong, and what goes unnoticed.
import ./coldchain { Terms, inspect }
import ./sample_loads { figures, figures_of_six, inspected, series, six_readings, trip, untimed }
import ./samples { at, chilled, reading_at, sample_key, sample_terms, totals_of, write_log }

test "a load fails if its clock is reset, which puts its hot readings before the period" {
  readings = series(at(8, 0), [4_000; 6]) + series(Moment.epoch(), [30_000; 60])
  open_ended = inspected(readings, Terms { ..untimed(), start: at(8, 0) })
  expect open_ended.sensors == [figures(totals_of(in_range: 50m + 1us), 4_000, 4_000, [])]
  expect open_ended.reasons == [:out_of_order(1)]
    and inspected(readings).reasons == [:out_of_order(1)]
}

test "a load fails if its clock is put back, so that earlier readings cut its hot ones short" {
  terms = Terms { ..sample_terms(), end: at(14, 0) }
  var readings =
    series(at(8, 0), List.filled_by(42, i => if 18 <= i < 24 { 30_000 } else { 4_000 }))
  on_time = inspected(readings, terms)
  expect on_time.sensors[0].totals == totals_of(in_range: 300m, too_warm: 60m)
  expect on_time.reasons == [:too_warm(1)]

  for edit reading in readings[18..] { reading.time -= 61m }
  report = inspected(readings, terms)
  expect report.sensors[0].totals == totals_of(in_range: 354m, too_warm: 6m)
  expect report.reasons == [:out_of_order(1)]
}

test "equal times are in order, and a microsecond earlier isn't" {
  var readings = six_readings()
  readings.insert(4, reading_at(at(8, 30), 4_000))
  report = inspected(readings)
  expect report.sensors == [figures_of_six()] and report.passes()

  readings[4].time -= 1us
  expect inspected(readings).reasons == [:out_of_order(1)]
}

test "each sensor has its own order, which only matters if it's in the terms" {
  second = List.filled_by(4, i => reading_at(at(8, 15 * i), 4_000, sensor: 2))
  both = sample_terms([chilled(1), chilled(2)])
  expect inspected(six_readings() + second, both).passes()
  expect inspected(six_readings() + second.reversed(), both).reasons == [:out_of_order(2)]

  other = [reading_at(at(8, 10), 4_000, sensor: 9), reading_at(at(8, 0), 4_000, sensor: 9)]
  expect inspected(six_readings() + other).passes()
}

test "only a good reading can be out of order" {
  var (log, seal) = write_log(sample_key(), trip, six_readings())
  log[5].reading.time = at(7, 0)
  report = inspect(sample_key(), trip, log, seal, sample_terms())
  expect report.reasons == [:log_not_clean, :silent(1)]
}

test "a clock that slips back by no more than the gap between readings goes unnoticed" {
  var readings = six_readings()
  slip = each(1us, 10m)
  for edit reading in readings[4..] { reading.time -= slip }
  expect inspected(readings, untimed()).passes()
}

test "a clock that stands still doesn't fail a load, since its readings all tie" {
  stuck = List.filled(60, reading_at(at(8, 10), 30_000))
  readings = [reading_at(at(8, 0), 4_000)] + stuck + [reading_at(at(8, 20), 4_000)]
  report = inspected(readings, untimed())
  expect report.sensors[0].totals == totals_of(in_range: 10m + 1us, too_warm: 10m)
  expect report.passes()
}

// A log can't tell two probes apart if they share a number, so README.md warns against it.
test "a reading cuts off the one before it, however soon it follows" {
  hot = series(at(8, 0), [30_000; 6])
  report = inspected(hot.flat_map(reading => [reading, reading_at(reading.time + 1us, 4_000)]))
  expect report.sensors[0].totals == totals_of(in_range: 60m - 6us, too_warm: 6us)
  expect report.passes()
}
