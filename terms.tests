import ./sample_loads { inspected, untimed }
import ./samples { at, chilled, sample_terms }

fn with_limits(sensor: u64, lowest: i32, highest: i32) -> SensorTerms {
  SensorTerms { ..chilled(sensor), lowest, highest }
}

fn with_allowances(
  sensor: u64,
  too_cold: Duration,
  too_warm: Duration,
  silent: Duration,
) -> SensorTerms {
  SensorTerms { ..chilled(sensor), allowances: Allowances { too_cold, too_warm, silent } }
}

test "each fault in the terms has its own reason" {
  sound = sample_terms()
  expect refusal(Terms { ..sound, end: each(at(8, 0), at(7, 0)) }) == :end_not_after_start
  expect refusal(Terms { ..sound, reach: each(0s, -1us) }) == :reach_not_above_zero
  expect refusal(sample_terms([])) == :no_sensors
  expect refusal(sample_terms([chilled(1), chilled(2), chilled(1)])) == :sensor_named_twice(1)
  expect refusal(sample_terms([with_limits(1, 8_000, 2_000)])) == :lowest_above_highest(1)

  (too_cold, too_warm, silent) = each((-1m, 0s, 0s), (0s, -1m, 0s), (0s, 0s, -1us))
  expect refusal(sample_terms([with_allowances(1, too_cold, too_warm, silent)]))
    == :negative_allowance(1)
}

test "the narrowest terms are accepted" {
  expect refusal(sample_terms([with_limits(1, 4_000, 4_000)])) is none
  expect refusal(sample_terms([with_allowances(1, 0s, 0s, 0s)])) is none
  expect refusal(Terms { ..sample_terms(), end: at(8, 0) + 1us, reach: 1us }) is none
}

test "terms that leave out a time are refused for anything but their period" {
  terms =
    each(untimed(), Terms { ..untimed(), start: at(8, 0) }, Terms { ..untimed(), end: at(8, 0) })
  expect refusal(terms) is none
  expect refusal(Terms { ..terms, reach: 0s }) == :reach_not_above_zero
  expect refusal(Terms { ..terms, sensors: [] }) == :no_sensors
}

test "of several faults, the reason is the first kind, whichever sensor has it" {
  expect refusal(Terms { ..sample_terms([]), end: at(8, 0), reach: 0s }) == :end_not_after_start
  expect refusal(Terms { ..sample_terms([]), reach: 0s }) == :reach_not_above_zero

  sensors = [with_allowances(1, -1m, 0s, 0s), with_limits(2, 8_000, 2_000), chilled(3), chilled(3)]
  expect refusal(sample_terms(sensors)) == :sensor_named_twice(3)
  expect refusal(sample_terms(sensors[..3])) == :lowest_above_highest(2)
}

test "of several sensors with the same fault, the one that's met first is named" {
  expect refusal(sample_terms([chilled(1), chilled(2), chilled(2), chilled(1)]))
    == :sensor_named_twice(2)
  expect refusal(sample_terms([with_limits(2, 1, 0), with_limits(1, 1, 0)]))
    == :lowest_above_highest(2)
  expect refusal(sample_terms([with_allowances(2, 0s, 0s, -1m), with_allowances(1, -1m, 0s, 0s)]))
    == :negative_allowance(2)
}

test "bad terms are refused with their reason" {
  sound = sample_terms()
  limits = SensorTerms { ..chilled(1), lowest: 8_000, highest: 2_000 }
  allowances = Allowances { ..chilled(1).allowances, silent: -1m }
  expect inspected([], Terms { ..sound, end: at(8, 0) }) fails :end_not_after_start
  expect inspected([], Terms { ..sound, reach: 0s }) fails :reach_not_above_zero
  expect inspected([], Terms { ..untimed(), reach: 0s }) fails :reach_not_above_zero
  expect inspected([], sample_terms([])) fails :no_sensors
  expect inspected([], sample_terms([chilled(1), chilled(1)])) fails :sensor_named_twice(1)
  expect inspected([], sample_terms([limits])) fails :lowest_above_highest(1)
  expect inspected([], sample_terms([
    SensorTerms { ..chilled(1), allowances },
  ])) fails :negative_allowance(1)
  expect inspected([], Terms { ..sample_terms([]), reach: 0s }) fails :reach_not_above_zero
}

test "a refusal says what's wrong" {
  reasons: List<BadTerms> = [
    :end_not_after_start,
    :reach_not_above_zero,
    :no_sensors,
    :sensor_named_twice(3),
    :lowest_above_highest(4),
    :negative_allowance(5),
  ]

  expect reasons.map(reason => "{reason}") == [
    "the period's end isn't after its start",
    "the reach isn't above zero",
    "the terms name no sensor",
    "sensor 3 is named twice",
    "sensor 4's lowest temperature is above its highest",
    "sensor 5 has a negative allowance",
  ]
}
