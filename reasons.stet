// Why a load fails.
import ./period as periods { Period }
import ./report as reports { Reason }
import ./sensor as one_sensor { Totals }
import ./tags { Reading }
import ./terms as paperwork { Allowances, SensorTerms }

// What counts against one sensor in the terms.
pub data Faults {
  sensor: u64,
  is_too_cold: Bool = false,
  is_too_warm: Bool = false,
  is_silent: Bool = false,
  is_out_of_order: Bool,
  has_stopped_out_of_range: Bool,
}

// Returns the faults that a sensor's good readings show, wherever the period falls.
pub fn faults_in_readings(readings: [Reading], own: SensorTerms) -> Faults {
  Faults {
    sensor: own.sensor,
    is_out_of_order: is_out_of_order(readings),
    has_stopped_out_of_range: has_stopped_out_of_range(readings, own),
  }
}

// Adds the faults that a sensor's totals show.
pub fn Faults.add_totals(edit self, totals: Totals, allowances: Allowances, period: Period) {
  @is_too_cold = totals.too_cold > allowances.too_cold
  @is_too_warm = totals.too_warm > allowances.too_warm
  @is_silent = totals.silent > allowances.silent or totals.silent == period.end - period.start
}

// Returns every reason: first the log's, then the period's, and then each sensor's.
pub fn reasons_to_fail(
  is_clean: Bool,
  has_period: Bool,
  is_end_given: Bool,
  sensors: [Faults],
) -> List<Reason> {
  claim result == reasons_for(is_clean, has_period, is_end_given, sensors)
  claim result.is_empty()
    == (is_clean and has_period and every faults in sensors {
      not (faults.is_too_cold or faults.is_too_warm or faults.is_silent or faults.is_out_of_order)
        and (is_end_given or not faults.has_stopped_out_of_range)
    })

  var reasons: List<Reason> = if is_clean { [] } else { [:log_not_clean] }
  if not has_period { return reasons + [:no_period] }
  for done, faults in sensors {
    invariant reasons == reasons_for(is_clean, has_period, is_end_given, sensors[..done])

    add_reasons(edit reasons, faults, is_end_given)
  }

  reasons
}

fn add_reasons(edit reasons: List<Reason>, faults: Faults, is_end_given: Bool) {
  claim reasons == old reasons + reasons_from(faults, is_end_given)

  if faults.is_too_cold { reasons.push(:too_cold(faults.sensor)) }
  if faults.is_too_warm { reasons.push(:too_warm(faults.sensor)) }
  if faults.is_silent { reasons.push(:silent(faults.sensor)) }
  if faults.is_out_of_order { reasons.push(:out_of_order(faults.sensor)) }

  // An end that's given settles how long a last reading counts for, so the allowances can judge it.
  if faults.has_stopped_out_of_range and not is_end_given {
    reasons.push(:stopped_out_of_range(faults.sensor))
  }
}

// `readings` are in the order they were recorded. A log can't tell a late reading from a clock that
// went back, which can hide an excursion.
fn is_out_of_order(readings: [Reading]) -> Bool {
  claim result == out_of_order(readings)

  for i in 1..readings.size {
    if readings[i].time < readings[i - 1].time { return true }
  }

  false
}

// Whether any reading at the latest time is too cold or too warm.
fn has_stopped_out_of_range(readings: [Reading], own: SensorTerms) -> Bool {
  claim result == stopped_out_of_range(readings, own)

  latest = readings.max_by(reading => reading.time) else return false
  readings.any(
    reading => reading.time == latest.time
      and (reading.millidegrees < own.lowest or reading.millidegrees > own.highest)
  )
}

// The claims are written in terms of these definitions, which are never compiled.

// No allowance covers silence for the whole period.
pub spec fn is_allowed(totals: Totals, allowances: Allowances, period: Period) -> Bool {
  totals.too_cold <= allowances.too_cold
    and totals.too_warm <= allowances.too_warm
    and totals.silent <= allowances.silent
    and totals.silent.micros() != period.end.micros() - period.start.micros()
}

pub spec fn out_of_order(readings: [Reading]) -> Bool {
  any later in 0..readings.size {
    any earlier in 0..later { readings[later].time < readings[earlier].time }
  }
}

// Whether a reading is outside the limits, and there's none with a later time.
pub spec fn stopped_out_of_range(readings: [Reading], own: SensorTerms) -> Bool {
  any it in readings {
    not (own.lowest <= it.millidegrees <= own.highest)
      and every other in readings { other.time <= it.time }
  }
}

// Whether a sensor's faults are those that its readings and its totals give.
pub spec fn are_faults_of(
  faults: Faults,
  own: SensorTerms,
  readings: [Reading],
  totals: Totals,
  period: Period?,
) -> Bool {
  faults.is_out_of_order == out_of_order(readings)
    and faults.has_stopped_out_of_range == stopped_out_of_range(readings, own)
    and if period is some(judged) {
      is_allowed(totals, own.allowances, judged)
        == not (faults.is_too_cold or faults.is_too_warm or faults.is_silent)
    }
}

// Every reason, in order.
spec fn reasons_for(
  is_clean: Bool,
  has_period: Bool,
  is_end_given: Bool,
  sensors: [Faults],
) -> [Reason] {
  of_sensors = sensors.flat_map(faults => reasons_from(faults, is_end_given))
  only_if(not is_clean, :log_not_clean) + if has_period { of_sensors } else { [:no_period] }
}

spec fn reasons_from(faults: Faults, is_end_given: Bool) -> [Reason] {
  sensor = faults.sensor
  only_if(faults.is_too_cold, :too_cold(sensor))
    + only_if(faults.is_too_warm, :too_warm(sensor))
    + only_if(faults.is_silent, :silent(sensor))
    + only_if(faults.is_out_of_order, :out_of_order(sensor))
    + only_if(faults.has_stopped_out_of_range and not is_end_given, :stopped_out_of_range(sensor))
}

spec fn only_if(applies: Bool, reason: Reason) -> [Reason] {
  if applies { [reason] } else { [] }
}

// Giving an end takes away the reasons for having stopped out of range, and changes no other.
// The law found_period_is_as_if_given rests on this.
pub proof fn end_changes_no_other_reason(is_clean: Bool, has_period: Bool, sensors: [Faults]) {
  about reasons_for(is_clean, has_period, true, sensors)

  decreases sensors.size

  claim reasons_for(is_clean, has_period, true, sensors)
    == reasons_for(is_clean, has_period, false, sensors)
      .filter(reason => reason is not :stopped_out_of_range(_))

  if sensors.size > 0 {
    end_changes_no_other_reason(is_clean, has_period, sensors[..sensors.size - 1])
  }
}
