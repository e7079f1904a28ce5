// Judges a load by the good part of its log. This module never sees the key.
import ./coldchain { Entry, Verdict }
import ./course { Course, course_of, is_course_of }
import ./period as periods { Period, period_of }
import ./sensor as one_sensor { SensorReport, Totals, adds_up, blank_report, is_true_to, judge }
import ./tags { Reading }
import ./terms as paperwork { Allowances, SensorTerms, Terms, are_distinct, is_named }

// What `inspect` found.
pub type Report {
  pub readonly verdict: Verdict,
  // The period that was judged, whether it was given or found, or none if there's none to judge.
  pub readonly period: Period?,
  // In the terms' order.
  pub readonly sensors: List<SensorReport>,
  // The sensors that have good readings but aren't in the terms, lowest number first.
  pub readonly not_in_terms: List<u64>,
  // Every reason that the load fails: first the log's, then the period's, and then each sensor's.
  pub readonly reasons: List<Reason>,
}

// All but the first two name a sensor.
pub type Reason =
  | log_not_clean
  | no_period
  // It's over that allowance.
  | too_cold(u64)
  | too_warm(u64)
  // It's over that allowance, or is silent for the whole period.
  | silent(u64)
  // One of its readings has an earlier time than one that was recorded before it.
  | out_of_order(u64)
  // The terms give no end, and it was too cold or too warm when it last read.
  | stopped_out_of_range(u64)

// Whether the log is clean, there's a period, and no sensor gives a reason to fail.
pub fn Report.passes(self) -> Bool { @reasons.is_empty() }

// `good` is the entries that the verdict marks good.
pub fn report_on(terms: Terms, verdict: Verdict, good: [Entry]) -> Report {
  proved require are_distinct(terms.sensors)

  period = period_of(terms, good)
  (sensors, courses, not_in_terms) = survey(period, terms.reach, terms.sensors, good)
  var reasons = reasons_to_fail(terms.sensors, verdict, period, sensors, courses)

  // An end that's given settles how long a last reading counts for, so the allowances can judge it.
  if terms.end is not none {
    reasons.retain(reason => reason is not :stopped_out_of_range(_))
  }

  Report { verdict, period, sensors, not_in_terms, reasons }
}

// Returns the report and the course of each sensor that's in the terms, and the numbers of the
// others.
fn survey(
  period: Period?,
  reach: Duration,
  named: [SensorTerms],
  good: [Entry],
) -> (List<SensorReport>, List<Course>, List<u64>) {
  proved require are_distinct(named)

  claim result.0.size == named.size and result.1.size == named.size
  claim every i, own in named { is_report_on(result.0[i], period, reach, own, good) }
  claim every i, own in named {
    is_course_of(result.1[i], readings_of(good, own.sensor), own)
  }

  claim lists_the_others(result.2, named, good)

  var unjudged = readings_by_sensor(good), sensors = List<SensorReport>(), courses = List<Course>()
  for done, own in named {
    invariant sensors.size == done and courses.size == done
    invariant every i in 0..done {
      is_course_of(courses[i], readings_of(good, named[i].sensor), named[i])
    }

    invariant every i in 0..done { is_report_on(sensors[i], period, reach, named[i], good) }
    invariant every i in done..named.size {
      (unjudged.get(named[i].sensor) else []) == readings_of(good, named[i].sensor)
    }

    invariant every sensor: u64 {
      unjudged.has(sensor) == (has_read(good, sensor) and not is_named(named[..done], sensor))
    }

    readings = unjudged.swap_remove(own.sensor) else []
    courses.push(course_of(readings, own))
    sensors.push(match period {
      some(judged) => judge(judged, reach, own, readings)
      none => blank_report(own.sensor)
    })
  }

  (sensors, courses, unjudged.keys().sorted())
}

fn readings_by_sensor(entries: [Entry]) -> Map<u64, List<Reading>> {
  claim every sensor: u64 { result.has(sensor) == has_read(entries, sensor) }
  claim every sensor: u64 { (result.get(sensor) else []) == readings_of(entries, sensor) }

  var readings = Map<u64, List<Reading>>()
  for done, entry in entries {
    invariant every sensor: u64 { readings.has(sensor) == has_read(entries[..done], sensor) }
    invariant every sensor: u64 {
      (readings.get(sensor) else []) == readings_of(entries[..done], sensor)
    }

    readings.get_or_insert(entry.reading.sensor, []).push(entry.reading)
  }

  readings
}

fn reasons_to_fail(
  named: [SensorTerms],
  verdict: Verdict,
  period: Period?,
  sensors: [SensorReport],
  courses: [Course],
) -> List<Reason> {
  proved require sensors.size == named.size, courses.size == named.size

  spec is_sound = verdict.is_clean() and period is some(whole) and every i, own in named {
    is_allowed(sensors[i].totals, own.allowances, whole) and not courses[i].is_out_of_order
  }

  claim is_sound == every reason in result { reason is :stopped_out_of_range(_) }
  claim result.is_empty() == (is_sound and every course in courses { not course.ends_out_of_range })

  var reasons: List<Reason> = if verdict.is_clean() { [] } else { [:log_not_clean] }
  judged = period else return reasons + [:no_period]
  for done, own in named {
    totals = sensors[done].totals
    if totals.too_cold > own.allowances.too_cold { reasons.push(:too_cold(own.sensor)) }
    if totals.too_warm > own.allowances.too_warm { reasons.push(:too_warm(own.sensor)) }
    if totals.silent > own.allowances.silent or totals.silent == judged.end - judged.start {
      reasons.push(:silent(own.sensor))
    }

    if courses[done].is_out_of_order { reasons.push(:out_of_order(own.sensor)) }
    if courses[done].ends_out_of_range { reasons.push(:stopped_out_of_range(own.sensor)) }
  }

  reasons
}

// The claims are written in terms of these definitions, which are never compiled.

// Whether a sensor's figures add up, and are those that its own entries give. With no period,
// it has none.
pub spec fn is_report_on(
  report: SensorReport,
  period: Period?,
  reach: Duration,
  own: SensorTerms,
  entries: [Entry],
) -> Bool {
  report.sensor == own.sensor
    and if period is some(judged) {
      adds_up(report, judged.start, judged.end)
        and (report.extremes is none) == (report.totals.silent == judged.end - judged.start)
        and is_true_to(report, readings_of(entries, own.sensor), judged, reach, own)
    } else {
      report.totals == Totals { in_range: 0s, too_cold: 0s, too_warm: 0s, silent: 0s }
        and report.extremes is none
        and report.stretches.size == 0
    }
}

pub spec fn readings_of(entries: [Entry], sensor: u64) -> [Reading] {
  entries.filter(entry => entry.reading.sensor == sensor).map(entry => entry.reading)
}

// No allowance covers silence for the whole period.
pub spec fn is_allowed(totals: Totals, allowances: Allowances, period: Period) -> Bool {
  totals.too_cold <= allowances.too_cold
    and totals.too_warm <= allowances.too_warm
    and totals.silent <= allowances.silent
    and totals.silent.micros() != period.end.micros() - period.start.micros()
}

// Whether `others` is the sensors that have entries but aren't in the terms, lowest first.
pub spec fn lists_the_others(others: [u64], named: [SensorTerms], entries: [Entry]) -> Bool {
  every i in 1..others.size { others[i - 1] < others[i] } and every sensor: u64 {
    others.has(sensor) == (has_read(entries, sensor) and not is_named(named, sensor))
  }
}

spec fn has_read(entries: [Entry], sensor: u64) -> Bool {
  any entry in entries { entry.reading.sensor == sensor }
}
