// Judges a load by the good part of its log. This module never sees the key.
import ./coldchain { Entry }
import ./period as periods { Period, period_of }
import ./reasons as failing { Faults, are_faults_of, faults_in_readings, reasons_to_fail }
import ./sensor as one_sensor { SensorReport, Totals, adds_up, blank_report, is_true_to, judge }
import ./tags { Reading }
import ./terms as paperwork { SensorTerms, Terms, are_distinct, is_named }
import ./verdict as verdicts { Verdict }

// What `inspect` found.
pub type Report {
  pub readonly verdict: Verdict,
  // The period that was judged, whether it was given or found, or none if there's none to judge.
  pub readonly period: Period?,
  // In the terms' order.
  pub readonly sensors: List<SensorReport>,
  // The sensors that have good readings but aren't in the terms, lowest number first.
  pub readonly not_in_terms: List<u64>,
  // Every reason that the load fails: first the log's, then the period's, and then each sensor's.
  pub readonly reasons: List<Reason>,
}

// All but the first two name a sensor.
pub type Reason =
  | log_not_clean
  | no_period
  // It's over that allowance.
  | too_cold(u64)
  | too_warm(u64)
  // It's over that allowance, or is silent for the whole period.
  | silent(u64)
  // One of its readings has an earlier time than one that was recorded before it.
  | out_of_order(u64)
  // The terms give no end, and it was too cold or too warm when it last read.
  | stopped_out_of_range(u64)

// Whether the log is clean, there's a period, and no sensor gives a reason to fail.
pub fn Report.passes(self) -> Bool { @reasons.is_empty() }

// `good` is the entries that the verdict marks good.
pub fn report_on(terms: Terms, verdict: Verdict, good: [Entry]) -> Report {
  proved require are_distinct(terms.sensors)

  period = period_of(terms, good)
  Survey { sensors, faults, not_in_terms } = survey(period, terms.reach, terms.sensors, good)
  reasons = reasons_to_fail(verdict.is_clean(), period is not none, terms.end is not none, faults)
  Report { verdict, period, sensors, not_in_terms, reasons }
}

// The figures and the faults of the sensors in the terms, and the numbers of the others. Each item
// names its own sensor.
data Survey { sensors: List<SensorReport>, faults: List<Faults>, not_in_terms: List<u64> }

fn survey(period: Period?, reach: Duration, named: [SensorTerms], good: [Entry]) -> Survey {
  proved require are_distinct(named)

  claim are_found_in(result.sensors, result.faults, period, reach, named, good)
  claim lists_the_others(result.not_in_terms, named, good)

  var unjudged = readings_by_sensor(good), sensors = List<SensorReport>(), faults = List<Faults>()
  sensors.reserve(named.size)
  faults.reserve(named.size)
  for done, own in named {
    invariant are_found_in(sensors, faults, period, reach, named[..done], good)
    invariant every i in done..named.size {
      (unjudged.get(named[i].sensor) else []) == readings_of(good, named[i].sensor)
    }

    invariant every sensor: u64 {
      unjudged.has(sensor) == (has_read(good, sensor) and not is_named(named[..done], sensor))
    }

    readings = unjudged.swap_remove(own.sensor) else []
    var found = faults_in_readings(readings, own)
    if period is some(judged) {
      report = judge(judged, reach, own, readings)
      found.add_totals(report.totals, own.allowances, judged)
      sensors.push(report)
    } else {
      sensors.push(blank_report(own.sensor))
    }

    faults.push(found)
  }

  Survey { sensors, faults, not_in_terms: unjudged.keys().sorted() }
}

fn readings_by_sensor(entries: [Entry]) -> Map<u64, List<Reading>> {
  claim every sensor: u64 { result.has(sensor) == has_read(entries, sensor) }
  claim every sensor: u64 { (result.get(sensor) else []) == readings_of(entries, sensor) }

  var readings = Map<u64, List<Reading>>()
  for done, entry in entries {
    invariant every sensor: u64 { readings.has(sensor) == has_read(entries[..done], sensor) }
    invariant every sensor: u64 {
      (readings.get(sensor) else []) == readings_of(entries[..done], sensor)
    }

    readings.get_or_insert(entry.reading.sensor, []).push(entry.reading)
  }

  readings
}

// The claims are written in terms of these definitions, which are never compiled.

// Whether each sensor in the terms has the figures and the faults that its own entries give.
spec fn are_found_in(
  sensors: [SensorReport],
  faults: [Faults],
  period: Period?,
  reach: Duration,
  named: [SensorTerms],
  entries: [Entry],
) -> Bool {
  sensors.size == named.size and faults.size == named.size and every i, own in named {
    is_report_on(sensors[i], period, reach, own, entries)
      and are_faults_of(faults[i], own, readings_of(entries, own.sensor), sensors[i].totals, period)
  }
}

// Whether a sensor's figures add up, and are those that its own entries give. With no period,
// it has none.
pub spec fn is_report_on(
  report: SensorReport,
  period: Period?,
  reach: Duration,
  own: SensorTerms,
  entries: [Entry],
) -> Bool {
  report.sensor == own.sensor
    and if period is some(judged) {
      adds_up(report, judged.start, judged.end)
        and (report.extremes is none) == (report.totals.silent == judged.end - judged.start)
        and is_true_to(report, readings_of(entries, own.sensor), judged, reach, own)
    } else {
      report.totals == Totals { in_range: 0s, too_cold: 0s, too_warm: 0s, silent: 0s }
        and report.extremes is none
        and report.stretches.size == 0
    }
}

pub spec fn readings_of(entries: [Entry], sensor: u64) -> [Reading] {
  entries.filter(entry => entry.reading.sensor == sensor).map(entry => entry.reading)
}

// Whether `others` is the sensors that have entries but aren't in the terms, lowest first.
pub spec fn lists_the_others(others: [u64], named: [SensorTerms], entries: [Entry]) -> Bool {
  every i in 1..others.size { others[i - 1] < others[i] } and every sensor: u64 {
    others.has(sensor) == (has_read(entries, sensor) and not is_named(named, sensor))
  }
}

spec fn has_read(entries: [Entry], sensor: u64) -> Bool {
  any entry in entries { entry.reading.sensor == sensor }
}
