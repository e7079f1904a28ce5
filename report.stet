// Judges a load by the good part of its log. This module never sees the key.
import ./coldchain { Entry, Verdict }
import ./sensor as one_sensor { SensorReport, judge }
import ./tags { Reading }
import ./terms as paperwork { SensorTerms, Terms }

// What `inspect` found.
pub type Report {
  pub readonly verdict: Verdict,
  // In the terms' order.
  pub readonly sensors: List<SensorReport>,
  // The sensors that have good readings but aren't in the terms, lowest number first.
  pub readonly not_in_terms: List<u64>,
  // Every reason that the load fails: first the log's, and then each sensor's.
  pub readonly reasons: List<Reason>,
}

// The last three name a sensor that's over that allowance.
pub type Reason = log_not_clean | too_cold(u64) | too_warm(u64) | silent(u64)

// Whether the log is clean and no sensor is over an allowance.
pub fn Report.passes(self) -> Bool { @reasons.is_empty() }

// `good` is the entries that the verdict marks good.
pub fn report_on(terms: Terms, verdict: Verdict, good: [Entry]) -> Report {
  var unjudged = readings_by_sensor(good), sensors = List<SensorReport>()
  var reasons: List<Reason> = if verdict.is_clean() { [] } else { [:log_not_clean] }
  for own in terms.sensors {
    report = judge(terms, own, unjudged.swap_remove(own.sensor) else [])
    add_reasons(edit reasons, own, report)
    sensors.push(report)
  }

  Report { verdict, sensors, not_in_terms: unjudged.keys().sorted(), reasons }
}

fn readings_by_sensor(entries: [Entry]) -> Map<u64, List<Reading>> {
  var readings = Map<u64, List<Reading>>()
  for entry in entries {
    readings.get_or_insert(entry.reading.sensor, []).push(entry.reading)
  }

  readings
}

fn add_reasons(edit reasons: List<Reason>, own: SensorTerms, report: SensorReport) {
  if report.totals.too_cold > own.allowances.too_cold { reasons.push(:too_cold(own.sensor)) }
  if report.totals.too_warm > own.allowances.too_warm { reasons.push(:too_warm(own.sensor)) }
  if report.totals.silent > own.allowances.silent { reasons.push(:silent(own.sensor)) }
}
