// The time over which a load is judged. The terms give it, or the log supplies what they leave out.
import ./coldchain { Entry }
import ./terms as paperwork { SensorTerms, Terms }

// It runs from `start` up to but not including `end`.
pub data Period { start: Moment, end: Moment } where start < end

// `good` is the entries that the verdict marks good. Returns none if there's no reading to supply a
// missing time, or if the end wouldn't be after the start.
pub fn period_of(terms: Terms, good: [Entry]) -> Period? {
  if terms.start is some(start) and terms.end is some(end) { return between(start, end) }

  (earliest, latest) = try earliest_and_latest(terms.sensors, good)

  // The extra microsecond makes the latest reading count. The sum stops at the last Moment.
  between(terms.start else earliest, terms.end else (latest + 1us))
}

fn between(start: Moment, end: Moment) -> Period? {
  if start < end { Period { start, end } } else { none }
}

// Returns none if those sensors have no readings.
fn earliest_and_latest(named: [SensorTerms], entries: [Entry]) -> (Moment, Moment)? {
  sensors = Set.of(named.map(own => own.sensor))
  var span: (Moment, Moment)? = none
  for entry in entries {
    if not sensors.has(entry.reading.sensor) { continue }
    time = entry.reading.time
    (earliest, latest) = span else (time, time)
    span = (min(earliest, time), max(latest, time))
  }

  span
}
