// The time over which a load is judged. The terms give it, or the log supplies what they leave out.
import ./coldchain { Entry }
import ./terms as paperwork { SensorTerms, Terms, is_named }

// It runs from `start` up to but not including `end`.
pub data Period { start: Moment, end: Moment } where start < end

// `good` is the entries that the verdict marks good. Returns none if there's no reading to supply a
// missing time, or if the end wouldn't be after the start.
pub fn period_of(terms: Terms, good: [Entry]) -> Period? {
  claim is_period_for(result, terms, good)

  if terms.start is some(start) and terms.end is some(end) { return between(start, end) }

  (earliest, latest) = try earliest_and_latest(terms.sensors, good)

  // The extra microsecond makes the latest reading count. The sum stops at the last Moment.
  between(terms.start else earliest, terms.end else (latest + 1us))
}

fn between(start: Moment, end: Moment) -> Period? {
  if start < end { Period { start, end } } else { none }
}

// Returns none if those sensors have no readings.
fn earliest_and_latest(named: [SensorTerms], entries: [Entry]) -> (Moment, Moment)? {
  claim is_span_of(result, named, entries)

  sensors = Set.of(named.map(own => own.sensor))
  var span: (Moment, Moment)? = none
  for done, entry in entries {
    invariant is_span_of(span, named, entries[..done])

    if not sensors.has(entry.reading.sensor) { continue }
    time = entry.reading.time
    (earliest, latest) = span else (time, time)
    span = (min(earliest, time), max(latest, time))
  }

  span
}

// The claims are written in terms of these definitions, which are never compiled.

// Whether `found` is the period that the terms and the entries give, or none if they give none.
pub spec fn is_period_for(found: Period?, terms: Terms, entries: [Entry]) -> Bool {
  if found is some(period) {
    is_start(period.start, terms, entries) and is_end(period.end, terms, entries)
  } else {
    every start: Moment {
      every end: Moment {
        if is_start(start, terms, entries) and is_end(end, terms, entries) { end <= start }
      }
    }
  }
}

spec fn is_start(start: Moment, terms: Terms, entries: [Entry]) -> Bool {
  if terms.start is some(given) {
    start == given
  } else {
    is_earliest(start, terms.sensors, entries)
  }
}

// It's in microseconds, to spell out that no end is past the last Moment.
spec fn is_end(end: Moment, terms: Terms, entries: [Entry]) -> Bool {
  if terms.end is some(given) {
    end == given
  } else {
    any entry in entries {
      is_latest(entry.reading.time, terms.sensors, entries)
        and end.micros() == min(entry.reading.time.micros() + 1, 1 << 59)
    }
  }
}

spec fn is_span_of(span: (Moment, Moment)?, named: [SensorTerms], entries: [Entry]) -> Bool {
  if span is some((earliest, latest)) {
    is_earliest(earliest, named, entries) and is_latest(latest, named, entries)
  } else {
    every entry in entries { not is_named(named, entry.reading.sensor) }
  }
}

spec fn is_earliest(time: Moment, named: [SensorTerms], entries: [Entry]) -> Bool {
  (any entry in entries {
    is_named(named, entry.reading.sensor) and entry.reading.time == time
  })
    and every entry in entries {
      if is_named(named, entry.reading.sensor) { entry.reading.time >= time }
    }
}

spec fn is_latest(time: Moment, named: [SensorTerms], entries: [Entry]) -> Bool {
  (any entry in entries {
    is_named(named, entry.reading.sensor) and entry.reading.time == time
  })
    and every entry in entries {
      if is_named(named, entry.reading.sensor) { entry.reading.time <= time }
    }
}
