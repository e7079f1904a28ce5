// The time over which a load is judged. The terms give it, or the log supplies what they leave out.
import ./coldchain { Entry }
import ./terms as paperwork { SensorTerms, Terms, is_named }

// It runs from `start` up to but not including `end`.
pub data Period { start: Moment, end: Moment } where start < end

// `good` is the entries that the verdict marks good. Returns none if there's no reading to supply a
// missing time, or if the end wouldn't be after the start.
pub fn period_of(terms: Terms, good: [Entry]) -> Period? {
  claim is_period_for(result, terms, good)

  if terms.start is some(start) and terms.end is some(end) { return between(start, end) }

  (earliest, latest) = try earliest_and_latest(terms.sensors, good)

  // The extra microsecond makes the latest reading count. The sum stops at the last Moment.
  between(terms.start else earliest, terms.end else (latest + 1us))
}

fn between(start: Moment, end: Moment) -> Period? {
  if start < end { Period { start, end } } else { none }
}

// Returns none if those sensors have no readings.
fn earliest_and_latest(named: [SensorTerms], entries: [Entry]) -> (Moment, Moment)? {
  claim is_span_of(result, named, entries)

  sensors = Set.of(named.map(own => own.sensor))
  var span: (Moment, Moment)? = none
  for entry in entries {
    if not sensors.has(entry.reading.sensor) { continue }
    time = entry.reading.time
    (earliest, latest) = span else (time, time)
    span = (min(earliest, time), max(latest, time))
  }

  span
}

// The claims are written in terms of these definitions, which are never compiled.

// Whether `found` runs from the earliest start to the latest end that the terms and the entries
// offer, or is none if they offer no end that's after a start.
pub spec fn is_period_for(found: Period?, terms: Terms, entries: [Entry]) -> Bool {
  if found is some(period) {
    offer_start(terms, entries, period.start)
      and offer_end(terms, entries, period.end)
      and every time: Moment {
        (if offer_start(terms, entries, time) { period.start <= time })
          and if offer_end(terms, entries, time) { time <= period.end }
      }
  } else {
    every start: Moment {
      every end: Moment {
        if offer_start(terms, entries, start) and offer_end(terms, entries, end) { end <= start }
      }
    }
  }
}

spec fn offer_start(terms: Terms, entries: [Entry], start: Moment) -> Bool {
  if terms.start is some(given) { return start == given }
  has_reading_at(start, terms.sensors, entries)
}

// It's in microseconds, to spell out that no end is past the last Moment.
spec fn offer_end(terms: Terms, entries: [Entry], end: Moment) -> Bool {
  if terms.end is some(given) { return end == given }
  any entry in entries {
    is_named(terms.sensors, entry.reading.sensor)
      and end.micros() == min(entry.reading.time.micros() + 1, 1 << 59)
  }
}

spec fn is_span_of(span: (Moment, Moment)?, named: [SensorTerms], entries: [Entry]) -> Bool {
  if span is some((earliest, latest)) {
    has_reading_at(earliest, named, entries)
      and has_reading_at(latest, named, entries)
      and every entry in entries {
        if is_named(named, entry.reading.sensor) { earliest <= entry.reading.time <= latest }
      }
  } else {
    every entry in entries { not is_named(named, entry.reading.sensor) }
  }
}

spec fn has_reading_at(time: Moment, named: [SensorTerms], entries: [Entry]) -> Bool {
  any entry in entries {
    is_named(named, entry.reading.sensor) and entry.reading.time == time
  }
}

// With neither time given, the period holds every reading of the terms' sensors, unless that's at
// the last Moment.
pub proof fn period_holds_reading(found: Period?, terms: Terms, entries: [Entry], at: Size) {
  require terms.start is none, terms.end is none, is_period_for(found, terms, entries)
  require at < entries.size, is_named(terms.sensors, entries[at].reading.sensor)
  require entries[at].reading.time.micros() < 1 << 59

  spec time = entries[at].reading.time

  claim found is some(period) and period.start <= time < period.end

  prove offer_start(terms, entries, time) and offer_end(terms, entries, time + 1us)
}
