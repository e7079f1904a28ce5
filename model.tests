// Compares `inspect` with a slow model, which asks about each microsecond in turn. The model sorts
// no readings and checks no tags, and shares no code with the package.
import ./coldchain {
  Allowances, Extremes, Period, Problem, Reading, Reason, SensorReport, SensorTerms, Stretch, Terms,
  inspect,
}
import ./samples { reading_at, sample_key, totals_of, write_log }

// The temperatures of one sensor's readings that cover an instant.
fn covering(readings: [Reading], reach: Duration, instant: Moment) -> List<i32> {
  readings
    .filter(
      reading => reading.time <= instant < reading.time + reach
        and not readings.any(later => reading.time < later.time <= instant)
    )
    .map(reading => reading.millidegrees)
}

fn problem_of(temperatures: [i32], own: SensorTerms) -> Problem? {
  if temperatures.is_empty() { return :silent }
  if temperatures.filter(it => it < own.lowest).min() is some(lowest) { return :too_cold(lowest) }
  if temperatures.filter(it => it > own.highest).max() is some(highest) {
    return :too_warm(highest)
  }

  none
}

fn model_period(good: [Reading], terms: Terms) -> Period? {
  times = good
    .filter(reading => terms.sensors.any(own => own.sensor == reading.sensor))
    .map(reading => reading.time)

  start = try (terms.start else times.min())
  end = try (terms.end else times.max().map(latest => latest + 1us))
  if end <= start { return none }
  Period { start, end }
}

fn model_sensor(good: [Reading], terms: Terms, own: SensorTerms) -> SensorReport {
  period = model_period(good, terms) else return SensorReport {
    sensor: own.sensor,
    totals: totals_of(),
    extremes: none,
    stretches: [],
  }

  readings = good.filter(reading => reading.sensor == own.sensor)
  var totals = totals_of(), stretches = List<Stretch>(), seen = List<i32>()

  // The start of the run of instants that are all of the latest one's kind, and their temperatures.
  var start = period.start, run = List<i32>()
  for micros in 0..(period.end - period.start).micros() {
    instant = period.start + micros * 1us
    temperatures = covering(readings, terms.reach, instant)
    seen.extend(temperatures)
    run.extend(temperatures)

    kind = kind_of(temperatures, own)
    match kind {
      :in_range => totals.in_range += 1us
      :too_cold => totals.too_cold += 1us
      :too_warm => totals.too_warm += 1us
      :silent => totals.silent += 1us
    }

    end = instant + 1us
    if end == period.end or kind_of(covering(readings, terms.reach, end), own) != kind {
      if problem_of(run, own) is some(problem) { stretches.push(Stretch { start, end, problem }) }
      start = end
      run.clear()
    }
  }

  extremes: Extremes? = if seen.min() is some(lowest) and seen.max() is some(highest) {
    Extremes { lowest, highest }
  } else {
    none
  }

  SensorReport { sensor: own.sensor, totals, extremes, stretches }
}

type Kind = in_range | too_cold | too_warm | silent

fn kind_of(temperatures: [i32], own: SensorTerms) -> Kind {
  match problem_of(temperatures, own) {
    none => :in_range
    some(:too_cold(_)) => :too_cold
    some(:too_warm(_)) => :too_warm
    some(:silent) => :silent
  }
}

fn is_out_of_order(readings: [Reading]) -> Bool {
  for i, reading in readings {
    if readings[..i].any(before => reading.time < before.time) { return true }
  }

  false
}

fn has_stopped_out_of_range(readings: [Reading], own: SensorTerms) -> Bool {
  last = readings.filter(reading => readings.all(other => other.time <= reading.time))
  kind_of(last.map(reading => reading.millidegrees), own) is :too_cold | :too_warm
}

// The numbers are few, so that readings often tie, and meet a limit or an end of the period.
type Tick = Int where -8 <= it <= 8
type Length = Int where 1 <= it <= 10
type Allowed = Int where 0 <= it <= 5
type Degrees = i32 where -3 <= it <= 3
type Sensor = u64 where it <= 3

data Drawn { time: Tick, sensor: Sensor, degrees: Degrees }
data DrawnTerms { sensor: Sensor, limits: (Degrees, Degrees), allowed: (Allowed, Allowed, Allowed) }

// A number picks a position in the log.
type Tampering = untouched | unsealed | cut(u8) | replace(u8, Drawn)

fn moment(tick: Int) -> Moment { Moment.epoch() + tick * 1us }

fn Drawn.reading(self) -> Reading { reading_at(moment(@time), @degrees, @sensor) }

fn DrawnTerms.terms(self) -> SensorTerms {
  (a, b) = @limits
  (cold, warm, silent) = @allowed
  allowances = Allowances { too_cold: cold * 1us, too_warm: warm * 1us, silent: silent * 1us }
  SensorTerms { sensor: @sensor, lowest: min(a, b), highest: max(a, b), allowances }
}

fn expect_same_as_model(readings: [Reading], terms: Terms, tampering: Tampering) {
  (original, seal) = write_log(sample_key(), "load 4411", readings)
  var log = copy original, given = some(seal)
  match tampering {
    :untouched => {}
    :unsealed => given = none
    :cut(pick) => log.truncate(Int(pick) % (log.size + 1))
    :replace(pick, drawn) => if log.size > 0 { log[Int(pick) % log.size].reading = drawn.reading() }
  }

  var same = 0
  while same < log.size and log[same] == original[same] { same += 1 }
  good = readings[..same]

  report = inspect(sample_key(), "load 4411", log, given, terms)
  expect report.period == model_period(good, terms)
  expect report.sensors == terms.sensors.map(own => model_sensor(good, terms, own))

  numbers: List<u64> = [0, 1, 2, 3]
  expect report.not_in_terms == numbers.filter(
    number => good.any(reading => reading.sensor == number)
      and not terms.sensors.any(own => own.sensor == number)
  )

  var reasons = List<Reason>()
  if log != original or given is none { reasons.push(:log_not_clean) }
  if model_period(good, terms) is none { reasons.push(:no_period) }
  for i, own in terms.sensors {
    if model_period(good, terms) is none { break }
    totals = report.sensors[i].totals
    if totals.too_cold > own.allowances.too_cold { reasons.push(:too_cold(own.sensor)) }
    if totals.too_warm > own.allowances.too_warm { reasons.push(:too_warm(own.sensor)) }
    is_always_silent = totals == totals_of(silent: totals.silent)
    if totals.silent > own.allowances.silent or is_always_silent {
      reasons.push(:silent(own.sensor))
    }

    own_readings = good.filter(reading => reading.sensor == own.sensor)
    if is_out_of_order(own_readings) { reasons.push(:out_of_order(own.sensor)) }
    if terms.end is none and has_stopped_out_of_range(own_readings, own) {
      reasons.push(:stopped_out_of_range(own.sensor))
    }
  }

  expect report.reasons == reasons and report.passes() == reasons.is_empty()

  if report.period is some(period) {
    written_in = Terms { ..terms, start: period.start, end: period.end }
    again = inspect(sample_key(), "load 4411", log, given, written_in)
    expect again.verdict == report.verdict and again.period == report.period
    expect again.sensors == report.sensors and again.not_in_terms == report.not_in_terms
    expect again.reasons == reasons.filter(reason => reason is not :stopped_out_of_range(_))
  }
}

// The terms as they are, without a start, without an end, and without either.
fn with_each_time_left_out(terms: Terms) -> List<Terms> {
  [
    terms,
    Terms { ..terms, start: none },
    Terms { ..terms, end: none },
    Terms { ..terms, start: none, end: none },
  ]
}

test "a report is the model's, whatever the readings, the terms and the tampering" (
  readings: List<Drawn>,
  start: Tick,
  length: Length,
  reach: Length,
  first: DrawnTerms,
  others: List<DrawnTerms>,
  tampering: Tampering,
) {
  var sensors: List<SensorTerms> = [first.terms()]
  for other in others {
    if not sensors.any(own => own.sensor == other.sensor) { sensors.push(other.terms()) }
  }

  terms = Terms { start: moment(start), end: moment(start + length), reach: reach * 1us, sensors }
  for paperwork in with_each_time_left_out(terms) {
    expect_same_as_model(readings.map(drawn => drawn.reading()), paperwork, tampering)
  }
}

// This meets every tie and edge of three readings, without relying on the draw.
test "the report on any three readings around a short period is the model's" {
  var choices = List<Reading>()
  for tick in -2..=3 {
    for degrees in [i32(-2), -1, 0, 1, 2] { choices.push(reading_at(moment(tick), degrees)) }
  }

  own = DrawnTerms { sensor: 1, limits: (0, 0), allowed: (1, 1, 1) }.terms()
  timed = Terms { start: moment(0), end: moment(3), reach: each(1us, 2us, 5us), sensors: [own] }
  terms = each(with_each_time_left_out(timed))
  for a in choices {
    for b in choices {
      for c in choices { expect_same_as_model([a, b, c], terms, :untouched) }
    }
  }
}
