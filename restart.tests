// What power cuts and edits do to one trip. next_trip.tests goes on from one trip to the next.
import ./coldchain { Checkpoint, Entry, Reading, Seal, inspect, resume, verify }
import ./host as hosts { Host, Kept, Stored, unbroken }
import ./samples {
  at, five_readings, reading_at, sample_key, sample_readings, sample_terms, stretch, totals_of,
}

const trip = "load 4411"

// A host that has started the trip, and has recorded and stored the first `count` of the five.
fn host_after(count: Size) -> Host {
  var host = Host.new()
  host.start_trip(trip)
  for reading in five_readings()[..count] { host.record(reading) }
  host
}

fn Host.checkpoint(self) -> Checkpoint { @kept?.checkpoint else panic("the trip has started") }

// A Resumption can't be compared, since it may hold a logger.
type Answer = carry_on(Entry?) | already_ended(Seal) | refused

// What a restart would be told now.
fn Host.answer(self, first_key_byte: u8 = 0, name: Str = trip) -> Answer {
  match take resume(sample_key(first_key_byte), name, @stored[trip].log, @checkpoint()) {
    :carry_on(_, missing) => :carry_on(missing)
    :already_ended(seal) => :already_ended(seal)
    :refused => :refused
  }
}

test "a trip of five is clean, whichever of its 13 writes the power fails after" {
  writes = each(1..=13)
  var host = host_after(0)
  host.writes_left = writes - 1
  host.finish(five_readings())

  host.restart()
  host.finish(five_readings())
  host.expect_unbroken(trip, five_readings())
}

test "an entry that was recorded but not stored is given back until it's stored" {
  whole = unbroken(trip, five_readings())
  var host = host_after(3)
  host.writes_left = 1
  host.record(five_readings()[3])
  expect host.stored[trip].log.size == 3 and host.answer() == :carry_on(whole.log[3])

  if each(false, true) {
    // The power fails again before the entry is stored, and once more just after.
    host.restart(writes: 0)
    expect host.stored[trip].log.size == 3 and host.answer() == :carry_on(whole.log[3])
    host.restart(writes: 1)
    expect host.stored[trip].log.size == 4 and host.answer() == :carry_on(none)
  }

  host.restart()
  host.finish(five_readings())
  host.expect_unbroken(trip, five_readings())
}

test "a trip that has only started carries on, and can be sealed with no readings" {
  var host = host_after(0)
  expect host.answer() == :carry_on(none)
  host.restart()
  host.end_trip()
  host.expect_unbroken(trip, [])
}

test "the time that the power was off counts as silent, though the log is clean" {
  var host = host_after(0)
  host.writes_left = 5
  for minute in [0, 10, 20] { host.record(reading_at(at(8, minute), 4_000)) }
  expect host.stored[trip].log.size == 2 and host.recorded.size == 3

  host.restart()
  host.record(reading_at(at(8, 50), 4_000))
  host.end_trip()

  Stored { log, seal } = host.stored[trip]
  var terms = sample_terms()
  report = inspect(sample_key(), trip, log, seal, terms)
  expect report.verdict.is_clean() and report.reasons == [:silent(1)]
  expect report.sensors[0].totals == totals_of(in_range: 45m, silent: 15m)
  expect report.sensors[0].stretches == [stretch(35, 50, :silent)]

  terms.sensors[0].allowances.silent = 15m
  expect inspect(sample_key(), trip, log, seal, terms).passes()
}

test "a trip with an empty name carries on, and isn't the trip whose name is a space" {
  var host = Host.new()
  host.writes_left = 1
  host.start_trip("")
  host.restart()
  expect host.open is some((_, logger)) and logger.count == 0 and host.stored[""].log.is_empty()
  host.end_trip()

  Stored { log, seal } = host.stored[""]
  report = inspect(sample_key(), "", log, seal, sample_terms())
  expect report.verdict.is_clean() and report.reasons == [:silent(1)]

  verdict = verify(sample_key(), " ", log, seal)
  expect verdict.ending == :bad_seal and verdict.first_bad is none
}

test "a trip that ended before its seal was stored gets that seal" {
  whole = unbroken(trip, five_readings())
  var host = host_after(5)
  host.writes_left = 1
  host.end_trip()
  expect host.stored[trip].seal is none
  expect host.answer() is :already_ended(seal) and seal == whole.seal
  host.restart()
  host.expect_unbroken(trip, five_readings())
}

test "an open trip is refused unless its log lacks at most the last entry" {
  log = host_after(5).stored[trip].log
  var cooled = copy log, retagged = copy log, last_changed = copy log
  cooled[3].reading.millidegrees = 4_300
  retagged[1].tag ^= 1
  last_changed[4].reading.millidegrees = 4_300

  var host = host_after(5)
  for edited in [log[..3], cooled, retagged, log + [log[4]], cooled[..4], last_changed] {
    host.stored[trip].log = edited
    expect host.answer() == :refused
  }

  host.stored[trip].log = log[..4]
  expect host.answer() == :carry_on(log[4]) and log[4].reading.millidegrees == 4_400
}

// With one reading that isn't stored, or none, the log has no tag to give the mistake away.
test "what was kept for another key or trip is refused, at every point in a trip" {
  var host = host_after(0)
  host.writes_left = each(0..13)
  host.finish(five_readings())
  expect host.answer() != :refused
  expect host.answer(name: "load 4412") == :refused and host.answer(first_key_byte: 1) == :refused
}

test "a checkpoint that no logger made is refused" {
  var host = host_after(each(0..=5))
  last = unbroken(trip, five_readings()).log[4]
  checkpoint = each(
    Checkpoint.started(last.tag),
    :recorded(0, last),
    :recorded(1 << 56, last),
    :recorded(5, Entry { ..last, tag: last.tag ^ 1 }),
    :recorded(5, Entry { ..last, reading: five_readings()[0] }),
    :ended(Seal { count: 5, last_tag: last.tag, tag: last.tag }),
  )

  host.kept = Kept { trip, checkpoint }
  expect host.answer() == :refused
}

test "once a seal has been stored, the trip has ended, wherever the power failed" {
  var host = host_after(5)
  host.writes_left = each(0..=2)
  host.end_trip()

  if host.stored[trip].seal is some(seal) {
    expect host.answer() == :already_ended(seal)
    host.stored[trip].seal = none
    expect host.answer() == :already_ended(seal)

    host.stored[trip].log.truncate(3)
    expect host.answer() == :already_ended(seal)
    host.restart()
    expect verify(sample_key(), trip, host.stored[trip].log, host.stored[trip].seal).ending
      == :truncated(2)
  } else {
    host.restart()
    host.end_trip()
    host.expect_unbroken(trip, five_readings())
  }
}

test "a sealed log that's cut, and has its seal deleted, isn't sealed again after a restart" {
  var host = host_after(0)
  for reading in sample_readings(5) { host.record(reading) }
  host.end_trip()

  host.stored[trip].log.truncate(3)
  host.stored[trip].seal = none
  host.restart()
  host.end_trip()
  expect not host.stored[trip].is_clean(trip)
}

test "a log that's cut in mid-trip isn't clean after a restart" {
  readings = sample_readings(6)
  var host = host_after(0)
  for reading in readings[..5] { host.record(reading) }

  host.stored[trip].log.truncate(3)
  host.restart()
  host.record(readings[5])
  host.end_trip()
  expect not host.stored[trip].is_clean(trip)
}

// How many writes the power lasts for. It's few, so that cuts often fall in a recovery.
type Writes = Int where 0 <= it <= 4

// A u8 picks one of the earlier states of the storage, or a position in the log.
type Step =
  | record(i32)
  | restart
  | restart_briefly(Writes)
  | end_trip
  | cut(u8)
  | set_temperature(u8, i32)
  | flip_tag_bit(u8)
  | repeat(u8)
  | delete_seal
  | restore(u8)

// Takes the steps, and then ends the trip if it can.
fn expect_no_harm_from(steps: [Step]) {
  var host = host_after(0), states: List<Stored> = [Stored {}], first_seal: Seal? = none
  for step in steps + [Step.restart, Step.end_trip] {
    edit stored = host.stored[trip]
    size = stored.log.size
    match step {
      :record(millidegrees) =>
        host.record(Reading { time: Moment.epoch(), sensor: 1, millidegrees })
      :restart => host.restart()
      :restart_briefly(writes) => host.restart(writes)
      :end_trip => host.end_trip()
      :cut(pick) => stored.log.truncate(Int(pick) % (size + 1))
      :set_temperature(pick, millidegrees) => if size > 0 {
        stored.log[Int(pick) % size].reading.millidegrees = millidegrees
      }
      :flip_tag_bit(pick) => if size > 0 { stored.log[Int(pick) % size].tag ^= 1 }
      :repeat(pick) => if size > 0 { stored.log.push(stored.log[Int(pick) % size]) }
      :delete_seal => stored.seal = none
      :restore(pick) => stored = copy states[Int(pick) % states.size]
    }

    states.push(host.stored[trip])
    first_seal = first_seal else host.stored[trip].seal
    expect host.answer() == answer_by_comparison(host)

    // Once anyone could have seen a seal, it's the trip's only one, and the trip is never reopened.
    if first_seal is some(seal) { expect host.answer() == :already_ended(seal) }
  }

  // Whoever edits the storage may show the inspector any state that it has been in.
  for state in states {
    if state.is_clean(trip) {
      expect state.log.map(entry => entry.reading) == host.recorded
    }
  }
}

// The model checks no tags. It compares the log with that of an unbroken trip.
fn answer_by_comparison(host: Host) -> Answer {
  whole = unbroken(trip, host.recorded)
  if host.checkpoint() is :ended(_) and whole.seal is some(seal) { return :already_ended(seal) }
  if host.stored[trip].log == whole.log { return :carry_on(none) }
  if whole.log.last() is some(last) and host.stored[trip].log + [last] == whole.log {
    return :carry_on(last)
  }

  :refused
}

test "no mix of power cuts, restarts and edits makes a wrong log clean, or reopens a trip" (
  steps: List<Step>,
) {
  expect_no_harm_from(steps)
}

// This puts a power cut between every two writes, without relying on the draw.
test "no four power cuts, restarts or edits in a row make a wrong log clean, or reopen a trip" {
  choices: List<Step> = [
    :record(4_100),
    :restart,
    :restart_briefly(0),
    :restart_briefly(1),
    :end_trip,
    :cut(1),
    :set_temperature(1, 0),
    :delete_seal,
  ]

  for a in choices {
    for b in choices {
      for c in choices {
        for d in choices {
          expect_no_harm_from([:record(4_200), :record(11_800), a, b, c, d])
        }
      }
    }
  }
}

test "a trip that nobody edits is clean, however often the host restarts" (restarts: List<Bool>) {
  readings = sample_readings(restarts.size)
  var host = host_after(0)
  for i, reading in readings {
    if restarts[i] { host.restart() }
    host.record(reading)
  }

  host.restart()
  host.end_trip()
  host.expect_unbroken(trip, readings)
  expect host.stored[trip].log.map(entry => entry.reading) == readings
}

test "a trip that nobody edits ends as an unbroken one would, wherever the power fails" (
  readings: List<Reading>,
  cuts: List<Writes>,
) {
  var host = host_after(0)
  for writes in cuts {
    host.restart(writes)
    host.finish(readings)
  }

  host.restart()
  host.finish(readings)
  host.expect_unbroken(trip, readings)
}

test "a trip of ten years is resumed, and an edit to its first reading is refused" {
  readings = sample_readings(10 * 365 * 24 * 12)
  var host = host_after(0)
  for reading in readings { host.record(reading) }

  last = host.stored[trip].log.pop()
  expect host.answer() == :carry_on(last)
  host.stored[trip].log[0].reading.millidegrees += 1
  expect host.answer() == :refused
}
