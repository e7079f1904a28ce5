// What power cuts do to one trip after another, when they share a safe place.
import ./coldchain { Seal, verify }
import ./host as hosts { Host, Kept, Stored }
import ./samples { sample_key, sample_readings }

// Each trip takes 13 writes, and settling the first before the second takes one more.
test "two loads in a row are clean, whichever write the power fails after" {
  readings = sample_readings(5)
  var host = Host.new()
  host.carry("load 4411", readings, writes: each(1..=27))
  host.carry("load 4412", readings, writes: host.writes_left)

  if not host.ended.has("load 4411") { host.carry("load 4411", readings) }
  host.carry("load 4412", readings)

  host.expect_unbroken("load 4411", readings)
  host.expect_unbroken("load 4412", readings)
}

test "a trip that's still open when the next load comes is ended first, with what it recorded" {
  readings = sample_readings(5)
  var host = Host.new()
  host.carry("load 4411", readings, writes: each(6, 7))
  host.carry("load 4412", readings)

  host.expect_unbroken("load 4411", readings[..3])
  host.expect_unbroken("load 4412", readings)
}

test "a host that comes back with another key sets aside the seal that it hadn't stored" {
  var host = Host.new()
  host.carry("load 4411", sample_readings(5), writes: 12)
  host.key = 1
  host.carry("load 4412", sample_readings(5))

  Stored { log, seal } = host.stored["load 4411"]
  expect verify(sample_key(), "load 4411", log, seal).ending == :no_seal
  expect host.set_aside is [spare] and verify(sample_key(), "load 4411", log, spare).is_clean()
}

// A trip of one reading takes five writes, so the power can fail in it or in settling another.
type Writes = Int where 0 <= it <= 8

// The host is switched on for the same load or the next, or something changes while it's off.
type Step = same_load(Writes) | next_load(Writes) | empty_logs | change_key

fn Host.has_seal(self, trip: Str, seal: Seal) -> Bool {
  @stored[trip].seal == seal
    or @kept == Kept { trip, checkpoint: :ended(seal) }
    or @set_aside.has(seal)
}

fn expect_no_seal_lost(steps: [Step]) {
  var host = Host.new(), number = 4411
  for step in steps + [Step.next_load(8)] {
    match step {
      :same_load(writes) => host.carry("load {number}", sample_readings(1), writes)
      :next_load(writes) => {
        number += 1
        host.carry("load {number}", sample_readings(1), writes)
      }
      :empty_logs => for _, edit stored in host.stored { stored.log.clear() }
      :change_key => host.key ^= 1
    }

    for trip, seal in host.ended { expect host.has_seal(trip, seal) }
  }

  // Only a change of key keeps a seal from its own log.
  expect host.set_aside.is_empty() or steps.has(:change_key)

  // The last load had all the power that it needed.
  expect host.stored["load {number}"].seal is not none
}

test "no mix of power cuts, new loads, edits and new keys loses an ended trip's seal" (
  steps: List<Step>,
) {
  expect_no_seal_lost(steps)
}

// This puts a power cut between every two writes, without relying on the draw.
test "no three power cuts, new loads, edits or new keys in a row lose an ended trip's seal" {
  var choices: List<Step> = [:empty_logs, :change_key]
  for writes in 0..=8 { choices.extend([:same_load(writes), :next_load(writes)]) }
  for a in choices {
    for b in choices {
      for c in choices { expect_no_seal_lost([a, b, c]) }
    }
  }
}
