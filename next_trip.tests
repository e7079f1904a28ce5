// A host that follows README.md's steps for one trip after another, with one safe place.
import ./coldchain { Checkpoint, Entry, Logger, Reading, Seal, resume, verify }
import ./samples { sample_key, sample_readings, write_log }

data Stored { log: List<Entry> = [], seal: Seal? = none }

data Kept { trip: Text, checkpoint: Checkpoint }

type PowerCut {}

type Host {
  // Which sample key it has.
  key: u8 = 0,
  // The safe place.
  kept: Kept? = none,
  // By the trip's name.
  stored: Map<Text, Stored> = Map(),
  // The seals from checkpoints that were refused.
  set_aside: List<Seal> = [],
  // How many more writes the power lasts for, or none if it doesn't fail.
  writes_left: Size? = none,
  // The seal of each trip that has ended. Only the tests look at this.
  ended: Map<Text, Seal> = Map(),
}

// Each write calls this first, so the power can fail between any two of them.
fn Host.use_power(edit self) {
  left = @writes_left else return
  if left == 0 { fail PowerCut {} }
  @writes_left = left - 1
}

fn Host.keep(edit self, trip: Str, checkpoint: Checkpoint) {
  @use_power()
  @kept = Kept { trip, checkpoint }
  if checkpoint is :ended(seal) { @ended[trip] = seal }
}

fn Host.store_entry(edit self, trip: Str, entry: Entry) {
  @use_power()
  @stored.get_or_insert(trip, Stored {}).log.push(entry)
}

fn Host.store_seal(edit self, trip: Str, seal: Seal) {
  @use_power()
  @stored.get_or_insert(trip, Stored {}).seal = seal
}

fn Host.stored_for(self, trip: Str) -> Stored { @stored.get(trip) else Stored {} }

// Records the rest of a trip's readings, and ends it.
fn Host.finish(edit self, trip: Str, take logger: Logger, readings: [Reading]) {
  for reading in readings[min(logger.count, readings.size)..] {
    (entry, checkpoint) = logger.record_with_checkpoint(reading)
    @keep(trip, checkpoint)
    @store_entry(trip, entry)
  }

  (seal, checkpoint) = logger.seal_with_checkpoint()
  @keep(trip, checkpoint)
  @store_seal(trip, seal)
}

// Deals with the trip that's in the safe place. If it's open, it gets the rest of `readings`.
fn Host.settle(edit self, kept: Kept, readings: [Reading]) {
  Kept { trip, checkpoint } = kept
  match take resume(sample_key(@key), trip, @stored_for(trip).log, checkpoint) {
    :carry_on(logger, missing) => {
      if missing is some(entry) { @store_entry(trip, entry) }
      @finish(trip, logger, readings)
    }
    :already_ended(seal) => @store_seal(trip, seal)
    :refused => if checkpoint is :ended(seal) {
      @use_power()
      @set_aside.push(seal)
    }
  }
}

fn Host.carry(edit self, load: Str, readings: [Reading]) {
  if @kept is some(kept) {
    if kept.trip == load { return @settle(kept, readings) }
    @settle(kept, [])
  }

  (logger, checkpoint) = Logger.new_with_checkpoint(sample_key(@key), load)
  @keep(load, checkpoint)
  @finish(load, logger, readings)
}

// The host starts up, and is told only which load to carry. The power lasts for that many writes.
fn Host.run(edit self, load: Str, readings: [Reading], writes: Size? = none) {
  @writes_left = writes
  @carry(load, readings) catch PowerCut(_) {}
}

fn Host.expect_unbroken(self, trip: Str, readings: [Reading]) {
  stored = @stored_for(trip)
  (log, seal) = write_log(sample_key(), trip, readings)
  expect stored == Stored { log, seal }
  expect verify(sample_key(), trip, stored.log, stored.seal).is_clean()
}

// Each trip takes 13 writes, and settling the first before the second takes one more.
test "two loads in a row are clean, whichever write the power fails after" {
  readings = sample_readings(5)
  var host = Host {}
  host.run("load 4411", readings, writes: each(1..=27))
  host.run("load 4412", readings, writes: host.writes_left)

  if not host.ended.has("load 4411") { host.run("load 4411", readings) }
  host.run("load 4412", readings)

  host.expect_unbroken("load 4411", readings)
  host.expect_unbroken("load 4412", readings)
}

test "a trip that's still open when the next load comes is ended first, with what it recorded" {
  readings = sample_readings(5)
  var host = Host {}
  host.run("load 4411", readings, writes: each(6, 7))
  host.run("load 4412", readings)

  host.expect_unbroken("load 4411", readings[..3])
  host.expect_unbroken("load 4412", readings)
}

// A trip of one reading takes five writes, so the power can fail in it or in settling another.
type Writes = Int where 0 <= it <= 8

// The host is switched on for the same load or the next, or something changes while it's off.
type Step = same_load(Writes) | next_load(Writes) | empty_logs | change_key

fn Host.has_seal(self, trip: Str, seal: Seal) -> Bool {
  @stored_for(trip).seal == seal
    or @kept == Kept { trip, checkpoint: :ended(seal) }
    or @set_aside.has(seal)
}

fn expect_no_seal_lost(steps: [Step]) {
  var host = Host {}, number = 4411
  for step in steps + [Step.next_load(8)] {
    match step {
      :same_load(writes) => host.run("load {number}", sample_readings(1), writes)
      :next_load(writes) => {
        number += 1
        host.run("load {number}", sample_readings(1), writes)
      }
      :empty_logs => for _, edit stored in host.stored { stored.log.clear() }
      :change_key => host.key ^= 1
    }

    for trip, seal in host.ended { expect host.has_seal(trip, seal) }
  }

  // Only a change of key keeps a seal from its own log.
  expect host.set_aside.is_empty() or steps.has(:change_key)

  // The last load had all the power that it needed.
  expect host.stored_for("load {number}").seal is not none
}

test "no mix of power cuts, new loads, edits and new keys loses an ended trip's seal" (
  steps: List<Step>,
) {
  expect_no_seal_lost(steps)
}

// This puts a power cut between every two writes, without relying on the draw.
test "nor does any short mix of them" {
  var choices: List<Step> = [:empty_logs, :change_key]
  for writes in 0..=8 { choices.extend([:same_load(writes), :next_load(writes)]) }
  for a in choices {
    for b in choices {
      for c in choices { expect_no_seal_lost([a, b, c]) }
    }
  }
}
