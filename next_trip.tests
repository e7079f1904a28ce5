// A host that follows README.md's steps for one trip after another, with one safe place.
import ./coldchain { Checkpoint, Entry, Logger, Reading, Seal, resume, verify }
import ./samples { sample_key, sample_readings, write_log }

data Stored { log: List<Entry> = [], seal: Seal? = none }

type PowerCut {}

type Host {
  // The safe place.
  kept: Checkpoint? = none,
  // By the trip's name.
  stored: Map<Text, Stored> = Map(),
  // How many more writes the power lasts for, or none if it doesn't fail.
  writes_left: Size? = none,
  // The seal of each trip that has ended. Only the tests look at this.
  ended: Map<Text, Seal> = Map(),
}

// Each write calls this first, so the power can fail between any two of them.
fn Host.use_power(edit self) {
  left = @writes_left else return
  if left == 0 { fail PowerCut {} }
  @writes_left = left - 1
}

fn Host.keep(edit self, trip: Str, checkpoint: Checkpoint) {
  @use_power()
  @kept = checkpoint
  if checkpoint is :ended(seal) { @ended[trip] = seal }
}

fn Host.store_entry(edit self, trip: Str, entry: Entry) {
  @use_power()
  @stored.get_or_insert(trip, Stored {}).log.push(entry)
}

fn Host.store_seal(edit self, trip: Str, seal: Seal) {
  @use_power()
  @stored.get_or_insert(trip, Stored {}).seal = seal
}

fn Host.stored_for(self, trip: Str) -> Stored { @stored.get(trip) else Stored {} }

// Records the rest of a trip's readings, and ends it.
fn Host.finish(edit self, trip: Str, take logger: Logger, readings: [Reading]) {
  for reading in readings[logger.count..] {
    (entry, checkpoint) = logger.record_with_checkpoint(reading)
    @keep(trip, checkpoint)
    @store_entry(trip, entry)
  }

  (seal, checkpoint) = logger.seal_with_checkpoint()
  @keep(trip, checkpoint)
  @store_seal(trip, seal)
}

fn Host.carry(edit self, load: Str, readings: [Reading]) {
  if @kept is some(checkpoint) {
    match take resume(sample_key(), load, @stored_for(load).log, checkpoint) {
      :carry_on(logger, missing) => {
        if missing is some(entry) { @store_entry(load, entry) }
        return @finish(load, logger, readings)
      }
      :already_ended(seal) => return @store_seal(load, seal)
      :refused => {}
    }
  }

  (logger, checkpoint) = Logger.new_with_checkpoint(sample_key(), load)
  @keep(load, checkpoint)
  @finish(load, logger, readings)
}

// The host starts up, and is told only which load to carry. The power lasts for that many writes.
fn Host.run(edit self, load: Str, readings: [Reading], writes: Size? = none) {
  @writes_left = writes
  @carry(load, readings) catch PowerCut(_) {}
}

// Each trip takes 13 writes, and settling the first before the second takes one more.
test "two loads in a row are clean, whichever write the power fails after" {
  readings = sample_readings(5)
  var host = Host {}
  host.run("load 4411", readings, writes: each(1..=27))
  host.run("load 4412", readings, writes: host.writes_left)

  if not host.ended.has("load 4411") { host.run("load 4411", readings) }
  host.run("load 4412", readings)

  for trip in ["load 4411", "load 4412"] {
    stored = host.stored_for(trip)
    (log, seal) = write_log(sample_key(), trip, readings)
    expect stored == Stored { log, seal }
    expect verify(sample_key(), trip, stored.log, stored.seal).is_clean()
  }
}
