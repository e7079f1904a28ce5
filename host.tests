// A logger's host that follows README.md's steps for a restart, and whose power can be cut.
import ./coldchain { Checkpoint, Entry, Logger, Reading, Seal, resume, verify }
import ./samples { sample_key, write_log }

// What anyone may edit.
pub data Stored { log: List<Entry> = [], seal: Seal? = none }

// What's in the safe place, which only the host can change.
pub data Kept { trip: Text, checkpoint: Checkpoint }

pub type Host {
  // Which sample key it has.
  pub key: u8 = 0,
  pub kept: Kept? = none,
  // By the trip's name.
  pub stored: Map<Text, Stored> = Map(),
  // The seals from checkpoints that were refused.
  pub readonly set_aside: List<Seal> = [],
  // The open trip's name and logger, which a restart loses.
  pub readonly open: (Text, Logger)? = none,
  // How many more writes the power lasts for, or none if it doesn't fail.
  pub writes_left: Size? = none,
  // The latest trip's recorded readings, and each ended trip's seal. No step depends on these.
  pub readonly recorded: List<Reading> = [],
  pub readonly ended: Map<Text, Seal> = Map(),
}

pub fn Host.new() -> Host { Host {} }

pub fn Host.start_trip(edit self, trip: Str) {
  (logger, checkpoint) = Logger.new_with_checkpoint(sample_key(@key), trip)
  if not @has_power_to_write() { return }
  @kept = Kept { trip, checkpoint }
  @recorded = []
  if not @stored.has(trip) { @stored[trip] = Stored {} }
  @open = (copy trip, logger)
}

// This does nothing if no trip is open.
pub fn Host.record(edit self, reading: Reading) {
  var (trip, logger) = @open.take() else return
  (entry, checkpoint) = logger.record_with_checkpoint(reading)

  if not @has_power_to_write() { return }
  @kept = Kept { trip, checkpoint }
  @recorded.push(reading)

  if not @has_power_to_write() { return }
  @stored[trip].log.push(entry)
  @open = (trip, logger)
}

// This does nothing if no trip is open.
pub fn Host.end_trip(edit self) {
  (trip, logger) = @open.take() else return
  (seal, checkpoint) = logger.seal_with_checkpoint()

  if not @has_power_to_write() { return }
  @kept = Kept { trip, checkpoint }
  @ended[trip] = seal

  if not @has_power_to_write() { return }
  @stored[trip].seal = seal
}

// The power comes back, for good or for that many writes, and the host resumes the trip that's in
// the safe place.
pub fn Host.restart(edit self, writes: Size? = none) {
  @writes_left = writes
  @open = none
  Kept { trip, checkpoint } = copy @kept else return
  match take resume(sample_key(@key), trip, @stored[trip].log, checkpoint) {
    :carry_on(logger, missing) => {
      expect logger.count == @recorded.size
      if missing is some(entry) {
        if not @has_power_to_write() { return }
        @stored[trip].log.push(entry)
      }

      @open = (trip, logger)
    }
    :already_ended(seal) => if @has_power_to_write() { @stored[trip].seal = seal }
    :refused => if checkpoint is :ended(seal) and @has_power_to_write() { @set_aside.push(seal) }
  }
}

// Records the rest of the open trip's readings and ends it, or gets as far as it can.
pub fn Host.finish(edit self, readings: [Reading]) {
  (_, logger) = @open else return
  for reading in readings[logger.count..] { @record(reading) }
  @end_trip()
}

// The host is switched on, and is told only which load to carry. It settles any other trip first.
pub fn Host.carry(edit self, load: Str, readings: [Reading], writes: Size? = none) {
  @restart(writes)
  if not (@kept is some(kept) and kept.trip == load) {
    @end_trip()
    @start_trip(load)
  }

  @finish(readings)
}

// Each write asks this first, so the power can fail between any two of them. It then stays off
// until a restart.
fn Host.has_power_to_write(edit self) -> Bool {
  left = @writes_left else return true
  if left == 0 { return false }
  @writes_left = left - 1
  true
}

// What's stored for a trip with no power cut.
pub fn unbroken(trip: Str, readings: [Reading]) -> Stored {
  (log, seal) = write_log(sample_key(), trip, readings)
  Stored { log, seal }
}

pub fn Stored.is_clean(self, trip: Str) -> Bool {
  verify(sample_key(), trip, @log, @seal).is_clean()
}

pub fn Host.expect_unbroken(self, trip: Str, readings: [Reading]) {
  expect @stored[trip] == unbroken(trip, readings) and @stored[trip].is_clean(trip)
}
