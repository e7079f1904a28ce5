// A host that follows README.md's steps for carrying on with a trip after a restart.
import ./coldchain { Entry, Logger, Reading, Seal, verify }
import ./samples { sample_key, sample_readings }

const trip = "truck 7"

// What anyone may edit.
data Stored { log: List<Entry> = [], seal: Seal? = none }

// It has no logger once the trip has ended, or couldn't be resumed.
type Host { logger: Logger?, stored: Stored }

fn Host.new() -> Host {
  Host { logger: Logger.new(sample_key(), trip), stored: Stored {} }
}

fn Host.record(edit self, reading: Reading) {
  if edit @logger is some(logger) {
    @stored.log.push(Entry { reading, tag: logger.record(reading) })
  }
}

fn Host.end_trip(edit self) {
  logger = @logger.take() else return
  @stored.seal = logger.seal()
}

fn Host.restart(edit self) {
  @logger = none
  if @stored.seal is not none { return }
  var logger = Logger.new(sample_key(), trip)
  for entry in @stored.log {
    if logger.record(entry.reading) != entry.tag { return }
  }

  @logger = logger
}

fn Stored.is_clean(self) -> Bool { verify(sample_key(), trip, @log, @seal).is_clean() }

test "a sealed log that's cut, and has its seal deleted, isn't sealed again after a restart" {
  var host = Host.new()
  for reading in sample_readings(5) { host.record(reading) }
  host.end_trip()

  host.stored.log.truncate(3)
  host.stored.seal = none
  host.restart()
  host.end_trip()
  expect not host.stored.is_clean()
}

test "a log that's cut in mid-trip isn't clean after a restart" {
  readings = sample_readings(6)
  var host = Host.new()
  for reading in readings[..5] { host.record(reading) }

  host.stored.log.truncate(3)
  host.restart()
  host.record(readings[5])
  host.end_trip()
  expect not host.stored.is_clean()
}
