// Logs a trip on which the fridge warms up, and inspects the log after each of several cover-ups.
import coldchain { Ending, Entry, Key, Logger, Reading, Seal }
import json { Json }

const trip = "truck 7, consignment 4411"

// The package leaves storage to its host. This one keeps a trip as JSON.
data StoredTrip { log: List<Entry>, seal: Seal? }

StoredTrip is Json

// The logger's side.
fn log_trip(key: Key, temperatures: [i32]) -> Text {
  var logger = Logger.new(key, trip), log = List<Entry>()
  var time = Moment.from_seconds(1_800_000_000)
  for millidegrees in temperatures {
    reading = Reading { time, sensor: 1, millidegrees }
    log.push(Entry { reading, tag: logger.record(reading) })
    time += 5m
  }

  json.encode(StoredTrip { log, seal: logger.seal() })
}

// The inspector's side. The trip's name comes from the paperwork, and not from the log.
fn inspect(title: Str, key: Key, stored: StoredTrip) {
  verdict = coldchain.verify(key, trip, stored.log, stored.seal)
  Console.print("{title}: {if verdict.is_clean() { "clean" } else { "NOT CLEAN" }}")
  statuses = List.filled_by(stored.log.size, position => verdict.status(position).name)
  Console.print("  readings: {statuses.join(" ")}")
  Console.print("  ending:   {describe(verdict.ending)}")
}

fn describe(ending: Ending) -> Text {
  match ending {
    :complete => "as sealed"
    :truncated(missing) => "{missing.with_noun("reading", "readings")} missing"
    :overlong(extra) => "{extra.with_noun("reading", "readings")} too many"
    :wrong_last_tag => "the last tag isn't the sealed one"
    :bad_seal => "the seal doesn't fit, so readings may be missing"
    :no_seal => "no seal, so readings may be missing"
  }
}

fn main() {
  // A real logger and its inspector would each load these bytes from their own secret storage.
  key = Key.new(Random.bytes(16))
  stored = json.decode<StoredTrip>(log_trip(key, [4_100, 4_300, 4_200, 11_800, 12_400]))
  inspect("Untouched", key, stored)

  var edited = copy stored
  edited.log[3].reading.millidegrees = 4_200
  inspect("A warm reading is edited", key, edited)

  var cut = copy stored
  cut.log.truncate(3)
  inspect("The warm readings are cut off", key, cut)

  if edit cut.seal is some(seal) { seal = Seal { ..seal, count: 3, last_tag: cut.log[2].tag } }
  inspect("The seal is rewritten to match", key, cut)
}
