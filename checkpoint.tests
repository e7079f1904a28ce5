// How a checkpoint is saved, and what someone who reads it can learn.
import bytes { Bytes }
import codec
import json { Json }
import ./coldchain { Checkpoint, Entry, Reading, Seal, resume, verify }
import ./host as hosts { Host }
import ./samples { five_readings, sample_key }

const trip = "load 4411"

// A checkpoint as a host might save it.
data Saved { checkpoint: Checkpoint }

Saved is Json, Bytes

// This only compiles for a type that has a fixed size, and owns and borrows no memory.
fn as_plain<T: Plain>(value: T) -> T { value }

test "a checkpoint is plain data, and reads back as it was saved" (checkpoint: Checkpoint) {
  saved = as_plain(Saved { checkpoint })
  expect bytes.try_decode<Saved>(bytes.encode(saved)) == saved
  expect json.try_decode<Saved>(json.encode(saved)) == saved
  expect bytes.encode(saved).size <= 64
}

// The same record, once its host keeps the trip's name too.
data SavedWithName { checkpoint: Checkpoint, trip: Text? = none }

SavedWithName is Json, Bytes

test "a checkpoint that was saved without its trip's name still reads back" {
  reading = five_readings()[0]
  entry = Entry { reading, tag: 9425610721849307706 }
  (checkpoint, binary, text) = each(
    (
      Checkpoint.started(302420933440065707),
      "819b52c1c7db1fab5056963c6a3204",
      `{"checkpoint":{"started":302420933440065707}}`,
    ),
    (
      Checkpoint.recorded(1, entry),
      "819b52c2da4e0182c57964bc834f6acdb5d8c6190410011e008098281765061f3af2f032037fce82",
      `{"checkpoint":{"recorded":[1,{"reading":{"time":"2027-01-15T08:00:00.000Z","sensor":1,"millidegrees":4100},"tag":9425610721849307706}]}}`,
    ),
    (
      Checkpoint.ended(Seal { count: 1, last_tag: entry.tag, tag: 13804864948570191385 }),
      "819b52c10ba583d2ad64bc45e41f3af2f032037fce821f1976c48787bb94bf01",
      `{"checkpoint":{"ended":{"count":1,"last_tag":9425610721849307706,"tag":13804864948570191385}}}`,
    ),
  )

  encoded = codec.from_hex(binary) else panic("it's hex")
  expect bytes.try_decode<SavedWithName>(encoded) == SavedWithName { checkpoint }
  expect json.try_decode<SavedWithName>(text) == SavedWithName { checkpoint }
  expect resume(sample_key(), trip, [], checkpoint) is not :refused
}

test "the largest checkpoint fits in 64 bytes" {
  most = u64.max_value()
  time = Moment.from_seconds(500_000_000_000) + 1us
  last = Entry { reading: Reading { time, sensor: most, millidegrees: i32.min_value() }, tag: most }
  expect bytes.encode(Saved { checkpoint: :recorded(1 << 56, last) }).size <= 64
}

// Every number in a checkpoint's JSON, and every 8 bytes of its binary form, so that this also
// covers a field that's added later.
fn numbers_in(checkpoint: Checkpoint) -> List<u64> {
  not_digits = ascii_set_where(c => not c.is_digit())
  written = json.encode(Saved { checkpoint }).split_in(not_digits).filter_map(part => part.to_u64())
  binary = bytes.encode(Saved { checkpoint })
  written + List.filled_by(binary.size, at => at).filter_map(at => binary.le64(at))
}

test "nothing that's read from the safe place in mid-trip makes a seal, or is part of the key" {
  count = each(0..5)
  var host = Host.new()
  host.start_trip(trip)
  for reading in five_readings()[..count] { host.record(reading) }

  numbers = numbers_in(host.kept?.checkpoint else panic("the trip has started"))
  (_, logger) = host.open else panic("the trip is open")
  last_tag = logger.last_tag
  expect numbers.has(last_tag)

  host.finish(five_readings())
  for tag in numbers {
    verdict =
      verify(sample_key(), trip, host.stored[trip].log[..count], Seal { count, last_tag, tag })
    expect verdict.ending == :bad_seal
  }

  expect not numbers.has(0x0706_0504_0302_0100) and not numbers.has(0x0f0e_0d0c_0b0a_0908)
}
