import ./samples { Field, altered, sample_key, sample_readings }

fn tags_of(key: Key, trip: Str, readings: [Reading]) -> List<Tag> {
  var logger = Logger.new(key, trip), result = List<Tag>()
  for reading in readings { result.push(logger.record(reading)) }
  result
}

const known_readings: List<Reading> = [
  Reading { time: Moment.from_seconds(1_800_000_000), sensor: 1, millidegrees: 4_500 },
  Reading {
    time: Moment.from_seconds(1_800_000_300),
    sensor: u64.max_value(),
    millidegrees: -18_250,
  },
  Reading { time: Moment.epoch() - 1us, sensor: 0, millidegrees: i32.min_value() },
]

// These tags were worked out with OpenSSL's SipHash. If they change, stored logs stop verifying.
test "the tags are those that another SipHash gives for the format" {
  expect tags_of(sample_key(), "truck 7", known_readings)
    == [0x54b3_27f4_2f72_cf3e, 0x621a_3997_72a3_3ae5, 0x38fc_572d_3042_3852]
}

test "the seals are those that another SipHash gives for the format" {
  expect Logger.new(sample_key(), "truck 7").seal()
    == Seal { count: 0, last_tag: 0x47df_2efc_37c4_c104, tag: 0x84e5_be33_9671_ab0e }

  var logger = Logger.new(sample_key(), "truck 7")
  for reading in known_readings { _ = logger.record(reading) }
  expect logger.seal()
    == Seal { count: 3, last_tag: 0x38fc_572d_3042_3852, tag: 0xcb20_070d_b117_c701 }
}

test "altering a reading changes its tag and every later one, and no earlier one" {
  var readings = sample_readings(6)
  before = tags_of(sample_key(), "truck 7", readings)
  position = each(0..6)
  readings[position] = altered(readings[position], each(Field.all))
  after = tags_of(sample_key(), "truck 7", readings)
  for i in 0..6 { expect (after[i] == before[i]) == (i < position) }
}

test "another key or trip gives other tags" {
  readings = sample_readings(3)
  ours = tags_of(sample_key(), "truck 7", readings)
  (first_byte, trip) = each((u8(1), "truck 7"), (u8(0), "truck 8"), (u8(0), ""))
  expect not tags_of(sample_key(first_byte), trip, readings).any(tag => ours.has(tag))
}
