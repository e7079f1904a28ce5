import ./samples { Field, altered, sample_key, sample_readings, write_log }

fn tags_of(key: Key, trip: Str, readings: [Reading]) -> List<Tag> {
  write_log(key, trip, readings).0.map(entry => entry.tag)
}

fn sample_log(count: Size, trip: Str = "truck 7") -> (List<Entry>, Seal) {
  write_log(sample_key(), trip, sample_readings(count))
}

const known_readings: List<Reading> = [
  Reading { time: Moment.from_seconds(1_800_000_000), sensor: 1, millidegrees: 4_500 },
  Reading {
    time: Moment.from_seconds(1_800_000_300),
    sensor: u64.max_value(),
    millidegrees: -18_250,
  },
  Reading { time: Moment.epoch() - 1us, sensor: 0, millidegrees: i32.min_value() },
]

// These tags were worked out with OpenSSL's SipHash. If they change, stored logs stop verifying.
test "the tags are those that another SipHash gives for the format" {
  expect tags_of(sample_key(), "truck 7", known_readings)
    == [0x54b3_27f4_2f72_cf3e, 0x621a_3997_72a3_3ae5, 0x38fc_572d_3042_3852]
}

test "the seals are those that another SipHash gives for the format" {
  expect Logger.new(sample_key(), "truck 7").seal()
    == Seal { count: 0, last_tag: 0x47df_2efc_37c4_c104, tag: 0x84e5_be33_9671_ab0e }

  var logger = Logger.new(sample_key(), "truck 7")
  for reading in known_readings { _ = logger.record(reading) }
  expect logger.seal()
    == Seal { count: 3, last_tag: 0x38fc_572d_3042_3852, tag: 0xcb20_070d_b117_c701 }
}

test "a trip's tag is the one that another SipHash gives for its whole name" {
  expect Logger.new(sample_key(), "").last_tag == 0x3ff9_4594_6d76_8dfa
  long_name = " Kühlwagen 7, Zürich → Genève ❄ ".repeat(10)
  expect Logger.new(sample_key(), long_name).last_tag == 0x9476_84a3_f517_e2ef
}

test "altering a reading changes its tag and every later one, and no earlier one" {
  var readings = sample_readings(6)
  before = tags_of(sample_key(), "truck 7", readings)
  position = each(0..6)
  readings[position] = altered(readings[position], each(Field.all))
  after = tags_of(sample_key(), "truck 7", readings)
  for i in 0..6 { expect (after[i] == before[i]) == (i < position) }
}

test "another key or trip gives other tags" {
  readings = sample_readings(3)
  ours = tags_of(sample_key(), "truck 7", readings)
  (first_byte, trip) = each((u8(1), "truck 7"), (u8(0), "truck 8"), (u8(0), ""))
  expect not tags_of(sample_key(first_byte), trip, readings).any(tag => ours.has(tag))
}

test "an edited reading is bad, those before it are good, and those after it are unverified" {
  var (log, seal) = sample_log(5)
  log[2].reading = altered(log[2].reading, each(Field.all))
  verdict = verify(sample_key(), "truck 7", log, seal)
  expect verdict.first_bad == 2 and verdict.ending == :complete and not verdict.is_clean()
  expect List.filled_by(6, i => verdict.status(i))
    == [:good, :good, :bad, :unverified, :unverified, :unverified]
}

test "a change to any one bit of a tag is found at that tag" {
  var (log, seal) = sample_log(3)
  position = each(0..3)
  log[position].tag ^= u64(1) << each(0..64)
  verdict = verify(sample_key(), "truck 7", log, seal)
  expect verdict.first_bad == position
  expect verdict.ending == if position == 2 { :wrong_last_tag } else { :complete }
}

test "nothing is good under the wrong key or trip" {
  (first_byte, trip) = each((u8(1), "truck 7"), (u8(0), "truck 8"))
  (log, seal) = sample_log(3)
  verdict = verify(sample_key(first_byte), trip, log, seal)
  expect verdict.ending == :bad_seal
  expect List.filled_by(3, i => verdict.status(i)) == [:bad, :unverified, :unverified]
}

test "a log can't stand in for that of a trip whose name is nearly the same" {
  stem = "x".repeat(each(0, 7, 32, 256, 70_000))
  (ours, theirs) = each(
    ("{stem}1", "{stem}2"),
    ("1{stem}", "2{stem}"),
    ("{stem}a", "{stem}A"),
    ("{stem}", "{stem} "),
    ("{stem}", "{stem}\0"),
    ("{stem}", "{stem}T"),
    ("{stem}\u{e9}", "{stem}e\u{301}"),
  )

  (log, seal) = sample_log(2, theirs)
  expect verify(sample_key(), theirs, log, seal).is_clean()
  verdict = verify(sample_key(), ours, log, seal)
  expect verdict.first_bad == 0 and verdict.ending == :bad_seal
}

test "an unchanged log is clean, even if it's empty or out of time order" (
  trip: Text,
  readings: List<Reading>,
) {
  (log, seal) = write_log(sample_key(), trip, readings)
  verdict = verify(sample_key(), trip, log, seal)
  expect verdict.is_clean()
  for i in 0..log.size { expect verdict.status(i) == :good }
}

test "a log that's cut anywhere is truncated, though every tag in it fits" {
  (log, seal) = sample_log(4)
  kept = each(0..4)
  verdict = verify(sample_key(), "truck 7", log[..kept], seal)
  expect verdict.ending == :truncated(4 - kept)
    and verdict.first_bad is none
    and not verdict.is_clean()
  for i in 0..4 {
    expect verdict.status(i) == if i < kept { :good } else { :unverified }
  }
}

test "a log that's both edited and cut is reported as both" {
  var (log, seal) = sample_log(5)
  log[1].reading.millidegrees = 0
  verdict = verify(sample_key(), "truck 7", log[..3], seal)
  expect verdict.first_bad == 1 and verdict.ending == :truncated(2)
}

test "a cut can't be hidden by rewriting the seal, or by borrowing another trip's" {
  (log, seal) = sample_log(5)
  forged = each(
    Seal { ..seal, count: 3 },
    Seal { ..seal, count: 3, last_tag: log[2].tag },
    Seal { count: 3, last_tag: log[2].tag, tag: log[2].tag },
    Seal { count: 3, last_tag: log[2].tag, tag: log[3].tag },
    sample_log(3, "truck 8").1,
  )

  verdict = verify(sample_key(), "truck 7", log[..3], forged)
  expect verdict.ending == :bad_seal and not verdict.is_clean()
}

test "a log with no seal isn't clean, but its readings are checked" {
  verdict = verify(sample_key(), "truck 7", sample_log(3).0, none)
  expect verdict.ending == :no_seal and verdict.status(2) == :good and not verdict.is_clean()
  expect not verify(sample_key(), "truck 7", [], none).is_clean()
}

test "a reading that's added after the seal is bad" {
  var (log, seal) = sample_log(3)
  log.push(log[2])
  verdict = verify(sample_key(), "truck 7", log, seal)
  expect verdict.first_bad == 3 and verdict.ending == :overlong(1)
}

test "if a trip's name is reused, one log's seal still doesn't fit the other log" {
  (_, seal) = sample_log(3)
  longer = verify(sample_key(), "truck 7", sample_log(5).0, seal)
  expect longer.ending == :overlong(2) and not longer.is_clean()

  (other_log, _) = write_log(sample_key(), "truck 7", known_readings)
  other = verify(sample_key(), "truck 7", other_log, seal)
  expect other.ending == :wrong_last_tag and not other.is_clean()
}

// A step's number picks a position in the log as it then stands.
type Tampering =
  | alter(u8, Field)
  | set_tag(u8, Tag)
  | remove(u8)
  | repeat(u8)
  | swap(u8, u8)
  | cut(u8)
  | copy_from_other_trip(u8)

fn tamper(edit log: List<Entry>, step: Tampering) {
  size = log.size
  if size == 0 { return }
  match step {
    :alter(pick, field) => {
      edit entry = log[Int(pick) % size]
      entry.reading = altered(entry.reading, field)
    }
    :set_tag(pick, tag) => log[Int(pick) % size].tag = tag
    :remove(pick) => _ = log.remove(Int(pick) % size)
    :repeat(pick) => log.insert(Int(pick) % size, log[Int(pick) % size])
    :swap(a, b) => log.swap(Int(a) % size, Int(b) % size)
    :cut(pick) => log.truncate(Int(pick) % size)
    :copy_from_other_trip(pick) =>
      log[Int(pick) % size] = sample_log(size, "truck 8").0[Int(pick) % size]
  }
}

// The model hashes nothing. It has the log as it was written, and just compares the two.
test "the verdict agrees with a comparison against the original" (
  count: u8,
  steps: List<Tampering>,
) {
  (original, seal) = sample_log(count)
  var log = copy original
  for step in steps { tamper(edit log, step) }

  var same = 0
  while same < log.size and same < original.size and log[same] == original[same] { same += 1 }

  verdict = verify(sample_key(), "truck 7", log, seal)
  expect verdict.is_clean() == (log == original)
  expect verdict.first_bad == if same < log.size { some(same) } else { none }
  expect (verdict.ending is :truncated(_)) == (log.size < original.size)
  for i in 0..=log.size {
    expect verdict.status(i)
      == if i < same { :good } else if i == same and i < log.size { :bad } else { :unverified }
  }
}

test "ten years of readings verify, and an edit to the last one is found" {
  count = 10 * 365 * 24 * 12
  var (log, seal) = sample_log(count)
  expect verify(sample_key(), "truck 7", log, seal).is_clean()
  log[count - 1].reading.millidegrees += 1
  expect verify(sample_key(), "truck 7", log, seal).first_bad == count - 1
}
