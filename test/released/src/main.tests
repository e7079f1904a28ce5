import codec
import acme/coldchain { Key, Logger }

const trip = "load 1"
const eight = Moment.from_seconds(1_800_000_000)
const reading = Reading { time: eight, sensor: 1, millidegrees: 4_100 }

fn key() -> Key { Key.new("0123456789abcdef") }

// A value's two forms, as the old build wrote them.
data Written { text: Str, hex: Str }

fn read_back<T: Json + Bytes<bytes.Anywhere> + Equal + Owned>(written: Written) -> T {
  value = json.decode_saved<T>(written.text)
  expect bytes.try_decode<T>(codec.from_hex(written.hex) else panic("it's hex")) == value
  value
}

fn expect_saved_as<T: Json + Bytes<bytes.Anywhere> + Equal + Owned>(value: T, written: Written) {
  expect json.encode(value) == written.text
  expect codec.hex(bytes.encode(value)) == written.hex
  expect read_back<T>(written) == value
}

const kept_at_start = Written {
  text: `{"trip":"load 1","checkpoint":{"started":12272696753872409367}}`,
  hex: "827e439b52466c6f61642031c1c7db1f1793a792ac6051aa",
}

const kept_at_reading = Written {
  text: `{"trip":"load 1","checkpoint":{"recorded":[1,{"reading":{"time":"2027-01-15T08:00:00.000Z","sensor":1,"millidegrees":4100},"tag":1110539209599298596}]}}`,
  hex: "827e439b52466c6f61642031c2da4e0182c57964bc834f6acdb5d8c6190410011e008098281765061f242c4ff9866d690f",
}

const kept_at_end = Written {
  text: `{"trip":"load 1","checkpoint":{"ended":{"count":1,"last_tag":1110539209599298596,"tag":14268253887985355977}}}`,
  hex: "827e439b52466c6f61642031c10ba583d2ad64bc45e41f242c4ff9866d690f1fc90c748e500503c601",
}

const whole_trip = Written {
  text: `{"log":[{"reading":{"time":"2027-01-15T08:00:00.000Z","sensor":1,"millidegrees":4100},"tag":1110539209599298596}],"seal":{"count":1,"last_tag":1110539209599298596,"tag":14268253887985355977}}`,
  hex: "82f00e006e83d2ad64bc45e41f242c4ff9866d690f1fc90c748e500503c601a102c57964bc834f6acdb5d8c6190410011e008098281765061f242c4ff9866d690f",
}

test "a trip's name and each of its checkpoints are saved as before" {
  var (logger, started) = Logger.new_with_checkpoint(key(), trip)
  expect started == :started(12272696753872409367)
  expect_saved_as(Kept { trip, checkpoint: started }, kept_at_start)

  (_, recorded) = logger.record_with_checkpoint(reading)
  expect_saved_as(Kept { trip, checkpoint: recorded }, kept_at_reading)

  (_, ended) = logger.seal_with_checkpoint()
  expect_saved_as(Kept { trip, checkpoint: ended }, kept_at_end)
}

test "a log and its seal are saved as before" {
  var logger = Logger.new(key(), trip)
  entry = Entry { reading, tag: logger.record(reading) }
  seal = logger.seal()
  expect entry.tag == 1110539209599298596 and seal.tag == 14268253887985355977
  expect_saved_as(Stored { log: [entry], seal }, whole_trip)
}

test "a verdict's ending and a reading's status are saved as before" {
  Stored { log, seal } = read_back<Stored>(whole_trip)
  verdict = coldchain.verify(key(), trip, log, seal)
  written = Written {
    text: `{"ending":"complete","first_status":"good"}`,
    hex: "82c54183e5c048b8c0b8cb",
  }

  expect_saved_as(Verified { ending: verdict.ending, first_status: verdict.status(0) }, written)
}

test "a report's reasons, period, extremes and stretches are saved as before" {
  Stored { log, seal } = read_back<Stored>(whole_trip)
  allowances = Allowances { too_cold: 0s, too_warm: 0s, silent: 0s }
  sensors = [SensorTerms { sensor: 1, lowest: 2_000, highest: 8_000, allowances }]
  terms = Terms { start: eight, end: eight + 1h, reach: 15m, sensors }
  report = coldchain.inspect(key(), trip, log, seal, terms)

  own = report.sensors[0]
  expect report.reasons == [:silent(1)]
  expect own.stretches == [Stretch { start: eight + 15m, end: eight + 1h, problem: :silent }]

  judged = Judged {
    reasons: report.reasons,
    period: report.period,
    extremes: own.extremes,
    stretches: own.stretches,
  }

  written = Written {
    text: `{"reasons":[{"silent":1}],"period":{"start":"2027-01-15T08:00:00.000Z","end":"2027-01-15T09:00:00.000Z"},"extremes":{"lowest":4100,"highest":4100},"stretches":[{"start":"2027-01-15T08:15:00.000Z","end":"2027-01-15T09:00:00.000Z","problem":"silent"}]}`,
    hex: "84c268f3734ed8cdde820b23a68519041019041061c1f65b01a103241f373af4611e00242cff176506c0f65b1e00693d5e17650682241ff4611e00242cff1765061e00809828176506",
  }

  expect_saved_as(judged, written)
}

test "a trip carries on from the old build's checkpoint, whose entry wasn't stored" {
  kept = read_back<Kept>(kept_at_reading)
  answer = coldchain.resume(key(), kept.trip, [], kept.checkpoint)
  :carry_on(logger, some(missing)) = take answer else panic("it carries on with a missing entry")
  expect logger.count == 1

  (seal, _) = logger.seal_with_checkpoint()
  expect seal.tag == 14268253887985355977
  expect Stored { log: [missing], seal } == read_back<Stored>(whole_trip)
  expect coldchain.verify(key(), trip, [missing], seal).is_clean()
}

test "every field and case of every type is saved as before" {
  entry = Entry { reading, tag: 11 }
  seal = Seal { count: 12, last_tag: 13, tag: 14 }
  allowances = Allowances { too_cold: 1m, too_warm: 2m, silent: 3m }
  sensor_terms = SensorTerms { sensor: 15, lowest: -25_000, highest: -15_000, allowances }
  totals = Totals { in_range: 4m, too_cold: 5m, too_warm: 6m, silent: 7m }
  extremes = Extremes { lowest: 1_000, highest: 9_000 }
  stretch = Stretch { start: eight, end: eight + 6m, problem: :too_warm(9_000) }
  value = EveryType {
    reading,
    tag: u64.max_value(),
    entry,
    seal,
    checkpoints: [:started(16), :recorded(17, entry), :ended(seal)],
    endings: [:complete, :truncated(18), :overlong(19), :wrong_last_tag, :bad_seal, :no_seal],
    statuses: [:good, :bad, :unverified],
    allowances,
    sensor_terms,
    terms: Terms { start: eight, end: eight + 1h, reach: 15m, sensors: [sensor_terms] },
    period: Period { start: eight, end: eight + 22m },
    reasons: [
      :log_not_clean,
      :no_period,
      :too_cold(20),
      :too_warm(21),
      :silent(22),
      :out_of_order(23),
      :stopped_out_of_range(24),
    ],
    totals,
    extremes,
    problems: [:too_cold(1_000), :too_warm(9_000), :silent],
    stretch,
    sensor_report: SensorReport { sensor: 25, totals, extremes, stretches: [stretch] },
  }

  hex = [
    "91000df00e501dbb30e335c83a935ec268b66df373c579dc970b9964bc8bcb56d2cdde83241f373af4611e00",
    "aa0d3e176506c132af1928231e0080982817650683d2ad64bc45e40d0e0c82c57964bc834f6acdb5d8c61904",
    "10011e008098281765060b63c1372819e803c132af192823c0f65b840b23b66da685cdb539a761833728f65b",
    "32af1b008793031b0095ba0a1b000e270739973a0f63c0b8cbc0cf3ac010e766c048b8c160c912c17b1c13c0",
    "a663c03acec00e89820b23a68519e803192823833728f65b32af1b008793031b0095ba0a1b000e270767c034",
    "edc0ed79c1372814c132af15c1f65b16c1f39417c15ae71818834f6acdb5d8c6190410011e00809828176506",
    "843728f65b32af74d91b00a3e1111b00b108191b002a75151b001c4e0e63c1c7db10c2da4e1182c57964bc83",
    "4f6acdb5d8c6190410011e008098281765060bc10ba583d2ad64bc45e40d0e0c1fffffffffffffffff84c268",
    "dc97cdb54ed8820b23a68519e803192823843728f65b32af74d91b00a3e1111b00b108191b002a75151b001c",
    "4e0e1819a103241f373af4611e00aa0d3e176506c132af1928231e0080982817650684851c241f4f51f4611b",
    "00e9a4351e00242cff176506a1040b23b66da685cdb539a761833728f65b32af1b008793031b0095ba0a1b00",
    "0e270739973a0f1e0080982817650682241ff4611e001a46771765061e00809828176506",
  ].join("")

  expect codec.hex(bytes.encode(value)) == hex
  expect bytes.try_decode<EveryType>(codec.from_hex(hex) else panic("it's hex")) == value
}
