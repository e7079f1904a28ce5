// Values that several modules' tests share.
import ./coldchain { Entry, Key, Logger, Reading, Seal }
import ./sensor { Problem, Stretch, Totals }
import ./terms { Allowances, SensorTerms, Terms }

// The bytes from `first` up, which for 0 is the key in SipHash's paper.
pub fn sample_key(first: u8 = 0) -> Key { Key.new(List.filled_by(16, i => first + u8(i))) }

// A fridge's readings, five minutes apart.
pub fn sample_readings(count: Size) -> List<Reading> {
  List.filled_by(count, i => Reading {
    time: Moment.from_seconds(1_800_000_000 + 300 * i),
    sensor: 1,
    millidegrees: i32(4_000 + i % 7 * 250),
  })
}

// The fourth is too warm.
pub fn five_readings() -> List<Reading> {
  temperatures: List<i32> = [4_100, 4_200, 4_300, 11_800, 4_400]
  var readings = sample_readings(5)
  for i, edit reading in readings { reading.millidegrees = temperatures[i] }
  readings
}

pub fn write_log(key: Key, trip: Str, readings: [Reading]) -> (List<Entry>, Seal) {
  var logger = Logger.new(key, trip), log = List<Entry>()
  for reading in readings { log.push(Entry { reading, tag: logger.record(reading) }) }
  (log, logger.seal())
}

pub type Field = time | sensor | temperature

// Makes the smallest change that the field can hold.
pub fn altered(reading: Reading, field: Field) -> Reading {
  match field {
    :time => Reading { ..reading, time: reading.time + 1us }
    :sensor => Reading { ..reading, sensor: reading.sensor ^ 1 }
    :temperature => Reading { ..reading, millidegrees: reading.millidegrees - 1 }
  }
}

// A time on 15 January 2027, in UTC.
pub fn at(hour: Int, minute: Int) -> Moment {
  Moment.from_seconds(1_799_971_200) + hour * 1h + minute * 1m
}

// A sensor that's allowed 2 to 8 °C, and may be too warm for ten minutes.
pub fn chilled(sensor: u64) -> SensorTerms {
  allowances = Allowances { too_cold: 0s, too_warm: 10m, silent: 0s }
  SensorTerms { sensor, lowest: 2_000, highest: 8_000, allowances }
}

pub fn sample_terms(sensors: [SensorTerms] = [chilled(1)]) -> Terms {
  Terms { start: at(8, 0), end: at(9, 0), reach: 15m, sensors }
}

pub fn reading_at(time: Moment, millidegrees: i32, sensor: u64 = 1) -> Reading {
  Reading { time, sensor, millidegrees }
}

pub fn totals_of(
  in_range: Duration = 0s,
  too_cold: Duration = 0s,
  too_warm: Duration = 0s,
  silent: Duration = 0s,
) -> Totals {
  Totals { in_range, too_cold, too_warm, silent }
}

// Its start and end are in minutes past 08:00.
pub fn stretch(start: Int, end: Int, problem: Problem) -> Stretch {
  Stretch { start: at(8, start), end: at(8, end), problem }
}
