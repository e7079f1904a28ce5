// Values that several modules' tests share.
import ./coldchain { Key, Reading }

// The bytes from `first` up, which for 0 is the key in SipHash's paper.
pub fn sample_key(first: u8 = 0) -> Key { Key.new(List.filled_by(16, i => first + u8(i))) }

// A fridge's readings, five minutes apart.
pub fn sample_readings(count: Size) -> List<Reading> {
  List.filled_by(count, i => Reading {
    time: Moment.from_seconds(1_800_000_000 + 300 * i),
    sensor: 1,
    millidegrees: i32(4_000 + i % 7 * 250),
  })
}

pub type Field = time | sensor | temperature

// Makes the smallest change that the field can hold.
pub fn altered(reading: Reading, field: Field) -> Reading {
  match field {
    :time => Reading { ..reading, time: reading.time + 1us }
    :sensor => Reading { ..reading, sensor: reading.sensor ^ 1 }
    :temperature => Reading { ..reading, millidegrees: reading.millidegrees - 1 }
  }
}
