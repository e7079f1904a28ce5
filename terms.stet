// What the paperwork asks of a load.

// The period runs from `start` up to but not including `end`.
pub data Terms {
  start: Moment,
  end: Moment,
  // The longest time that one reading can speak for.
  reach: Duration,
  sensors: List<SensorTerms>,
}

// The limits are in thousandths of a degree Celsius, and a reading that equals one is in range.
pub data SensorTerms { sensor: u64, lowest: i32, highest: i32, allowances: Allowances }

// How long in all a sensor may be too cold, too warm and silent.
pub data Allowances { too_cold: Duration, too_warm: Duration, silent: Duration }

// Why terms are refused. The last three name a sensor.
pub type BadTerms =
  | end_not_after_start
  | reach_not_above_zero
  | no_sensors
  | sensor_named_twice(u64)
  | lowest_above_highest(u64)
  | negative_allowance(u64)

BadTerms is Shown {
  fn text(self) -> Text {
    match self {
      :end_not_after_start => "the period's end isn't after its start"
      :reach_not_above_zero => "the reach isn't above zero"
      :no_sensors => "the terms name no sensor"
      :sensor_named_twice(sensor) => "sensor {sensor} is named twice"
      :lowest_above_highest(sensor) => "sensor {sensor}'s lowest temperature is above its highest"
      :negative_allowance(sensor) => "sensor {sensor} has a negative allowance"
    }
  }
}

// Returns the first of BadTerms's cases that applies, or none if the terms are sound.
pub fn refusal(terms: Terms) -> BadTerms? {
  if terms.end <= terms.start { return :end_not_after_start }
  if terms.reach <= 0s { return :reach_not_above_zero }
  if terms.sensors.is_empty() { return :no_sensors }
  if first_repeat(terms.sensors) is some(sensor) { return :sensor_named_twice(sensor) }

  for own in terms.sensors {
    if own.lowest > own.highest { return :lowest_above_highest(own.sensor) }
  }

  for own in terms.sensors {
    Allowances { too_cold, too_warm, silent } = own.allowances
    if too_cold < 0s or too_warm < 0s or silent < 0s { return :negative_allowance(own.sensor) }
  }

  none
}

fn first_repeat(sensors: [SensorTerms]) -> u64? {
  var named = Set<u64>()
  for own in sensors {
    if named.has(own.sensor) { return own.sensor }
    named.add(own.sensor)
  }

  none
}
