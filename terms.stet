// What the paperwork asks of a load.

// The period runs from `start` up to but not including `end`. The log supplies a time that's left
// out, which hides a logger that was switched on late or off early.
pub data Terms {
  start: Moment? = none,
  end: Moment? = none,
  // The longest time that one reading can speak for.
  reach: Duration,
  sensors: List<SensorTerms>,
}

// The limits are in thousandths of a degree Celsius, and a reading that equals one is in range.
pub data SensorTerms { sensor: u64, lowest: i32, highest: i32, allowances: Allowances }

// How long in all a sensor may be too cold, too warm and silent.
pub data Allowances { too_cold: Duration, too_warm: Duration, silent: Duration }

// Why terms are refused. The last three name a sensor.
pub type BadTerms =
  | end_not_after_start
  | reach_not_above_zero
  | no_sensors
  | sensor_named_twice(u64)
  | lowest_above_highest(u64)
  | negative_allowance(u64)

BadTerms is Shown {
  fn text(self) -> Text {
    match self {
      :end_not_after_start => "the period's end isn't after its start"
      :reach_not_above_zero => "the reach isn't above zero"
      :no_sensors => "the terms name no sensor"
      :sensor_named_twice(sensor) => "sensor {sensor} is named twice"
      :lowest_above_highest(sensor) => "sensor {sensor}'s lowest temperature is above its highest"
      :negative_allowance(sensor) => "sensor {sensor} has a negative allowance"
    }
  }
}

// Returns the first of BadTerms's cases that applies, or none if the terms are sound.
pub fn refusal(terms: Terms) -> BadTerms? {
  spec sensors = terms.sensors

  claim if terms.start is some(start) and terms.end is some(end) and end <= start {
    result == :end_not_after_start
  } else if terms.reach <= 0s {
    result == :reach_not_above_zero
  } else if sensors.size == 0 {
    result == :no_sensors
  } else if not are_distinct(sensors) {
    result is some(:sensor_named_twice(sensor)) and any j in 0..sensors.size {
      sensors[j].sensor == sensor and any i in 0..j { sensors[i].sensor == sensor }
    }
  } else if any own in sensors { own.lowest > own.highest } {
    result is some(:lowest_above_highest(sensor))
      and any own in sensors { own.sensor == sensor and own.lowest > own.highest }
  } else if any own in sensors { has_negative(own.allowances) } {
    result is some(:negative_allowance(sensor))
      and any own in sensors { own.sensor == sensor and has_negative(own.allowances) }
  } else {
    result is none
  }

  if terms.start is some(start) and terms.end is some(end) and end <= start {
    return :end_not_after_start
  }

  if terms.reach <= 0s { return :reach_not_above_zero }
  if terms.sensors.is_empty() { return :no_sensors }
  if first_repeat(terms.sensors) is some(sensor) { return :sensor_named_twice(sensor) }

  for own in terms.sensors {
    if own.lowest > own.highest { return :lowest_above_highest(own.sensor) }
  }

  for own in terms.sensors {
    Allowances { too_cold, too_warm, silent } = own.allowances
    if too_cold < 0s or too_warm < 0s or silent < 0s { return :negative_allowance(own.sensor) }
  }

  none
}

fn first_repeat(sensors: [SensorTerms]) -> u64? {
  var named = Set<u64>()
  for done, own in sensors {
    invariant every sensor: u64 {
      named.has(sensor) == any i in 0..done { sensors[i].sensor == sensor }
    }

    if named.has(own.sensor) { return own.sensor }
    named.add(own.sensor)
  }

  none
}

pub spec fn are_distinct(sensors: [SensorTerms]) -> Bool {
  every j in 0..sensors.size {
    every i in 0..j { sensors[i].sensor != sensors[j].sensor }
  }
}

pub spec fn is_named(sensors: [SensorTerms], sensor: u64) -> Bool {
  any own in sensors { own.sensor == sensor }
}

spec fn has_negative(allowances: Allowances) -> Bool {
  allowances.too_cold < 0s or allowances.too_warm < 0s or allowances.silent < 0s
}
