// What a sensor's readings show as a whole, wherever the period falls.
import ./tags { Reading }
import ./terms { SensorTerms }

pub data Course {
  // Whether a reading has an earlier time than one that was recorded before it. A log can't tell a
  // late reading from a clock that went back, which can hide an excursion.
  is_out_of_order: Bool,
  // Whether any reading at the latest time is too cold or too warm.
  ends_out_of_range: Bool,
}

// `readings` are the sensor's good ones, in the order they were recorded.
pub fn course_of(readings: [Reading], own: SensorTerms) -> Course {
  claim is_course_of(result, readings, own)

  Course {
    is_out_of_order: is_out_of_order(readings),
    ends_out_of_range: ends_out_of_range(readings, own),
  }
}

fn is_out_of_order(readings: [Reading]) -> Bool {
  for i in 1..readings.size {
    if readings[i].time < readings[i - 1].time { return true }
  }

  false
}

fn ends_out_of_range(readings: [Reading], own: SensorTerms) -> Bool {
  latest = readings.max_by(reading => reading.time) else return false
  readings.any(
    reading => reading.time == latest.time
      and (reading.millidegrees < own.lowest or reading.millidegrees > own.highest)
  )
}

// The claims are written in terms of these definitions, which are never compiled.

pub spec fn is_course_of(course: Course, readings: [Reading], own: SensorTerms) -> Bool {
  course.is_out_of_order == goes_back(readings)
    and course.ends_out_of_range == not is_last_seen_in_range(readings, own)
}

pub spec fn goes_back(readings: [Reading]) -> Bool {
  any later in 0..readings.size {
    any earlier in 0..later { readings[later].time < readings[earlier].time }
  }
}

// Whether each reading is within the limits, or else there's one with a later time.
pub spec fn is_last_seen_in_range(readings: [Reading], own: SensorTerms) -> Bool {
  every it in readings {
    own.lowest <= it.millidegrees <= own.highest or any other in readings { other.time > it.time }
  }
}
