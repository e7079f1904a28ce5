// What a sensor's readings show by the order they were recorded in, wherever the period falls.
import ./tags { Reading }

pub data Course {
  // Whether a reading has an earlier time than one that was recorded before it. A log can't tell a
  // late reading from a clock that went back, which can hide an excursion.
  is_out_of_order: Bool,
}

// `readings` are one sensor's good ones, in the order they were recorded.
pub fn course_of(readings: [Reading]) -> Course {
  claim is_course_of(result, readings)

  for i in 1..readings.size {
    if readings[i].time < readings[i - 1].time { return Course { is_out_of_order: true } }
  }

  Course { is_out_of_order: false }
}

// The claims are written in terms of these definitions, which are never compiled.

pub spec fn is_course_of(course: Course, readings: [Reading]) -> Bool {
  course.is_out_of_order == goes_back(readings)
}

pub spec fn goes_back(readings: [Reading]) -> Bool {
  any later in 0..readings.size {
    any earlier in 0..later { readings[later].time < readings[earlier].time }
  }
}
