// The time over which a load is judged.

// It runs from `start` up to but not including `end`.
pub data Period { start: Moment, end: Moment } where start < end
