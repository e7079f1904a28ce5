// What replaying a log shows. Only this module can make a Verdict.
import ./coldchain { Ending, Entry, Seal, Status }
import ./key { Key }
import ./tags { Tag, reading_tag, seal_tag }

// What `verify` found. `first_bad` is the position, from 0, of the first tag that doesn't fit.
pub type Verdict { size: Size, pub readonly first_bad: Size?, pub readonly ending: Ending }

// Whether every tag fits and the log is all that was sealed.
pub fn Verdict.is_clean(self) -> Bool {
  claim never panics

  @first_bad is none and @ending is :complete
}

// Says whether the reading at a position can be trusted. One that isn't in the log is unverified.
pub fn Verdict.status(self, position: Size) -> Status {
  claim never panics

  if position >= @size { return :unverified }
  first_bad = @first_bad else return :good
  if position < first_bad { :good } else if position == first_bad { :bad } else { :unverified }
}

// The claims about this are on `verify`, which calls it.
pub fn verdict_on(key: Key, origin: Tag, log: [Entry], seal: Seal?) -> Verdict {
  Verdict {
    size: log.size,
    first_bad: find_bad_tag(key, origin, log),
    ending: compare_with_seal(key, origin, log, seal),
  }
}

// Returns the position of the first tag that doesn't fit, or none if they all do.
//
// Each hash takes the stored tag before it, and not the last hash's result, so the processor can
// overlap them. The two are equal for as long as the loop runs.
pub fn find_bad_tag(key: Key, origin: Tag, log: [Entry]) -> Size? {
  claim never allocates

  var previous = origin
  for position, entry in log {
    invariant previous == if position == 0 { origin } else { log[position - 1].tag }

    if entry.tag != reading_tag(key, position, previous, entry.reading) { return position }
    previous = entry.tag
  }

  none
}

// Whether a seal was made with this key for this trip, and hasn't been edited.
pub fn has_right_tag(key: Key, origin: Tag, seal: Seal) -> Bool {
  seal.tag == seal_tag(key, origin, seal.count, seal.last_tag)
}

fn compare_with_seal(key: Key, origin: Tag, log: [Entry], given: Seal?) -> Ending {
  seal = given else return :no_seal
  if not has_right_tag(key, origin, seal) { return :bad_seal }
  if log.size < seal.count { return :truncated(seal.count - log.size) }
  if log.size > seal.count { return :overlong(log.size - seal.count) }
  last_tag = log.last()?.tag else origin
  if last_tag == seal.last_tag { :complete } else { :wrong_last_tag }
}
