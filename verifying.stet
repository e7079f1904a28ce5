// Says whether a log is what the logger wrote. verdict.stet replays it, and the claims are here.
part of coldchain

// How the end of a log compares with its seal.
pub type Ending =
  // The log has the sealed count and the sealed last tag.
  | complete
  // The log is short of the sealed count by this many readings.
  | truncated(Size)
  // The log is over the sealed count by this many readings.
  | overlong(Size)
  // The log has the sealed count, but ends with another tag.
  | wrong_last_tag
  // The seal was edited, or is for another key or trip, so readings may be missing.
  | bad_seal
  // There's no seal, so readings may be missing.
  | no_seal

// The first reading whose tag doesn't fit is bad, and all those after it are unverified.
pub type Status = good | bad | unverified

// Replays a log, given the key and the trip's name that it was written with. A log that has no
// seal is never clean, but its readings are still checked.
pub fn verify(key: Key, trip: Str, log: [Entry], seal: Seal?) -> Verdict {
  spec origin = trip_tag(key, trip)

  // Whoever edits a log or a seal can't keep the inspector from getting a verdict.
  claim never panics
  claim terminates

  // The position is that of the first tag that doesn't fit, and there's none only if they all do.
  claim if result.first_bad is some(at) {
    at < log.size and fits_up_to(key, origin, log, at) and not fits(key, origin, log, at)
  } else {
    fits_up_to(key, origin, log, log.size)
  }

  // A reading is good exactly when it's in the log and before that position.
  claim every i: Size {
    (result.status(i) == :good) == (i < (result.first_bad else log.size))
  }

  claim every i: Size { (result.status(i) == :bad) == (result.first_bad == i) }

  // A log is truncated exactly when it's shorter than a genuine seal says, whether or not its tags
  // fit.
  claim (result.ending is :truncated(_))
    == (seal is some(given) and is_genuine(key, origin, given) and log.size < given.count)

  // Each ending means just what its name says, and no log and seal fit two of them.
  claim match result.ending {
    :no_seal => seal is none
    :bad_seal => seal is some(given) and not is_genuine(key, origin, given)
    :truncated(missing) => seal is some(given) and log.size + missing == given.count
    :overlong(extra) => seal is some(given)
      and is_genuine(key, origin, given)
      and extra > 0
      and log.size == given.count + extra
    :wrong_last_tag => seal is some(given)
      and is_genuine(key, origin, given)
      and log.size == given.count
      and given.last_tag != tag_before(origin, log, log.size)
    :complete => seal is some(given) and is_seal_of(key, origin, log, given)
  }

  // It's clean exactly when every tag fits, and a genuine seal has its count and its last tag.
  claim result.is_clean()
    == (fits_up_to(key, origin, log, log.size)
      and seal is some(given)
      and is_seal_of(key, origin, log, given))

  verdict_on(key, trip_tag(key, trip), log, seal)
}

// The claims are written in terms of these definitions, which are never compiled. Their `start` is
// the trip's tag. It can't be called `origin`, as in the code, since hosts may use it as a label.

pub spec fn tag_before(start: Tag, log: [Entry], position: Int) -> Tag {
  require 0 <= position <= log.size

  if position == 0 { start } else { log[position - 1].tag }
}

// Whether an entry's tag is the keyed hash of its position, the tag before it and its reading.
pub spec fn fits(key: Key, start: Tag, log: [Entry], position: Size) -> Bool {
  position < log.size
    and log[position].tag == keyed_hash(
      key,
      reading_message(position, tag_before(start, log, position), log[position].reading),
    )
}

pub spec fn fits_up_to(key: Key, start: Tag, log: [Entry], end: Size) -> Bool {
  every position in 0..end { fits(key, start, log, position) }
}

// Whether a seal's tag is the keyed hash of its trip, its count and its last tag.
pub spec fn is_genuine(key: Key, start: Tag, seal: Seal) -> Bool {
  seal.tag == keyed_hash(key, seal_message(start, seal.count, seal.last_tag))
}

pub spec fn is_seal_of(key: Key, start: Tag, log: [Entry], seal: Seal) -> Bool {
  is_genuine(key, start, seal)
    and seal.count == log.size
    and seal.last_tag == tag_before(start, log, log.size)
}
