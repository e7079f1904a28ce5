// Lets a trip carry on after its host has restarted.
part of coldchain

// What a host keeps in its safe place, along with the trip's name, so that a trip survives a
// restart. Whoever edits the log may read it, so in mid-trip it mustn't hold a seal's tag.
pub type Checkpoint =
  // Nothing has been recorded. This is the trip's tag.
  | started(Tag)
  // This many readings have been recorded, and this is the last one's entry.
  | recorded(Size, Entry)
  // The trip has ended with this seal.
  | ended(Seal)

// Starts a trip that can be resumed. Keep its name and the checkpoint before recording anything.
// Settle the trip that's in the safe place first, since that may hold the only copy of its seal.
pub fn Logger.new_with_checkpoint(key: Key, trip: Str) -> (Logger, Checkpoint) {
  claim never panics
  claim terminates

  logger = Logger.new(key, trip)
  checkpoint = Checkpoint.started(logger.origin)
  (logger, checkpoint)
}

// Adds a reading to the chain. Keep the checkpoint, and only then store the entry.
pub fn Logger.record_with_checkpoint(edit self, reading: Reading) -> (Entry, Checkpoint) {
  claim never allocates
  claim never panics except [count_is_full]
  claim terminates

  entry = Entry { reading, tag: @record(reading) }
  (entry, :recorded(@count, entry))
}

// Ends the trip. Keep the checkpoint, and only then store or show the seal. Otherwise a restart
// could reopen the trip, and its log could later be cut back to this seal.
pub fn Logger.seal_with_checkpoint(take self) -> (Seal, Checkpoint) {
  claim never panics
  claim terminates

  seal = @seal()
  (seal, :ended(seal))
}

// What a host may do after a restart.
pub unique type Resumption =
  // The trip is open. If there's an entry, the log lacks it, so store it before anything else.
  | carry_on(Logger, Entry?)
  // The trip has ended with this seal, which may not have been stored yet.
  | already_ended(Seal)
  // The log isn't what was recorded, or the checkpoint is for another key or trip.
  | refused

// Picks a trip up after a restart. `kept` has to be the latest checkpoint, from a place that the
// log's editors can't change, since the log could be cut back to any earlier one. `trip` is the
// name that was kept with it, whatever load comes next.
pub fn resume(key: Key, trip: Str, log: [Entry], kept: Checkpoint) -> Resumption {
  spec origin = trip_tag(key, trip)

  // Whoever edits a log can't keep the host from getting an answer.
  claim never panics
  claim terminates

  // An ended trip gets its seal and is never reopened, whatever the log holds.
  claim (result is :already_ended(_)) == (kept is :ended(seal) and is_genuine(key, origin, seal))
  claim if result is :already_ended(seal) { kept == :ended(seal) }

  // A trip carries on exactly when every tag fits, and the checkpoint is at the log's end or one
  // entry past it.
  claim (result is :carry_on(_, _))
    == (fits_up_to(key, origin, log, log.size)
      and (is_at_end(origin, log, kept) or is_one_past_end(key, origin, log, kept)))

  var logger = Logger.new(key, trip)
  origin = logger.origin
  match kept {
    :started(tag) => if tag == origin and log.is_empty() {
      :carry_on(logger, none)
    } else {
      :refused
    }
    :recorded(count, last) => {
      if not leads_to(key, origin, log, count, last) { return :refused }
      logger.count = count
      logger.last_tag = last.tag
      :carry_on(logger, if log.size < count { last } else { none })
    }
    :ended(seal) => {
      if not has_right_tag(key, origin, seal) { return :refused }
      :already_ended(seal)
    }
  }
}

// Whether a log is a chain of `count` entries that ends with `last`, or lacks only that one.
fn leads_to(key: Key, origin: Tag, log: [Entry], count: Size, last: Entry) -> Bool {
  if log.size != count - 1 and not (log.size == count and log.last() == last) { return false }

  position = count - 1
  earlier = log[..position]
  find_bad_tag(key, origin, earlier) is none
    and last.tag == reading_tag(key, position, earlier.last()?.tag else origin, last.reading)
}

// The claims are written in terms of these definitions, which are never compiled. As in
// verifying.stet, `start` is the trip's tag.

// Whether a checkpoint is that of an open trip that has recorded just this log.
pub spec fn is_at_end(start: Tag, log: [Entry], kept: Checkpoint) -> Bool {
  match kept {
    :started(tag) => log.size == 0 and tag == start
    :recorded(count, last) => log.size == count and count > 0 and log[count - 1] == last
    :ended(_) => false
  }
}

// Whether a checkpoint holds an entry that would fit next in a log.
pub spec fn is_one_past_end(key: Key, start: Tag, log: [Entry], kept: Checkpoint) -> Bool {
  kept is :recorded(count, last)
    and count == log.size + 1
    and last.tag
      == keyed_hash(key, reading_message(log.size, tag_before(start, log, log.size), last.reading))
}
