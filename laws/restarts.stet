// Laws that follow a checkpoint from the logger to `resume`.
part of proved

// `open` is what the safe place held just before the trip ended, and `ended` just after.
pub data Kept { log: List<Entry>, seal: Seal, open: Checkpoint, ended: Checkpoint }

// Does what a host with a safe place does on one trip. The laws below hold for any readings, so
// `open` stands for the checkpoint at any point in a trip.
pub fn keep(key: Key, trip: Str, readings: [Reading]) -> Kept {
  spec origin = trip_tag(key, trip)

  claim result.log.size == readings.size
  claim every i in 0..readings.size { result.log[i].reading == readings[i] }
  claim fits_up_to(key, origin, result.log, readings.size)
  claim is_seal_of(key, origin, result.log, result.seal)
  claim is_at_end(origin, result.log, result.open) and result.ended == :ended(result.seal)
  claim never panics

  var (logger, open) = Logger.new_with_checkpoint(key, trip)
  var log = List<Entry>()
  for done, reading in readings {
    invariant log.size == done and logger.count == done and logger.is_for(key, origin)
    invariant logger.last_tag == tag_before(origin, log, done)
      and fits_up_to(key, origin, log, done)

    (entry, checkpoint) = logger.record_with_checkpoint(reading)
    open = checkpoint
    log.push(entry)
  }

  (seal, ended) = logger.seal_with_checkpoint()
  Kept { log, seal, open, ended }
}

pub proof fn checkpoints_change_no_tag_or_seal(key: Key, trip: Str, readings: [Reading]) {
  claim if keep(key, trip, readings) returns kept and write(key, trip, readings) returns plain {
    kept.log == plain.log and kept.seal == plain.seal
  }

  if keep(key, trip, readings) returns kept and write(key, trip, readings) returns plain {
    chains_stay_together(key, trip_tag(key, trip), kept.log, plain.log, readings.size)
  }
}

// The power fails before or after the last entry is stored. The host gets that entry if it needs
// it, and a logger that's in every way the one that it lost.
pub proof fn open_trip_carries_on(key: Key, trip: Str, readings: [Reading], stored: Size) {
  require readings.size - 1 <= stored <= readings.size

  claim if keep(key, trip, readings) returns kept {
    resume(key, trip, kept.log[..stored], kept.open) is :carry_on(logger, missing)
      and missing == kept.log.get(stored)
      and logger.is_for(key, trip_tag(key, trip))
      and logger.count == readings.size
      and logger.last_tag == kept.seal.last_tag
  }
}

pub proof fn ended_trip_gets_its_seal(key: Key, trip: Str, readings: [Reading], found: [Entry]) {
  claim if keep(key, trip, readings) returns kept {
    resume(key, trip, found, kept.ended) is :already_ended(seal) and seal == kept.seal
  }
}

// `found` is any log at all. Even a forged tag is no help, since the last one is in the safe place.
pub proof fn edited_log_is_refused(key: Key, trip: Str, readings: [Reading], found: [Entry]) {
  spec origin = trip_tag(key, trip)

  claim if keep(key, trip, readings) returns kept {
    resume(key, trip, found, kept.open) is :refused
      or (found.size >= readings.size - 1 and found == kept.log.first_items(found.size))
      or restored_collides(key, origin, kept.log, origin, found)
  }

  if keep(key, trip, readings) returns kept
      and resume(key, trip, found, kept.open) is :carry_on(_, _) {
    chains_met_all_along(key, origin, kept.log, origin, found, found.size)
  }
}

// Whatever log comes with them, another trip's checkpoints are refused.
pub proof fn other_trips_checkpoint_is_refused(
  key: Key,
  trip: Str,
  other_trip: Str,
  other_readings: [Reading],
  found: [Entry],
) {
  require trip != other_trip

  spec origin = trip_tag(key, trip)
  spec other_origin = trip_tag(key, other_trip)

  claim if keep(key, other_trip, other_readings) returns other {
    resume(key, trip, found, other.open) is :refused
      or names_collide(key, trip, other_trip)
      or restored_collides(key, other_origin, other.log, origin, found)
  }

  claim if keep(key, other_trip, other_readings) returns other {
    resume(key, trip, found, other.ended) is :refused
      or names_collide(key, trip, other_trip)
      or collide(
        key,
        message_of_seal(origin, other.seal),
        message_of_seal(other_origin, other.seal),
      )
  }

  if keep(key, other_trip, other_readings) returns other
      and resume(key, trip, found, other.open) is :carry_on(_, _) {
    chains_met_all_along(key, other_origin, other.log, origin, found, found.size)
  }
}

// An open trip's checkpoint holds one tag, along with a count and a reading that the log shows
// anyway. That tag is no seal's, whatever count and last tag are put with it.
pub proof fn open_checkpoint_is_no_seal(
  key: Key,
  trip: Str,
  readings: [Reading],
  found: [Entry],
  seal: Seal,
) {
  spec origin = trip_tag(key, trip)
  spec message = message_of_seal(origin, seal)

  claim if keep(key, trip, readings) returns kept
      and verify(key, trip, found, seal) returns verdict {
    match kept.open {
      :started(tag) =>
        seal.tag != tag or verdict.ending is :bad_seal or collide(key, message, trip_message(trip))
      :recorded(count, last) => seal.tag != last.tag
        or verdict.ending is :bad_seal
        or collide(key, message, message_at(origin, kept.log, count - 1))
      :ended(_) => false
    }
  }
}

// Whether a found log's messages collide with the real log's at some position. If it's shorter,
// that includes the message for the real entry that would be put after it.
spec fn restored_collides(
  key: Key,
  origin: Tag,
  real: [Entry],
  found_origin: Tag,
  found: [Entry],
) -> Bool {
  end = found.size
  chains_collide(key, origin, real, found_origin, found, min(end, real.size))
    or (end < real.size
      and collide(
        key,
        message_at(origin, real, end),
        reading_message(end, tag_before(found_origin, found, end), real[end].reading),
      ))
}
