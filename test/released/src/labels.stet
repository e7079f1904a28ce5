// A caller may label any argument, so a parameter's name is part of the package's interface. This
// labels every one, including those of the definitions that a host's own claims can use.
import acme/coldchain { Checkpoint, Entry, Key, Logger, Reading, Seal, Tag, Terms, Verdict }

pub fn call_each_function(secret: [u8], trip: Str, reading: Reading, terms: Terms) {
  key = Key.new(bytes: secret)
  _ = Logger.new(key: key, trip: trip)
  var (logger, kept) = Logger.new_with_checkpoint(key: key, trip: trip)
  _ = logger.record(reading: reading)
  _ = logger.record_with_checkpoint(reading: reading)
  _ = coldchain.resume(key: key, trip: trip, log: [], kept: kept)
  _ = coldchain.verify(key: key, trip: trip, log: [], seal: none).status(position: 0)
  _ = coldchain.inspect(key: key, trip: trip, log: [], seal: none, terms: terms)
}

pub spec fn uses_each_definition(
  logger: Logger,
  key: Key,
  tag: Tag,
  log: [Entry],
  seal: Seal,
  kept: Checkpoint,
  verdict: Verdict,
) -> Bool {
  logger.is_for(key: key, start: tag)
    and coldchain.tag_before(start: tag, log: log, position: 0) == tag
    and coldchain.fits(key: key, start: tag, log: log, position: 0)
    and coldchain.fits_up_to(key: key, start: tag, log: log, end: 0)
    and coldchain.is_genuine(key: key, start: tag, seal: seal)
    and coldchain.is_seal_of(key: key, start: tag, log: log, seal: seal)
    and coldchain.is_at_end(start: tag, log: log, kept: kept)
    and coldchain.is_one_past_end(key: key, start: tag, log: log, kept: kept)
    and coldchain.good_part(log: log, verdict: verdict) == log
}
