# coldchain

This Stet package shows whether anyone has edited the temperature log of a refrigerated truck or a pharmacy fridge, and whether the load stayed cold.

The program that runs the logger, called the *host*, gets a keyed tag for each reading and stores it beside the reading. Each tag also covers the tag before it, and the trip ends with a seal over the count and the last tag. An inspector who has the same key can then verify the log, and judge the load by the terms in its paperwork.

## Log a trip, verify it and judge the load
Add the package to your program with `stet add PATH/TO/THIS/FOLDER acme/coldchain`.

```stet
import acme/coldchain { Allowances, Entry, Key, Logger, Reading, SensorTerms, Terms }

fn main() {
  // The logger and the inspector share 16 secret, random bytes.
  key = Key.new(Random.bytes(16))
  trip = "consignment 4411"
  start = Moment.from_seconds(1_800_000_000)  // 08:00 UTC

  // The host stores each tag beside its reading, and the seal at the end.
  var logger = Logger.new(key, trip), log = List<Entry>()
  for i, millidegrees in [i32(4_100), 11_800, 4_300] {
    reading = Reading { time: start + i * 10m, sensor: 1, millidegrees }
    log.push(Entry { reading, tag: logger.record(reading) })
  }

  seal = logger.seal()

  // The inspector verifies the log. A clean log is only one that nobody edited.
  Console.print("clean: {coldchain.verify(key, trip, log, seal).is_clean()}")

  // The paperwork allows 2 to 8 °C for half an hour, and five minutes that are too warm.
  allowances = Allowances { too_cold: 0s, too_warm: 5m, silent: 0s }
  sensors = [SensorTerms { sensor: 1, lowest: 2_000, highest: 8_000, allowances }]
  terms = Terms { start, end: start + 30m, reach: 15m, sensors }

  report = coldchain.inspect(key, trip, log, seal, terms)
  Console.print("passes: {report.passes()}, reasons: {report.reasons}")
  Console.print("too warm for {report.sensors[0].totals.too_warm / 1m} minutes")

  // Someone hides the warm reading.
  log[1].reading.millidegrees = 4_200
  verdict = coldchain.verify(key, trip, log, seal)
  Console.print("clean after the edit: {verdict.is_clean()}")
  if verdict.first_bad is some(position) { Console.print("first bad position: {position}") }
}
```
```text
clean: true
passes: false, reasons: [too_warm(1)]
too warm for 10 minutes
clean after the edit: false
first bad position: 1
```

A longer example stores its log as JSON and prints a whole report. Run it with `stet run demo/main.stet`.

## What the host has to do
- **Use each trip name only once with a key,** and give the inspector the name from the paperwork, not from the log. That stops one trip's log from standing in for another's, and nothing checks it for you. A truck's or a fridge's name alone won't do.
- **Keep the key from whoever might edit the log.** Anyone who has it can write any log. The package can't hide the bytes that you made the key from, so drop your copy.
- **Record each sensor's readings in time order,** or the load fails. That catches a clock that's reset or put back, but a clock that slips back by no more than the gap between readings goes unnoticed. So does one that stands still, since a log can't tell it from readings that tie. Either can hide time out of range.
- **Give each probe its own sensor number.** A reading only counts until the next one with that number, so a cool probe can hide a hot one that reads just before it.
- **Store readings and tags exactly.** A time counts to the microsecond, and a tag needs all 64 bits. Many JSON readers, such as JavaScript's, round numbers that large, so give those a tag as text.

## Carry on after a restart
A host can't just carry on from its stored log, since someone may have cut it, and sealing it again would make the cut look clean. So it keeps the trip's name and latest `Checkpoint` in a *safe place*, which the log's editors may read but can't change or roll back.

```stet
import acme/coldchain { Checkpoint, Entry, Key, Logger, Reading, Seal }

// What the host writes to its safe place.
data Kept { trip: Text, checkpoint: Checkpoint }

fn main() {
  key = Key.new(Random.bytes(16))
  trip = "consignment 4412"

  // These variables, and `kept`, stand for storage that survives a restart.
  var log = List<Entry>(), stored_seal: Seal? = none, spare_seals = List<Seal>()

  var (logger, started) = Logger.new_with_checkpoint(key, trip)
  var kept = Kept { trip, checkpoint: started }

  reading = Reading { time: Clock.now(), sensor: 1, millidegrees: 4_100 }
  (_, recorded) = logger.record_with_checkpoint(reading)
  kept = Kept { trip, checkpoint: recorded }

  // The power fails before the entry is stored, and the host restarts.
  match take coldchain.resume(key, kept.trip, log, kept.checkpoint) {
    :carry_on(resumed, missing) => {
      if missing is some(entry) { log.push(entry) }

      // The host could record more readings here.
      (seal, ended) = resumed.seal_with_checkpoint()
      kept.checkpoint = ended
      stored_seal = seal
    }
    :already_ended(seal) => stored_seal = seal
    :refused => if kept.checkpoint is :ended(seal) { spare_seals.push(seal) }
  }

  verdict = coldchain.verify(key, trip, log, stored_seal)
  Console.print("readings: {log.size}, clean: {verdict.is_clean()}")
}
```
```text
readings: 1, clean: true
```

### The steps
| To | Call | Then write, in this order |
|-|-|-|
| Start a trip | `Logger.new_with_checkpoint` | The name and checkpoint |
| Record a reading | `logger.record_with_checkpoint` | The name and checkpoint, then the entry |
| End the trip | `logger.seal_with_checkpoint` | The name and checkpoint, then the seal |

A checkpoint doesn't hold the name, so keep both in one write, which replaces the one before. Each write has to happen whole or not at all, and be finished before the next begins. Don't show a tag or a seal anywhere until its checkpoint is kept. From then on the reading counts as recorded, or the trip as ended.

After a restart, **settle the trip that's in the safe place before you start another,** since its checkpoint may hold the only copy of its seal. Call `resume` once, with the name and checkpoint from the safe place, and that trip's key and stored log. If the log is lost, pass an empty one.

| Answer | When | What to do |
|-|-|-|
| `:carry_on(logger, missing)` | The trip is open, and the log is exactly what was recorded, or lacks only the last entry. | If `missing` holds that entry, store it first. Then go on with the logger, whose `count` says how many readings are recorded. End this trip before you start another. |
| `:already_ended(seal)` | The trip has ended, whatever state its log is in. | Store the seal with that trip's log. |
| `:refused` | In any other case, including a checkpoint for another key or trip. | Leave the log as it is. If the checkpoint is `:ended(seal)`, the key or the name isn't the trip's own, so store a copy of that seal by itself. Then start a trip with a new name. |

The power may fail anywhere in these steps, even during a recovery, and the tags and the seal still come out as those of an unbroken trip.

- If the name in the safe place is that of your next load, its trip has already started, so don't start it again.
- If the safe place is empty, or you have none, start a trip with a new name. An unsealed log's readings can still be checked, but it's never clean.
- A checkpoint that an earlier version saved without its name still reads back, so long as the name is optional in your record. Take its name from the paperwork of the last trip that was started.

A checkpoint is plain data of a fixed size. In a record of its own, `bytes.encode` writes it in at most 64 bytes.

## Read a verdict
| Ask | For |
|-|-|
| `is_clean()` | Whether every tag fits and the log is all that was sealed |
| `first_bad` | The position, from 0, of the first tag that doesn't fit, or none. A log that was only cut has none, so this alone doesn't make a log clean |
| `status(position)` | `:good` before that position, `:bad` at it, and `:unverified` after it or past the end of the log |
| `ending` | `:no_seal`, or `:bad_seal` if the seal's own tag doesn't fit. Otherwise the log's count and last tag are compared with the seal's, for `:truncated(missing)`, `:overlong(extra)`, `:wrong_last_tag` or `:complete` |

## How a load is judged
### The terms
The period runs from `start` up to but not including `end`, and `reach` is the longest time that one reading can speak for. Each sensor has a lowest and a highest allowed temperature, in thousandths of a degree Celsius, and allowances for how long in all it may be too cold, too warm and silent.

`inspect` refuses no log, but it fails on bad terms, with the first of these that applies: `:end_not_after_start` (only if both are given), `:reach_not_above_zero`, `:no_sensors`, `:sensor_named_twice(sensor)`, `:lowest_above_highest(sensor)` or `:negative_allowance(sensor)`.

You may leave out `start`, `end` or both. A missing start is then the time of the earliest good reading from the terms' sensors. A missing end is one microsecond after the latest, but never past the last time that a `Moment` can hold. If there's no such reading, or the end wouldn't be after the start, there's no period. All sensors share the period, so one that starts late or stops early may be silent for part of it.

**A missing time hides a logger that was switched on late or off early.** Nothing before the earliest reading or after the latest is judged, or counted as silent, so a load can pass on a single reading. Give each time that you know, and check that the report's `period` is plausible for the trip.

### How time is counted
- Only readings that the verdict marks good are used. Each sensor is judged alone, by its readings' times, to the microsecond, whatever order they were recorded in.
- A reading covers the time until that sensor's next later reading, or until the reach runs out, if that's sooner. Only time inside the period counts, though a reading from before the start may cover some of it.
- Covered time is too cold if the reading is below the lowest allowed, too warm if it's above the highest, and otherwise in range. Time that nothing covers is silent.
- A sensor's readings with the same time cover it together. It's too cold if any of them is, and otherwise too warm if any is.

### Why a load fails
A load passes unless one of these reasons applies. They're given in this order, with the last five sensor by sensor, and only if there's a period.

| Reason | When |
|-|-|
| `:log_not_clean` | The verdict isn't clean. |
| `:no_period` | There's no period to judge. |
| `:too_cold(sensor)` | It's over that allowance. A total that equals its allowance isn't over. |
| `:too_warm(sensor)` | It's over that allowance. |
| `:silent(sensor)` | It's over that allowance, or is silent for the whole period. |
| `:out_of_order(sensor)` | One of its good readings has an earlier time than one that was recorded before it, even outside the period. Equal times are fine. A log can't tell a late reading from a clock that went back, which could hide an excursion. |
| `:stopped_out_of_range(sensor)` | The terms give no end, and any of its good readings at its own latest time is too cold or too warm. Nobody knows how long it stayed that way. |

### The report
| Ask | For |
|-|-|
| `passes()`, `reasons` | Whether the load passes, and every reason that it doesn't |
| `verdict` | What `verify` says of the log |
| `period` | The `start` and `end` that were judged, or none. It doesn't say whether they were given or found |
| `sensors` | The three figures below for each sensor, in the terms' order. With no period, the totals are zero, and there are no extremes or stretches |
| `sensors[i].totals` | Its time `in_range`, `too_cold`, `too_warm` and `silent` |
| `sensors[i].extremes` | The `lowest` and `highest` of its readings that cover any of the period, or none if none does |
| `sensors[i].stretches` | Its time that wasn't in range, in order. Each has a `start`, an `end` and a `problem`, which is `:too_cold(lowest)`, `:too_warm(highest)` or `:silent`. Stretches of one kind that touch are one |
| `not_in_terms` | The other sensors that have good readings, once each, lowest number first. They don't affect the outcome |

## The format
A tag is SipHash-2-4, under the key, of these bytes. Numbers are little-endian, and signed ones are in two's complement.

| Tag | Bytes |
|-|-|
| Trip | Its name in UTF-8, `T` |
| Reading | Position (8), previous tag (8), microseconds since 1970 (8), sensor (8), thousandths of a degree Celsius (4), `R` |
| Seal | Count (8), last tag (8), the trip's tag (8), `S` |

The trip's tag is the first reading's previous tag, and an empty log's last tag.

## Speed
Tagging or verifying a reading allocates nothing and takes about 40 ns, and resuming takes about as long as verifying. Inspecting ten million readings, from ten sensors or a thousand and in any order, takes 1 to 2.5 s, whether the period is given or found.

## What's proved, and what's only tested
The proofs hold for every key, trip name, log, seal and terms. Some hold **unless SipHash was beaten,** which means that two different messages that were hashed got the same tag, or that someone found the right tag for bytes that were never tagged with this key. Copying a tag from another trip's log is neither.

### Logging and verifying
It's proved that tags and seals follow the format, and that a log which nobody changed is clean. A verdict's position, statuses and ending are proved to mean what's said above. So readings before the first change stay good, and a log that's shorter than its real seal says is reported as truncated, even if every tag fits.

Unless SipHash was beaten, it's proved that the first entry to be changed or added is the one that's reported, and that no changed reading is good. Altering a reading changes every later tag, any seal but the logger's own is bad, a shortened log is never clean, and one trip's log can't pass for another's.

It's only tested that tags match those from OpenSSL's SipHash, that real tags don't collide in the cases tried, and that a log survives being stored as JSON.

### Restarts
It's proved that asking for checkpoints changes no tag or seal. For an open trip whose log lacks at most the last entry, `resume` gives any missing entry and the same logger that was lost. For an ended trip, it gives the seal and no logger.

Unless SipHash was beaten, it's proved that `resume` refuses any other log for an open trip, and the checkpoints of any other trip, and that an open trip's checkpoint holds no seal's tag.

The steps as a whole are only tested. The tests cut the power between every two writes, edit the logs and change the key. They expect an untouched trip to end clean, no wrong log to be clean, and no ended trip to be reopened or to lose its seal. It's also only tested that a checkpoint is refused under another key, reads back as it was saved, fits in 64 bytes, and in mid-trip holds no other number that makes a seal or is half of the key.

### Judging a load
It's proved that terms are refused, the period is chosen, time is counted and loads pass just as "How a load is judged" says. So is all that it says of a report's `verdict`, `sensors` and `not_in_terms`. Each sensor's totals add up to the period and agree with its stretches. No time is in range unless a good reading within the limits covers it, and a reading that isn't good has no effect on the period or the figures. A period that's found gives the same report as if it had been given, apart from `:stopped_out_of_range`.

It's only tested which reasons a failed load gets and in what order, which sensor a refusal names when several have the same fault, and that ten million readings take under a minute. The tests also compare whole reports with those of a slow model.

### Saved values
It's only tested that a program which recorded its saved types against commit 4026aa8 can be released with today's package, with no edit and nothing to accept, and reads back what it saved. The test covers every type of the package that can be saved. A `Verdict` or a `Report` can't be, and a program whose saved record holds one in a `skip` field has to run `stet accept` once before its next release.

### Panics and the key
It's proved that logging, resuming, verifying and inspecting always finish. Neither they nor making a key can panic, except to stop a trip from having more than 2^56 readings. A key is refused exactly when it isn't 16 bytes long, and the failure holds only its size.

A program doesn't compile if it prints, logs, encodes or compares a Key, prints, logs, encodes or copies a Logger, uses a Logger after sealing it, or sets a field of a Logger, a Verdict or a Report. The package's calls can't print or save anything themselves. It's only tested that `trace` and the message for a refused key don't show its bytes.

### Where the proofs stop
- They say nothing of the load's temperature outside the report's period, and they take each reading's time and sensor number as given.
- They assume that SipHash's tags are too hard to forge or to make collide without the key, and that Stet's `siphash` keeps its own claim.
- They take it that a trip has one Logger at a time, that its name is used once with a key, and that the host writes in the right order and hands back what it stored.
- They cover each restart by itself, given the latest checkpoint. `resume` can't tell that a checkpoint is an old one, or that the trip's logger is still in use.
- They say nothing of running out of memory, of timing, or of reading the key out of the process's memory.

## Changing the package
Start at coldchain.stet, which has a part for each job, and at NOTES.md, which has the rules to keep. The laws that span several calls are in laws/. Check a change with `stet prove --thorough`, and then `stet test --thorough --scripts`.

Only key.stet can read a key's bytes, but no proof rules out a new function that gives them away, or that seals a logger in mid-trip. So test/interface.sh fails when key.stet or the package's interface gains a declaration, a case or a field, until someone has looked at it and listed it there.

Stet knows a saved type by the module that declares it, so moving one stops the hosts that save it, even if its bytes stay the same. test/upgrade.sh catches that, or a change to its fields or cases, by releasing the program in test/released against the package.
