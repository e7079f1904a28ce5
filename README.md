# coldchain

A Stet package that shows whether anyone has edited a temperature log. Each reading gets a keyed tag that also covers the tag before it, and the trip ends with a seal over the count and the last tag. An inspector with the same key learns that the log is clean, or else where its first bad tag is and whether readings are missing from the end. Given the paperwork's terms, they also learn whether the load stayed cold.

Add it to a program with `stet add PATH/TO/THIS/FOLDER acme/coldchain`.

```stet
import acme/coldchain { Entry, Key, Logger, Reading }

fn main() {
  // The logger and the inspector share 16 secret, random bytes.
  key = Key.new(Random.bytes(16))

  // The logger's host stores each tag beside its reading, and the seal at the end.
  var logger = Logger.new(key, "consignment 4411"), log = List<Entry>()
  for millidegrees in [i32(4_100), 11_800, 4_300] {
    reading = Reading { time: Clock.now(), sensor: 1, millidegrees }
    log.push(Entry { reading, tag: logger.record(reading) })
  }

  seal = logger.seal()

  // Someone hides the excursion.
  log[1].reading.millidegrees = 4_200

  verdict = coldchain.verify(key, "consignment 4411", log, seal)
  Console.print("clean: {verdict.is_clean()}")  // clean: false
  if verdict.first_bad is some(position) { Console.print("first bad: {position}") }  // first bad: 1
}
```

demo/main.stet also stores a log as JSON, reports each kind of ending, and inspects a day's load. `stet build demo/main.stet -o tmp/demo && tmp/demo` runs it.

## The verdict
| Ask | For |
|-|-|
| `is_clean()` | Whether every tag fits and the log is all that was sealed |
| `first_bad` | The position, from 0, of the first tag that doesn't fit, or none. A log that was only cut has none, so this alone doesn't make a log clean |
| `status(position)` | `:good` before that position, `:bad` at it, and `:unverified` after it or past the end of the log |
| `ending` | `:complete`, `:truncated(missing)`, `:overlong(extra)`, `:wrong_last_tag`, `:bad_seal` or `:no_seal` |

## Whether the load stayed cold
A clean log is only one that nobody edited. `inspect` verifies the log, and judges the load by the terms in its paperwork.

```stet
import acme/coldchain { Allowances, Entry, Key, Logger, Reading, SensorTerms, Terms }

fn main() {
  key = Key.new(Random.bytes(16))
  start = Moment.from_seconds(1_800_000_000)  // 08:00 UTC

  // Sensor 1 reads every ten minutes, and stops early.
  var logger = Logger.new(key, "consignment 4412"), log = List<Entry>()
  for i, millidegrees in [i32(4_100), 11_800, 4_300] {
    reading = Reading { time: start + i * 10m, sensor: 1, millidegrees }
    log.push(Entry { reading, tag: logger.record(reading) })
  }

  seal = logger.seal()

  // It's allowed 2 to 8 °C, and may be too warm for ten minutes of the hour.
  allowances = Allowances { too_cold: 0s, too_warm: 10m, silent: 0s }
  sensors = [SensorTerms { sensor: 1, lowest: 2_000, highest: 8_000, allowances }]
  terms = Terms { start, end: start + 1h, reach: 15m, sensors }

  report = coldchain.inspect(key, "consignment 4412", log, seal, terms)
  Console.print("passes: {report.passes()}")  // passes: false
  Console.print("reasons: {report.reasons}")  // reasons: [silent(1)]
  for own in report.sensors {
    Console.print("sensor {own.sensor} in range: {own.totals.in_range / 1m} minutes")  // 25 minutes

    // It was too warm from 08:10 to 08:20, at 11.8 °C, and silent from 08:35 to 09:00.
    for stretch in own.stretches {
      Console.print("{stretch.start} to {stretch.end}: {stretch.problem}")
    }
  }
}
```

### The terms
The period runs from `start` up to but not including `end`. `reach` is the longest time that one reading can speak for. Each sensor has its lowest and highest allowed temperature, and allowances for how long in all it may be too cold, too warm and silent.

No log is refused, but terms are. `inspect` then fails with a `BadTerms`, which is the first of these that applies: `:end_not_after_start`, `:reach_not_above_zero`, `:no_sensors`, `:sensor_named_twice(sensor)`, `:lowest_above_highest(sensor)` or `:negative_allowance(sensor)`. Terms are refused for their period only if they give both times.

### When the paperwork has no loading or delivery time
Leave out `start`, `end` or both, as in `Terms { reach: 15m, sensors }`, and the log supplies what's missing.

**A missing time hides a logger that was switched on late or off early.** Nothing before the earliest reading or after the latest is then judged, or counted as silent, so a load can pass on a single reading. Give each time that you know, and check that the report's `period` is plausible for the trip.

- A missing start is the time of the earliest reading. A missing end is one microsecond after the latest, so that this reading counts, but never past the last time that a `Moment` can hold.
- Only good readings from the terms' sensors are used for this, by their times, whatever order they were recorded in.
- All sensors share the one period, so one that starts late or stops early may be silent for part of it.
- If there's no reading to supply a missing time, or the end wouldn't be after the start, there's no period. Each sensor then has totals of zero, no stretches and no extremes, and the load fails with `:no_period`.

### How time is counted
- Only readings that the verdict marks good are used. Each sensor is judged alone, by its readings' times, whatever order they were recorded in. Times are exact to the microsecond.
- A reading covers the time from its own until that sensor's next later reading, or until the reach runs out, if that's sooner. Only time inside the period counts, so a reading from before the start may cover some of it, and one at the end covers none.
- Covered time is too cold if the reading is below the lowest allowed, too warm if it's above the highest, and otherwise in range. Time that nothing covers is silent.
- A sensor's readings with the same time cover it together. It's too cold if any of them is, and otherwise too warm if any is.

### What fails a load whatever its allowances
If there's a period, a sensor in the terms also fails the load in these cases:
- **It's silent for the whole period,** whether that was given or found. The reason is `:silent`, as when it's over that allowance.
- **It's out of order.** One of its good readings has an earlier time than another that was recorded before it, even outside the period. Equal times are fine. A log can't tell a late reading from a clock that went back, which could hide an excursion.
- **It has stopped out of range.** The terms give no end, and any of its good readings at its own latest time is too cold or too warm. Nobody knows how long it stayed that way. Terms that give an end never get this reason.

### The report
| Ask | For |
|-|-|
| `passes()` | Whether the log is clean, there's a period, and no sensor is over an allowance or in one of the cases above. A total that equals its allowance isn't over |
| `reasons` | Every reason that it doesn't pass: first `:log_not_clean`, then `:no_period`, and then, sensor by sensor, `:too_cold(sensor)`, `:too_warm(sensor)`, `:silent(sensor)`, `:out_of_order(sensor)` and `:stopped_out_of_range(sensor)`. With no period, no sensor gives a reason |
| `verdict` | What `verify` says of the log |
| `period` | The `start` and `end` that were judged, whether they were given or found, or none if there's no period |
| `sensors` | A `SensorReport` for each sensor, in the terms' order |
| `not_in_terms` | The other sensors that have good readings, once each, lowest number first. They don't affect the outcome |

| Ask a `SensorReport` | For |
|-|-|
| `totals` | Its time `in_range`, `too_cold`, `too_warm` and `silent` |
| `extremes` | The `lowest` and `highest` of the readings that cover any of the period, or none if none does |
| `stretches` | The time that wasn't in range, in order. Each has a `start`, an `end` and a `problem`, which is `:too_cold(lowest)`, `:too_warm(highest)` or `:silent`. Stretches of one kind that touch are one |

Ten million readings, from ten sensors or a thousand and in any order, take 1 to 2.5 s, whether the period is given or found.

## What the host has to do
- **Use each trip name only once with a key,** and give the inspector the name from the paperwork, not from the log. That's what stops one trip's log from standing in for another's, and nothing checks it for you. A truck's or a fridge's name alone won't do.
- **Keep the key from whoever might edit the log.** Anyone who has it can write any log. The package can't hide the bytes that you made the key from, so drop your copy.
- **Record each sensor's readings in time order,** or the load fails. That catches a clock that's reset or put back in mid-trip, but a clock that slips back by no more than the gap between readings goes unnoticed. So does one that stands still.
- **Give each probe its own sensor number.** A reading only counts until the next one with that number, so a cool probe can hide a hot one. If one reads 30 °C every ten minutes for an hour, and the other 4 °C a microsecond after each, the load is too warm for just six microseconds.
- **Store readings and tags exactly.** A time counts to the microsecond, and a tag needs all 64 bits. Many JSON readers, such as JavaScript's, round numbers that large, so give those a tag as text.

### After a restart
The stored log can't tell the host whether to carry on with a trip, since someone may have cut it and deleted its seal. Sealing it again would make the cut look clean. So the host keeps a `Checkpoint` in a safe place, which the log's editors may read but can't change or roll back. Each one replaces the one before. It's plain data of a fixed size: the trip's tag at the start, then the count and the last entry, and at the end the seal. In a record of its own, `bytes.encode` writes it in at most 64 bytes.

**Keep the trip's name in the safe place too,** in the same write as each checkpoint. `resume` needs the name, and a checkpoint doesn't hold it.

| To | Call | Then write, in this order |
|-|-|-|
| Start a trip | `(logger, checkpoint) = Logger.new_with_checkpoint(key, trip)` | The name and checkpoint |
| Record a reading | `(entry, checkpoint) = logger.record_with_checkpoint(reading)` | The name and checkpoint, then the entry |
| End the trip | `(seal, checkpoint) = logger.seal_with_checkpoint()` | The name and checkpoint, then the seal |

Each write has to happen whole or not at all, and be finished before the next begins. Don't show a tag or a seal anywhere until its checkpoint is kept. From then on the reading counts as recorded, or the trip as ended.

After a restart, **settle the trip that's in the safe place before you start another,** whatever load comes next. A new trip replaces its checkpoint, which may hold the only copy of its seal. Call `coldchain.resume(key, trip, log, checkpoint)` once, with the name and checkpoint from the safe place, and that trip's key and stored log. If the log is lost, pass an empty one. It takes about as long as verifying the log.

| Answer | When | What to do |
|-|-|-|
| `:carry_on(logger, missing)` | The trip is open, and the log is exactly what was recorded, or lacks only the last entry | If `missing` holds that entry, store it first. Then go on with the logger, whose `count` says how many readings are recorded. End this trip before you start another |
| `:already_ended(seal)` | The trip has ended, whatever state its log is in | Store the seal with that trip's log |
| `:refused` | Anything else, including a checkpoint for another key or trip | Leave the log as it is. If the checkpoint is `:ended(seal)`, the key or the name isn't the trip's own, so store a copy of that seal by itself. Then start a trip with a new name |

If the name in the safe place is that of your next load, its trip has already started, so don't start it again.

The power may fail anywhere in these steps, including during a recovery. The tags and the seal come out as those of an unbroken trip. host.tests has a host that follows them.

A checkpoint that was saved without its name still reads back, so long as the name is optional in your record. Take its name from the paperwork of the last trip that was started.

If the safe place is empty, or you have none, start a trip with a new name. The inspector can still check an unsealed log's readings, but it's never clean.

## The format
A tag is SipHash-2-4, under the key, of these bytes. Numbers are little-endian, and signed ones are in two's complement.

| Tag | Bytes |
|-|-|
| Trip | Its name in UTF-8, `T` |
| Reading | Position (8), previous tag (8), microseconds since 1970 (8), sensor (8), thousandths of a degree Celsius (4), `R` |
| Seal | Count (8), last tag (8), the trip's tag (8), `S` |

The trip's tag is the first reading's previous tag, and an empty log's last tag. Tagging or verifying a reading allocates nothing and takes about 40 ns, so ten years of readings, five minutes apart, verify in about 40 ms.

## What's proved
For every key, trip name, log and seal:
- A log that the logger wrote and nobody changed verifies clean.
- Each tag is SipHash-2-4, under the 16 bytes that were given, of the bytes in the table above. Changing a reading, its position, the tag before it or any part of the trip's name changes the bytes that are hashed.
- The reported position is that of the first tag that doesn't fit. Every reading before it is marked good, and none from there on. Readings before the first change to a log stay good.
- With the seal that the logger made, a log that's too short is reported as truncated, with the number missing, whether or not its tags fit. Each other ending is reported exactly when it applies.
- Asking for checkpoints changes no tag or seal.
- With an open trip's checkpoint, and a log that's whole or lacks only its last entry, `resume` gives any missing entry and a logger that's the same as the one that was lost.
- With an ended trip's checkpoint, `resume` gives that trip's seal and no logger, whatever the log holds.
- Logging, resuming, verifying and inspecting always finish. Neither they nor making a key can panic, except to stop a trip from having more than 2^56 readings.
- A key is refused exactly when it isn't 16 bytes long, and the failure holds only its size.

And for all terms too:
- Terms are refused exactly when they have a fault that "The terms" lists. The refusal gives the first kind that applies, and any sensor that it names has that fault.
- A report's verdict is the one that `verify` gives.
- The report's period has each time that the terms give, and takes a missing one from the good readings of the terms' sensors, as described above. There's no period exactly when no reading supplies a missing time, or the end wouldn't be after the start.
- A period that's found gives the same report as if the terms had given it, except that only terms with no end get `:stopped_out_of_range`.
- With neither time given, every good reading of the terms' sensors counts toward its sensor's `extremes`, unless it's at the last time that a `Moment` can hold.
- A load passes exactly when its log is clean, it has a period, and no sensor in the terms is over an allowance, is silent for the whole period, is out of order or has stopped out of range. Which reasons are given when it fails, and their order, is only tested.
- So if a load passes, each sensor in its terms has a reading that reaches into the period, and its times never go back. With no end given, its readings at its latest time are within its limits.
- A reading that isn't good has no effect on the period, or on any total, stretch, temperature or list of sensors.
- Each sensor's four totals add up to exactly the period, and its stretches of each kind add up to that kind's total. With no period, its totals are zero, and it has no stretches and no `extremes`.
- A sensor's stretches are in order and inside the period. They never overlap, and two of one kind never touch.
- Each microsecond of the period is in a stretch of the kind that "How time is counted" gives it, or in none if it's in range. So no time is counted as in range unless a good reading within the limits covers it.
- A sensor's `extremes` are the lowest and highest of its good readings that cover any of the period, and are none exactly when it's silent for all of it. A cold stretch has the lowest of those that cover any of it, and a warm one the highest.
- `not_in_terms` has just the other sensors with good readings, once each and lowest first.

These are proved **unless SipHash was beaten.** That means that two of the messages involved got the same tag though they differ, or that someone found the right tag for bytes that were never tagged with this key. Copying a tag from another trip's log is neither, so it's covered.
- A reading that was changed or added is never marked good. The reported position is exactly that of the first entry that was changed or added, even if only its tag was.
- A shortened log is never clean, whatever seal comes with it.
- Any seal but the one that the logger made is reported as bad.
- Had a reading been different, its tag and every later one would be different too.
- Under another trip's name, a log's seal is bad, and so is its first reading.
- With an open trip's checkpoint, `resume` refuses every log but the one that was recorded, whole or without its last entry.
- `resume` refuses the checkpoints of a trip with another name, whatever the log holds.
- The tag in an open trip's checkpoint can't be used as a seal's, whatever count and last tag are put with it.

proved.stet has the laws that span the logger and the verifier, and those about inspections.

### Where the proofs stop
- They say nothing of the load's temperature outside the report's period.
- They take each reading's time and sensor number as given. A clock that slips back a little, or two probes with one number, can still hide time out of range.
- They assume that SipHash's tags are too hard to forge or to make collide without the key, and that Stet's `siphash` keeps its own claim.
- They take it that a trip has one Logger at a time, that its name is used once with a key, and that the host hands back what it stored. Storage is the host's job, and so is the order of its writes.
- They cover each restart by itself, given the latest checkpoint. `resume` can't tell that a checkpoint is an old one, or that the trip's logger is still in use.
- They say nothing of running out of memory, of timing, or of reading the key out of the process's memory.

## What the compiler refuses
A program doesn't compile if it prints, logs, encodes or compares a Key, prints, logs, encodes or copies a Logger, uses a Logger after sealing it, or sets a field of a Logger, a Verdict or a Report. `trace` hides a key's bytes. test/misuse.sh tries each of those. Making a key, logging, resuming, verifying and inspecting can't print or save anything themselves.

Only key.stet can read a key's bytes, and it passes them to SipHash and nowhere else. No proof rules out a new function that gives them away, or that seals a logger in mid-trip. So test/interface.sh fails when key.stet or the package's interface gains a declaration, a case or a field, even a private one, until someone has looked at it and added it there. test/interface_catches.sh tries that with private fields.

## What's only tested
- That tags and seals match ones from OpenSSL's SipHash, including for an empty name and a long one.
- That real tags don't collide in the cases tried: after a reading is altered, under another key, and under trip names that are nearly the same.
- That random edits, removals, repeats, swaps, cuts and splices from another trip get the same verdict as a comparison with the original log.
- That a host which follows the steps for a restart ends an untouched trip clean, wherever and however often the power fails, and that no mix of power cuts, restarts and edits makes a wrong log clean or reopens an ended trip.
- That such a host never loses an ended trip's seal as it goes from one load to the next, even if its logs are emptied or its key is changed.
- That a checkpoint is refused under another key, reads back from JSON and from bytes, even if it was saved without its name, fits in 64 bytes, and in mid-trip holds no other number that makes a seal, nor either half of the key.
- That a failed load gets every reason, in order, and that whole reports match those of a slow model that asks about each microsecond in turn.
- That a load which passes with only a start given has every reading since then in its `extremes`, even if its clock was put back, and that with neither time given, a later end would add nothing to its time too cold or too warm.
- Which sensor a refusal names when several have the same fault.
- That ten million readings are inspected in under a minute, with the period given or found, which test/large.stet times.
- That the message for a refused key doesn't show it, and that the demo's log survives being stored as JSON.
