# coldchain

A Stet package that shows whether anyone has edited a temperature log. Each reading gets a keyed tag that also covers the tag before it, and the trip ends with a seal over the count and the last tag. An inspector with the same key learns that the log is clean, or else where its first bad tag is and whether readings are missing from the end.

Add it to a program with `stet add PATH/TO/THIS/FOLDER acme/coldchain`.

```stet
import acme/coldchain { Entry, Key, Logger, Reading }

fn main() {
  // The logger and the inspector share 16 secret, random bytes.
  key = Key.new(Random.bytes(16))

  // The logger's host stores each tag beside its reading, and the seal at the end.
  var logger = Logger.new(key, "consignment 4411"), log = List<Entry>()
  for millidegrees in [i32(4_100), 11_800, 4_300] {
    reading = Reading { time: Clock.now(), sensor: 1, millidegrees }
    log.push(Entry { reading, tag: logger.record(reading) })
  }

  seal = logger.seal()

  // Someone hides the excursion.
  log[1].reading.millidegrees = 4_200

  verdict = coldchain.verify(key, "consignment 4411", log, seal)
  Console.print("clean: {verdict.is_clean()}")  // clean: false
  if verdict.first_bad is some(position) { Console.print("first bad: {position}") }  // first bad: 1
}
```

demo/main.stet also stores a log as JSON, and reports each kind of ending. `stet build demo/main.stet -o tmp/demo && tmp/demo` runs it.

## The verdict
| Ask | For |
|-|-|
| `is_clean()` | Whether every tag fits and the log is all that was sealed |
| `first_bad` | The position, from 0, of the first tag that doesn't fit, or none. A log that was only cut has none, so this alone doesn't make a log clean |
| `status(position)` | `:good` before that position, `:bad` at it, and `:unverified` after it or past the end of the log |
| `ending` | `:complete`, `:truncated(missing)`, `:overlong(extra)`, `:wrong_last_tag`, `:bad_seal` or `:no_seal` |

## What the host has to do
- **Use each trip name only once with a key,** and give the inspector the name from the paperwork, not from the log. That's what stops one trip's log from standing in for another's.
- **Keep the key from whoever might edit the log.** Anyone who has it can write any log. The package can't hide the bytes that you made the key from, so drop your copy.
- **Store readings and tags exactly.** A time counts to the microsecond, and a tag needs all 64 bits.
- **To carry on with an unsealed trip after a restart,** record the stored readings again in a new Logger with the same key and name. Stop if a tag differs from the stored one, since the log was then changed. Nothing is sealed yet, so readings that were cut from the end meanwhile go unnoticed, unless the host has kept `logger.count` somewhere safe.

## The format
A tag is SipHash-2-4, under the key, of these bytes. Numbers are little-endian, and signed ones are in two's complement.

| Tag | Bytes |
|-|-|
| Trip | Its name in UTF-8, `T` |
| Reading | Position (8), previous tag (8), microseconds since 1970 (8), sensor (8), thousandths of a degree Celsius (4), `R` |
| Seal | Count (8), last tag (8), the trip's tag (8), `S` |

The trip's tag is the first reading's previous tag, and an empty log's last tag. Tagging or verifying a reading allocates nothing and takes about 40 ns, so ten years of readings, five minutes apart, verify in about 40 ms.

## What's proved
- A log that the logger wrote and nobody changed verifies clean.
- Each tag is the keyed hash of a reading, its position and the tag before it. Changing any of those changes the bytes that are hashed.
- The reported position is that of the first tag that doesn't fit. Every reading before it is marked good, and none from there on. Readings before the first change to a log stay good.
- A log that's shorter than its seal's count is reported as truncated, with the number missing, whether or not its tags fit. That takes the seal that the logger made, since an edited seal's count can't be trusted.
- A reading that was changed or added is never marked good, and the reported position is never later than it, unless the log holds the right hash for bytes that the logger tagged for none of the trip's readings.
- A shortened log is never clean, unless its seal holds the right hash for bytes other than those that the logger sealed.

The last two rest on SipHash being too hard to forge without the key, which is assumed and not proved. proved.stet has the laws that span the logger and the verifier.

The compiler refuses a program that prints, logs or encodes a Key or a Logger, or uses a Logger after sealing it. Only key.stet can read a key's bytes, and it passes them to SipHash and nowhere else. The one check left at run time is that a logger's count stays within 2^56.

## What's only tested
- That the hash is SipHash-2-4 under the given key, and that the bytes are laid out as above. Tags and seals are compared with ones from OpenSSL's SipHash.
- That the tags really do differ: every later one after a reading is altered, and all of them under another key or trip name.
- Which ending is reported for a log that's neither clean nor truncated.
- That random edits, removals, repeats, swaps, cuts and splices from another trip get the same verdict as a comparison with the original log.
