# Notes

## Open questions about the spec
- **May one key serve several trips?** The spec doesn't say. If it did, and only the key went into the tags, a good trip's log and seal could stand in for a bad trip's. So the logger and the inspector both give a trip name, such as a consignment number, and the chain starts from it. A name must be used only once with a key, and the package can't check that. If it's reused, as "truck 7" might be each day, one day's log and seal pass as clean for another's. Should the name have to include a date or a trip number?
- **What if the seal is edited or lost?** The spec's seal holds a count and the last tag, and anyone who cuts a log can read both off what's left. So the seal has a keyed tag of its own. A seal that's absent or doesn't fit is reported as such, and not as a truncation, since there's then no count to trust.
- **Must a trip survive a restart of the logger's host?** The spec doesn't say, and the package has no call for it. README.md's steps need a place that the log's editors can't change, since the log alone can't show that it was cut or once had a seal. With no such place, or if the power fails between saving a tag and storing its reading, the trip stays unsealed and is never clean.
- **Are 64-bit tags enough?** They're what SipHash gives. A guess at one succeeds once in 2^64 tries, and can't be tried without the key. But whoever has the key can write any log, and that includes the inspector.

## Rules that must always hold
1. A log that the package wrote and nobody changed verifies clean.
2. Each tag depends on its reading's time, sensor and temperature, and on the tag before it, so altering a reading invalidates every later tag.
3. The position that's reported is never later than the first reading that differs from what was tagged.
4. No reading at or after that position is marked good.
5. A log shorter than its sealed count is reported as truncated, even when every tag in it is valid.
6. Nobody without the key can make a shortened log look clean, whatever they do to the seal.
7. The key is never printed or written into the log.
8. A log, an entry or a seal from one trip can't stand in for another trip's, however alike their names are.
9. A logger is sealed once, and can't be copied or used afterward, since a log could be cut back to any earlier seal.
10. Following README.md's steps for a restart never makes a cut or altered log clean, or reopens a sealed trip.

## Other rules
- Every reading is tagged as it's given. Times needn't be in order or distinct, and no temperature is refused as implausible.
- A trip may have no readings, and its name may be empty. Names are compared byte for byte.
- A key that isn't 16 bytes long is refused, and the failure gives only its size.
- The wrong key or trip name looks like tampering: the first reading is bad, and so is the seal.
- A reading that's removed from the middle gives both a bad position and a truncated ending.
- A reading's status depends only on the tags up to it, and not on the seal. So a log whose seal is bad, missing or for another last tag isn't clean, but its readings can all be good.
