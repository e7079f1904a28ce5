# Notes

## Open questions about the spec
- Should a clock that stands still fail a load? Equal times are in order, so today it doesn't. A sensor reads 4.0 °C at 08:00, 30.0 °C sixty times at 08:10, and 4.0 °C at 08:20. With no times given, it's too warm for only 10 minutes, and passes if that's allowed.

## Rules that must always hold
1. A log that the package wrote and nobody changed verifies clean.
2. Each tag depends on its reading's time, sensor and temperature, and on the tag before it, so altering a reading invalidates every later tag.
3. The position that's reported is never later than the first reading that differs from what was tagged.
4. No reading at or after that position is marked good.
5. A log shorter than its sealed count is reported as truncated, even when every tag in it is valid.
6. Nobody without the key can make a shortened log look clean, whatever they do to the seal.
7. The key is never printed or written into the log.
8. A log, an entry or a seal from one trip can't stand in for another trip's, however alike their names are.
9. A logger is sealed once, and can't be copied or used afterward, since a log could be cut back to any earlier seal.
10. If the host follows README.md's steps and nobody edits anything, a trip whose start reached the safe place ends clean, wherever and however often the power fails, with each recorded reading once and in order.
11. With those steps, no mix of power cuts, restarts and edits gives a clean log that differs from what was recorded, or reopens an ended trip.
12. Nothing that's kept in mid-trip can be used as a seal, or shows the key.
13. A load never passes unless its log is clean, and a reading that isn't good has no effect on the period, or on any total, stretch, temperature, list of sensors or sensor's reason.
14. Each sensor's four totals add up to exactly the period, or are all zero if there's none. Its stretches never overlap, and those of each kind add up to that kind's total.
15. No time is counted as in range unless a good reading within the limits covers it.
16. Terms that give both times have just that period, whatever the log holds. Only they can be refused for their period.
17. A period that's found gives the same report as if the terms had given it, except that only with no end given can a sensor have stopped out of range.
18. A load with no period never passes.
19. A load never passes if a sensor in its terms is over an allowance, is out of order, has stopped out of range, or is silent for the whole period.
20. A host that follows README.md's steps never loses an ended trip's seal.

## Other rules
- A trip survives a restart only if its host has a safe place. A host with none starts a new trip.
- A checkpoint doesn't hold its trip's name, and one that an earlier version saved still reads back.
- Recording does no work for restarts unless the host asks for a checkpoint.
- A trip's name needn't hold a date or a number. Using it once with a key is the host's duty.
- A seal has its own tag. A bad or missing seal is never clean, and isn't called truncated.
- Tags have 64 bits, under a key that the inspector shares. That's enough.
- Every reading is tagged as it's given. No time or temperature is refused as implausible, and a log that's out of order still verifies clean.
- A trip may have no readings, and its name may be empty. Names are compared byte for byte.
- A key that isn't 16 bytes long is refused, and the failure gives only its size.
- The wrong key or trip name looks like tampering: the first reading is bad, and so is the seal.
- A reading that's removed from the middle gives both a bad position and a truncated ending.
- A reading's status depends only on the tags up to it, and not on the seal. So a log whose seal is bad, missing or for another last tag isn't clean, but its readings can all be good.
- Only good readings can supply a time that the terms leave out. So an edited log's period comes from the readings before its first bad tag, and under the wrong key none can be found.
- A period that's found never ends past the last time that a reading can have, so a reading at that very time covers none of it.
- A report gives its period, but not whether that was given or found.
- If several sensors give the same reason to refuse an inspection's terms, the refusal names the one that's met first, reading the terms from the top. For a sensor that's named twice, that's at its second mention.
- A sensor that isn't in the terms is listed even if all its good readings are outside the period.
- When a sensor's readings with the same time are both too cold and too warm, the warm one counts toward the sensor's highest, but toward no warm stretch or total.
- Inspecting ten million readings, from ten sensors or a thousand, takes seconds and not minutes, whether the period is given or found.
