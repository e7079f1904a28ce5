# Notes

## Open question
Should `Verdict` be declared in the coldchain module, as it was at commit 4026aa8? Neither it nor a `Report` can be saved, but a host's saved record can hold one in a field that it marks `skip`. Such a host builds with nothing to confirm, but has to run a plain `stet accept` once before its next release. Moving `Verdict` would spare it that, but would open its fields to all the parts of coldchain.stet, so it stays in verdict.stet.

## Rules that must always hold
1. A log that the package wrote and nobody changed verifies clean.
2. Each tag depends on its reading's time, sensor and temperature, and on the tag before it, so altering a reading invalidates every later tag.
3. The position that's reported is never later than the first reading that differs from what was tagged, and no reading from there on is marked good.
4. A log shorter than its sealed count is reported as truncated, even when every tag in it is valid. Nobody without the key can make it look clean, whatever they do to the seal.
5. The key is never printed, or written into the log or a checkpoint.
6. A log, an entry or a seal from one trip can't stand in for another trip's, however alike their names are.
7. A trip has only one seal, since its log could be cut back to any earlier one. So a logger can't be copied, or used once it's sealed, and nothing that's kept in mid-trip can be used as a seal.
8. A host that follows README.md's steps for a restart can lose power anywhere, any number of times:
   - If nobody edits anything, a trip whose start reached the safe place ends clean, with each recorded reading once and in order.
   - Whatever is edited, no clean log differs from what was recorded, and an ended trip is never reopened and never loses its seal.
9. A load never passes if its log isn't clean, if it has no period, or if a sensor in its terms is over an allowance, is silent for the whole period, is out of order or has stopped out of range.
10. A reading that isn't good has no effect on the period, or on any total, stretch, temperature, list of sensors or sensor's reason.
11. Each sensor's four totals add up to exactly the period, or are all zero if there's none. Its stretches never overlap, and those of each kind add up to that kind's total.
12. No time is counted as in range unless a good reading within the limits covers it.
13. Terms that give both times have just that period, whatever the log holds, and only they can be refused for their period. A period that's found gives the same report as if the terms had given it, except that only with no end given can a sensor have stopped out of range.
14. A program that built against commit 4026aa8 builds with no edit and nothing to confirm, whichever of the package's types it saves, and reads back all that it saved. So each type that can be saved keeps its name, its shape and the module that declares it, and each public function keeps its parameters' names.

## Other rules
- Every reading is tagged as it's given. No time or temperature is refused as implausible, and a log that's out of order still verifies clean.
- A trip may have no readings. Its name needn't hold a date or a number, and may be empty. Names are compared byte for byte.
- Recording does no work for restarts unless the host asks for a checkpoint.
- The wrong key or trip name looks like tampering: the first reading is bad, and so is the seal.
- A reading that's removed from the middle gives both a bad position and a truncated ending.
- A reading's status depends only on the tags up to it. So a log whose seal is bad, missing or for another last tag isn't clean, but its readings can all be good. It isn't called truncated.
- If several sensors give the same reason to refuse an inspection's terms, the refusal names the one that's met first, reading the terms from the top. For a sensor that's named twice, that's at its second mention.
- A sensor that isn't in the terms is listed even if all its good readings are outside the period.
- When a sensor's readings with the same time are both too cold and too warm, the warm one counts toward the sensor's highest, but toward no warm stretch or total.
