# Reviews

## 2027-01-07, at 951f60d
No bug found.

### What was tried
All of it was done from another project, which added the package with `stet add`.
- README.md's two examples and the demo print what they should.
- 20,000 random trips of up to 20,000 readings got the same verdicts, reports and answers from `resume` as a model in Python with its own SipHash. They had each time given or left out, many ties, the first and last possible times, the longest reach, extreme temperatures and sensor numbers, and empty, long and non-ASCII names. Their logs were whole, edited, cut, doubled, short of an entry, unsealed or resealed.
- Ten million readings from 1, 10 or 1,000 sensors took at most 1.6 s, whether in order, reversed, shuffled, all at one time or spread over 36,000 years. With a million sensors in the terms, or ten million outside them, they took at most 2.4 s. Each found period gave the same figures and reasons when it was written into the terms.
- Twenty roundabout ways to print, encode or compare a key, to copy a logger, or to improve a verdict or a report didn't compile.
- Checkpoints with extreme times and numbers read back from JSON and from bytes.

### For the owner to decide
Each of these follows the tickets or README.md, but passes a load that someone could be hurt by. Sensor 1 is allowed 2 to 8 °C, and the reach is 15 minutes.

1. **With no end given, a load that's hot at its last reading can pass.** It reads 4.0 °C at 08:00 and 08:10, and 30.0 °C at 08:20, and may be too warm for 10 minutes. The last reading counts for one microsecond, so the load passes. Judged up to 08:35, it fails as too warm. With neither time given, even a log whose only reading is 30.0 °C passes. So switching the logger off as the load warms up, and sealing the log, is enough. The report's highest does show the 30.0. Should a load pass when it's out of range at an end that the log supplied?
2. **With the times left out, nothing else catches a host's slip.** A trip reads 4.1, 4.2, 4.3, 11.8 and 12.4 °C, ten minutes apart, and has no allowances, so it fails. Both of the slips below break README.md's rules for hosts, and make it pass. A report doesn't say that its period was found, so someone who's handed only the report can't tell that no paperwork backs it. Should it say?
   - The name was also used for a sound trip a month before, and that log and seal are handed in. With the start given, it fails.
   - The log is cut to three readings, resumed from the third checkpoint and sealed. With the end given, it fails as silent.
3. **A reading cuts off the one before it, however soon it follows.** For an hour, the sensor reads 30.0 °C every ten minutes, and 4.0 °C one microsecond after each. It's too warm for six microseconds, and passes with an allowance of 10 minutes. Had each pair tied, it would be too warm for the whole hour. This could happen if two probes were given one sensor number. Is that the host's to prevent? README.md doesn't warn of it.

A warm reading that ties with a cold one uses none of the warm allowance, so 1.0 and 30.0 °C together can pass with none allowed. The latest ticket says that this stands.

## 2027-01-07, a second review, at d7b84cf
No bug found.

### What was tried
It looked where the review above didn't, again from a project that added the package.
- **Restarts on real files.** A host that follows README.md's steps was killed 2,057 times, at random, over 300 trips. It got back a missing entry 662 times, and an ended trip's seal 43 times. Every log, seal and last checkpoint matched an unbroken trip's, byte for byte. No real power cut was tried.
- **Damaged files.** A stored trip and each kind of checkpoint, as JSON and as bytes, were cut at every length, and had each byte dropped or set to every value. About 41,000 could still be read. No changed trip was clean, no changed reading was good, and `resume` refused every changed checkpoint.
- **Other builds.** 3,000 random trips, with extreme times, temperatures and sensor numbers, gave the same seals and reports in plain, development, JavaScript and Wasm builds. The package passes `stet release`, and so does a host that says `must only panic explicitly`.
- **Upgrading.** With both times given, those trips get the same seals, figures, reasons and refusals as before the latest ticket, from the same caller. Terms that were saved as bytes before it read back the same.
- **Speed.** Ten million readings took at most 2.6 s to inspect and 0.5 s to resume, with sensor numbers chosen to crowd a hash table or times chosen to slow a sort. A million trips of ten readings took 1.4 s.
- **Several callers.** 4,000 trips that shared a key got the same figures on several cores as on one.
- **The key** isn't shown by a failed test or by `stet eval`.

### For the owner to decide
Each of these follows the tickets and README.md. Sensor 1 is allowed 2 to 8 °C, may be too warm for 10 minutes and is never to be silent. The reach is 15 minutes, and the logs are untouched.

1. **A clock that goes back can pass a spoiled load.** README.md doesn't warn of it, and the report doesn't say that a sensor's times went backward. Should either?
   - The sensor reads 4.0 °C every ten minutes from 08:00 to 08:50. A power cut resets its clock to 1970, and it then reads 30.0 °C for ten hours. Judged from 08:00 with no end given, the load passes, **with a highest of 4.0**. So README.md's advice to check `extremes` doesn't help, and the only sign is a period that ends at 08:50. With both times given, or neither, it fails.
   - It reads every ten minutes from 08:00 to 14:50: 30.0 °C from 11:00 to 11:50, and otherwise 4.0. Judged from 08:00 to 14:00, it's too warm for an hour, and fails. If its clock was put back 61 minutes just before 11:00, the earlier readings cut the hot ones off. It's then too warm for 6 minutes, and passes with both times given. This is case 3 of the review above, but needs only one probe.
2. **The steps for a restart don't say to keep the trip's name.** `resume` needs it, and a checkpoint doesn't hold it. The power fails after "load 4411" has ended, but before its seal is stored, and the host comes back with the next load's name. `resume` refuses, so the host starts a trip, as README.md says, and that replaces the only copy of the seal. The log of "load 4411" is then never clean. Under its own name, `resume` would have given the seal. Should the steps keep the name with the checkpoint?
3. **A sensor with no readings at all can pass, if the period is found.** The terms also name sensor 2, and here each may be silent for 20 minutes. Sensor 1 reads 4.0 °C at 08:00 and 08:10 and stops, and sensor 2 never reads. With neither time given, the load passes, since the found period is shorter than the allowance. Should a sensor that covers none of the period fail the load?
