# Reviews

## 2027-01-07, at 951f60d
No bug found.

### What was tried
All of it was done from another project, which added the package with `stet add`.
- README.md's two examples and the demo print what they should.
- 20,000 random trips of up to 20,000 readings got the same verdicts, reports and answers from `resume` as a model in Python with its own SipHash. They had each time given or left out, many ties, the first and last possible times, the longest reach, extreme temperatures and sensor numbers, and empty, long and non-ASCII names. Their logs were whole, edited, cut, doubled, short of an entry, unsealed or resealed.
- Ten million readings from 1, 10 or 1,000 sensors took at most 1.6 s, whether in order, reversed, shuffled, all at one time or spread over 36,000 years. With a million sensors in the terms, or ten million outside them, they took at most 2.4 s. Each found period gave the same figures and reasons when it was written into the terms.
- Twenty roundabout ways to print, encode or compare a key, to copy a logger, or to improve a verdict or a report didn't compile.
- Checkpoints with extreme times and numbers read back from JSON and from bytes.

### For the owner to decide
Each of these follows the tickets or README.md, but passes a load that someone could be hurt by. Sensor 1 is allowed 2 to 8 °C, and the reach is 15 minutes.

1. **With no end given, a load that's hot at its last reading can pass.** It reads 4.0 °C at 08:00 and 08:10, and 30.0 °C at 08:20, and may be too warm for 10 minutes. The last reading counts for one microsecond, so the load passes. Judged up to 08:35, it fails as too warm. With neither time given, even a log whose only reading is 30.0 °C passes. So switching the logger off as the load warms up, and sealing the log, is enough. The report's highest does show the 30.0. Should a load pass when it's out of range at an end that the log supplied?
2. **With the times left out, nothing else catches a host's slip.** A trip reads 4.1, 4.2, 4.3, 11.8 and 12.4 °C, ten minutes apart, and has no allowances, so it fails. Both of the slips below break README.md's rules for hosts, and make it pass. A report doesn't say that its period was found, so someone who's handed only the report can't tell that no paperwork backs it. Should it say?
   - The name was also used for a sound trip a month before, and that log and seal are handed in. With the start given, it fails.
   - The log is cut to three readings, resumed from the third checkpoint and sealed. With the end given, it fails as silent.
3. **A reading cuts off the one before it, however soon it follows.** For an hour, the sensor reads 30.0 °C every ten minutes, and 4.0 °C one microsecond after each. It's too warm for six microseconds, and passes with an allowance of 10 minutes. Had each pair tied, it would be too warm for the whole hour. This could happen if two probes were given one sensor number. Is that the host's to prevent? README.md doesn't warn of it.

A warm reading that ties with a cold one uses none of the warm allowance, so 1.0 and 30.0 °C together can pass with none allowed. The latest ticket says that this stands.
