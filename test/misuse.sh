#!/bin/sh
# Some rules hold because a program that breaks them doesn't compile. This writes such programs, as
# a user of the package would, and expects each to be refused for the right reason.
set -eu

mkdir -p tmp
folder=$(mktemp -d tmp/misuse.XXXXXX)
trap 'rm -rf "$folder"' EXIT
program=$folder/main.stet
status=0

# Writes a program that has a key and a logger, and ends with the given lines.
write() {
  cat > "$program" <<END
import bytes
import coldchain { Entry, Key, Logger, Reading }
import json
${import:-}

fn main() {
  key = Key.new("sixteen secrets!")
  reading = Reading { time: Moment.epoch(), sensor: 1, millidegrees: 4_000 }
  var logger = Logger.new(key, "truck 7")
  log = [Entry { reading, tag: logger.record(reading) }]
END
  printf '  %s\n' "$@" >> "$program"
  echo '}' >> "$program"
}

report() {
  echo "FAILED: $1"
  cat "$folder/output"
  status=1
}

# accepted LINE...
accepted() {
  write "$@"
  stet check "$program" > "$folder/output" 2>&1 || report "this should compile: $*"
}

# refused ERROR LINE... expects that error and no other, so that a typo can't pass for a refusal.
refused() {
  expected=$1
  shift
  write "$@"
  if stet check "$program" > "$folder/output" 2>&1; then
    report "this shouldn't compile: $*"
  elif [ "$(sed -n 's/^[^ ]*: error: \([a-z-]*\):.*/\1/p' "$folder/output")" != "$expected" ]; then
    report "this should be refused with $expected alone: $*"
  fi
}

# What a host stores can be printed and encoded.
accepted 'Console.print("{log[0]} {json.encode(log[0].tag)} {bytes.encode(log[0].tag).size}")'

# A key can't, and nor can the logger that holds one.
for holder in key logger; do
  refused not-printable "Console.print(\"{$holder}\")"
  refused interpolation-type "Log.line(\"{$holder}\")"
  refused unmet-trait "_ = json.encode($holder)"
  refused unmet-trait "_ = bytes.encode($holder)"
done

# Nor can it be read, compared with a guess or used to hash anything else.
refused private-field '_ = key.bytes'
refused private-field '_ = logger.key'
refused not-comparable '_ = key == Key.new("a guess at a key")'
import='import ../../key { keyed_hash }'
refused not-listed '_ = keyed_hash(key, "anything")'
import=

# `trace` shows even private fields, so only the `sealed` wrapper keeps the key out of it.
write 'trace(key)' 'trace(logger)'
stet run "$program" > "$folder/output" 2>&1 || report "the program that traces a key should run"
[ "$(grep -c 'Key { bytes: Hidden }' "$folder/output")" = 2 ] || report "a trace should hide the key"

# A logger is sealed once, at the end. With an earlier seal, a log could be cut back and be clean.
accepted '_ = logger.record(reading)' '_ = logger.seal()'
refused use-after-move '_ = logger.seal()' '_ = logger.record(reading)'
refused use-after-move '_ = logger.seal()' '_ = logger.seal()'

# Nor can that seal come from a copy of the logger, or from winding it back.
refused unmet-trait '_ = (copy logger).seal()'
refused use-after-move 'var spare = logger' '_ = spare.record(reading)' '_ = logger.seal()'
accepted 'Console.print("{logger.count} {logger.last_tag}")'
refused private-field 'logger.count = 0'
refused private-field 'logger.last_tag = 0'
refused private-field 'logger.origin = 0'

# The same goes for a logger that keeps checkpoints, and for one that has been resumed.
refused use-after-move '_ = logger.seal_with_checkpoint()' '_ = logger.record(reading)'
kept='(_, kept) = logger.record_with_checkpoint(reading)'
answer='answer = coldchain.resume(key, "truck 7", log, kept)'
accepted "$kept" "$answer" 'if take answer is :carry_on(resumed, _) { _ = resumed.seal() }'
refused unmet-trait "$kept" "$answer" '_ = copy answer'
refused not-printable "$kept" "$answer" 'Console.print("{answer}")'

# A verdict can be read, but not improved.
verdict='var verdict = coldchain.verify(key, "truck 7", log, none)'
accepted "$verdict" 'Console.print("{verdict.first_bad else 0} {verdict.ending}")'
refused private-field "$verdict" 'verdict.first_bad = none'
refused private-field "$verdict" 'verdict.ending = :complete'
refused private-field "$verdict" 'verdict.size = 2'

# Nor can a report on the load.
terms='terms = coldchain.Terms { start: reading.time, end: reading.time + 1h, reach: 15m, sensors: [] }'
report='var report = coldchain.inspect(key, "truck 7", log, none, terms)'
accepted "$terms" "$report" 'Console.print("{report.passes()} {report.reasons} {report.sensors.size}")'
refused private-field "$terms" "$report" 'report.reasons = []'
refused private-field "$terms" "$report" 'report.period = none'
refused private-field "$terms" "$report" 'report.sensors[0].totals.silent = 0s'

exit $status
