#!/bin/sh
# misuse.sh can only try names that it knows. A new method or field could hand out a key's bytes, or
# a seal in mid-trip, under any name. So this fails if key.stet, the package's interface or its
# types have anything but what's listed here.
#
# Before you change a list, make sure that the new signature or field gives away nothing of a key,
# holds no tag for an edited log, and can't seal, copy or wind back a logger that's still in use.
set -eu

status=0

# compare WHERE ACTUAL expects what was found there to be the list on standard input.
compare() {
  expected=$(cat)
  if [ "$2" != "$expected" ]; then
    printf 'FAILED: %s should have\n%s\n\nbut has\n%s\n\n' "$1" "$expected" "$2"
    status=1
  fi
}

# This also drops the hint and the index that `stet doc` adds to a long list.
without_comments() { sed -e '/^`stet doc/d' -e '/^[a-z]* has: /d' -e '/^ *\/\//d' -e 's/  \/\/.*//'; }

# only_types 1 keeps each `type` declaration, and only_types 0 keeps all the rest.
only_types() { awk -v wanted="$1" '/^[^ }]/ { inside = /^([a-z]+ )*type / } inside == wanted && NF'; }

# --quiet shows private names and fields too.
compare key.stet "$(stet doc ./key.stet --quiet | without_comments)" <<'END'
key.stet
const key_size = 16
sealed Hidden
pub type Key { bytes: Hidden<[u8; key_size]> }
pub data WrongKeySize { size: Size }
WrongKeySize is Shown {
  fn text(self) -> Text
}
pub fn Key.new(bytes: [u8]) -> Key fails WrongKeySize
pub fn keyed_hash(key: Key, message: [u8]) -> u64
END

# The compiler's list includes the module's parts, and what it exports from other modules. It hides
# private fields, so each `type` is left to the next list.
interface=$(stet doc ./coldchain.stet | without_comments | only_types 0)

compare 'the interface' "$interface" <<'END'
coldchain.stet
logging.stet (part of coldchain)
pub data Entry { reading: Reading, tag: Tag }
pub data Seal { count: Size, last_tag: Tag, tag: Tag }
pub fn Logger.new(key: Key, trip: Str) -> Logger
pub fn Logger.record(edit self, reading: Reading) -> Tag
pub fn Logger.seal(take self) -> Seal
resuming.stet (part of coldchain)
pub fn Logger.new_with_checkpoint(key: Key, trip: Str) -> (Logger, Checkpoint)
pub fn Logger.record_with_checkpoint(edit self, reading: Reading) -> (Entry, Checkpoint)
pub fn Logger.seal_with_checkpoint(take self) -> (Seal, Checkpoint)
pub fn resume(key: Key, trip: Str, log: [Entry], kept: Checkpoint) -> Resumption
verifying.stet (part of coldchain)
pub fn verify(key: Key, trip: Str, log: [Entry], seal: Seal?) -> Verdict
inspecting.stet (part of coldchain)
pub fn inspect(key: Key, trip: Str, log: [Entry], seal: Seal?, terms: Terms) -> Report fails BadTerms
key.stet
pub data WrongKeySize { size: Size }
WrongKeySize is Shown
pub fn Key.new(bytes: [u8]) -> Key fails WrongKeySize
tags.stet
pub data Reading {
  time: Moment,
  sensor: u64,
  millidegrees: i32,
}
verdict.stet
pub fn Verdict.is_clean(self) -> Bool
pub fn Verdict.status(self, position: Size) -> Status
terms.stet
pub data Terms {
  start: Moment? = none,
  end: Moment? = none,
  reach: Duration,
  sensors: List<SensorTerms>,
}
pub data SensorTerms { sensor: u64, lowest: i32, highest: i32, allowances: Allowances }
pub data Allowances { too_cold: Duration, too_warm: Duration, silent: Duration }
BadTerms is Shown
report.stet
pub fn Report.passes(self) -> Bool
period.stet
pub data Period { start: Moment, end: Moment } where start < end
sensor.stet
pub data SensorReport {
  sensor: u64,
  totals: Totals,
  extremes: Extremes?,
  stretches: List<Stretch>,
}
pub data Totals { in_range: Duration, too_cold: Duration, too_warm: Duration, silent: Duration }
pub data Extremes { lowest: i32, highest: i32 }
pub data Stretch { start: Moment, end: Moment, problem: Problem }
END

# Each `type` in full, with its private fields. A `data` has none.
types=$(for file in *.stet; do
  [ "$file" = key.stet ] || [ "$file" = package.stet ] || stet doc "./$file" --code
done | sed 's/^ *[0-9]* | //' | without_comments | only_types 1 | grep -v 'spec type')

compare 'the types' "$types" <<'END'
pub type Key = keys.Key
pub type WrongKeySize = keys.WrongKeySize
pub type Reading = tags.Reading
pub type Tag = tags.Tag
pub type Verdict = verdicts.Verdict
pub type Terms = paperwork.Terms
pub type SensorTerms = paperwork.SensorTerms
pub type Allowances = paperwork.Allowances
pub type BadTerms = paperwork.BadTerms
pub type Report = reports.Report
pub type Period = periods.Period
pub type Reason = reports.Reason
pub type SensorReport = one_sensor.SensorReport
pub type Totals = one_sensor.Totals
pub type Extremes = one_sensor.Extremes
pub type Stretch = one_sensor.Stretch
pub type Problem = one_sensor.Problem
pub unique type Logger {
  key: Key,
  origin: Tag,
  pub readonly count: Size,
  pub readonly last_tag: Tag,
}
pub type Report {
  pub readonly verdict: Verdict,
  pub readonly period: Period?,
  pub readonly sensors: List<SensorReport>,
  pub readonly not_in_terms: List<u64>,
  pub readonly reasons: List<Reason>,
}
pub type Reason =
  | log_not_clean
  | no_period
  | too_cold(u64)
  | too_warm(u64)
  | silent(u64)
  | out_of_order(u64)
  | stopped_out_of_range(u64)
pub type Checkpoint =
  | started(Tag)
  | recorded(Size, Entry)
  | ended(Seal)
pub unique type Resumption =
  | carry_on(Logger, Entry?)
  | already_ended(Seal)
  | refused
pub type Problem = too_cold(i32) | too_warm(i32) | silent
pub type Tag = u64
pub type BadTerms =
  | end_not_after_start
  | reach_not_above_zero
  | no_sensors
  | sensor_named_twice(u64)
  | lowest_above_highest(u64)
  | negative_allowance(u64)
pub type Verdict { size: Size, pub readonly first_bad: Size?, pub readonly ending: Ending }
pub type Ending =
  | complete
  | truncated(Size)
  | overlong(Size)
  | wrong_last_tag
  | bad_seal
  | no_seal
pub type Status = good | bad | unverified
END

exit $status
