// `stet accept` wrote this. Don't edit it (stet doc SCHEMAS).
stet 55
program src/main.stet

type ./src/main.Judged in bytes by std/format.Coded<std/bytes.Format<std/bytes.Anywhere>>
  sum -	d217143bcf14d02fb46fce7babf2d449
  step 1 d8004ffa	-	d284903cf5286f63	new

type ./src/main.Judged in json by std/format.Coded<std/jsonwalk.Format>
  sum -	d217143bcf14d02fb46fce7babf2d449
  step 1 d8004ffa	-	d284903cf5286f63	new

type ./src/main.Kept in bytes by std/format.Coded<std/bytes.Format<std/bytes.Anywhere>>
  sum -	36761900f8dd9fab5cc19b7c9f2bf4e0
  step 1 d8004ffa	-	b237446e498a57b1	new

type ./src/main.Kept in json by std/format.Coded<std/jsonwalk.Format>
  sum -	36761900f8dd9fab5cc19b7c9f2bf4e0
  step 1 d8004ffa	-	b237446e498a57b1	new

type ./src/main.Stored in bytes by std/format.Coded<std/bytes.Format<std/bytes.Anywhere>>
  sum -	747785089dded73668b4c93476feba42
  step 1 d8004ffa	-	861a070d28918689	new

type ./src/main.Stored in json by std/format.Coded<std/jsonwalk.Format>
  sum -	747785089dded73668b4c93476feba42
  step 1 d8004ffa	-	861a070d28918689	new

type ./src/main.Verified in bytes by std/format.Coded<std/bytes.Format<std/bytes.Anywhere>>
  sum -	d2ac0a1fee4d9149eb6b9c154ae5acea
  step 1 d8004ffa	-	e5d19dae544d4008	new

type ./src/main.Verified in json by std/format.Coded<std/jsonwalk.Format>
  sum -	d2ac0a1fee4d9149eb6b9c154ae5acea
  step 1 d8004ffa	-	e5d19dae544d4008	new

copy from_deps/acme_coldchain/coldchain.stet	import
  import ./period as periods
  import ./report as reports
  import ./sensor as one_sensor
  import ./tags

copy from_deps/acme_coldchain/coldchain.stet	Reading
  pub type Reading = tags.Reading

copy from_deps/acme_coldchain/coldchain.stet	Tag
  pub type Tag = tags.Tag

copy from_deps/acme_coldchain/coldchain.stet	Period
  pub type Period = periods.Period

copy from_deps/acme_coldchain/coldchain.stet	Reason
  pub type Reason = reports.Reason

copy from_deps/acme_coldchain/coldchain.stet	Extremes
  pub type Extremes = one_sensor.Extremes

copy from_deps/acme_coldchain/coldchain.stet	Stretch
  pub type Stretch = one_sensor.Stretch

copy from_deps/acme_coldchain/coldchain.stet	Entry
  pub data Entry { reading: Reading, tag: Tag }

copy from_deps/acme_coldchain/coldchain.stet	Seal
  pub data Seal { count: Size, last_tag: Tag, tag: Tag }

copy from_deps/acme_coldchain/coldchain.stet	Checkpoint
  pub type Checkpoint = started(Tag) | recorded(Size, Entry) | ended(Seal)

copy from_deps/acme_coldchain/coldchain.stet	Ending
  pub type Ending = complete | truncated(Size) | overlong(Size) | wrong_last_tag | bad_seal | no_seal

copy from_deps/acme_coldchain/coldchain.stet	Status
  pub type Status = good | bad | unverified

copy from_deps/acme_coldchain/period.stet	Period
  pub data Period { start: Moment, end: Moment } where start < end

copy from_deps/acme_coldchain/report.stet	Reason
  pub type Reason =
    | log_not_clean
    | no_period
    | too_cold(u64)
    | too_warm(u64)
    | silent(u64)
    | out_of_order(u64)
    | stopped_out_of_range(u64)

copy from_deps/acme_coldchain/sensor.stet	Extremes
  pub data Extremes { lowest: i32, highest: i32 }

copy from_deps/acme_coldchain/sensor.stet	Stretch
  pub data Stretch { start: Moment, end: Moment, problem: Problem }

copy from_deps/acme_coldchain/sensor.stet	Problem
  pub type Problem = too_cold(i32) | too_warm(i32) | silent

copy from_deps/acme_coldchain/tags.stet	Tag
  pub type Tag = u64

copy from_deps/acme_coldchain/tags.stet	Reading
  pub data Reading { time: Moment, sensor: u64, millidegrees: i32 }

copy src/main.stet	import
  import bytes { Bytes }
  import json { Json }
  import ../from_deps/acme_coldchain/coldchain { Checkpoint, Ending, Entry, Extremes, Period, Reason, Seal, Status, Stretch }

copy src/main.stet	Kept
  pub data Kept { trip: Text, checkpoint: Checkpoint }

copy src/main.stet	Kept is Bytes
  pub Kept is Bytes

copy src/main.stet	Kept is Json
  pub Kept is Json { is_saved = true }

copy src/main.stet	Stored
  pub data Stored { log: List<Entry>, seal: Seal? }

copy src/main.stet	Stored is Bytes
  pub Stored is Bytes

copy src/main.stet	Stored is Json
  pub Stored is Json { is_saved = true }

copy src/main.stet	Verified
  pub data Verified { ending: Ending, first_status: Status }

copy src/main.stet	Verified is Bytes
  pub Verified is Bytes

copy src/main.stet	Verified is Json
  pub Verified is Json { is_saved = true }

copy src/main.stet	Judged
  pub data Judged {
    reasons: List<Reason>,
    period: Period?,
    extremes: Extremes?,
    stretches: List<Stretch>,
  }

copy src/main.stet	Judged is Bytes
  pub Judged is Bytes

copy src/main.stet	Judged is Json
  pub Judged is Json { is_saved = true }
