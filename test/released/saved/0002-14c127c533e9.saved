// `stet accept` wrote this. Don't edit it (stet doc SCHEMAS).
stet 55
after 0001-67a9c9c4bbbe
program src/main.stet

type ./src/main.EveryType in bytes by std/format.Coded<std/bytes.Format<std/bytes.Anywhere>>
  sum -	1ed1269cc0895fbc8ae431e8c0c26d5f
  step 1 8e753852	-	bb6fc5cdedbb1503	new

copy from_deps/acme_coldchain/coldchain.stet	import
  import ./period as periods
  import ./report as reports
  import ./sensor as one_sensor
  import ./tags
  import ./terms as paperwork

copy from_deps/acme_coldchain/coldchain.stet	Terms
  pub type Terms = paperwork.Terms

copy from_deps/acme_coldchain/coldchain.stet	SensorTerms
  pub type SensorTerms = paperwork.SensorTerms

copy from_deps/acme_coldchain/coldchain.stet	Allowances
  pub type Allowances = paperwork.Allowances

copy from_deps/acme_coldchain/coldchain.stet	SensorReport
  pub type SensorReport = one_sensor.SensorReport

copy from_deps/acme_coldchain/coldchain.stet	Totals
  pub type Totals = one_sensor.Totals

copy from_deps/acme_coldchain/coldchain.stet	Problem
  pub type Problem = one_sensor.Problem

copy from_deps/acme_coldchain/sensor.stet	SensorReport
  pub data SensorReport { sensor: u64, totals: Totals, extremes: Extremes?, stretches: List<Stretch> }

copy from_deps/acme_coldchain/sensor.stet	Totals
  pub data Totals { in_range: Duration, too_cold: Duration, too_warm: Duration, silent: Duration }

copy from_deps/acme_coldchain/terms.stet	Terms
  pub data Terms {
    start: Moment? = none,
    end: Moment? = none,
    reach: Duration,
    sensors: List<SensorTerms>,
  }

copy from_deps/acme_coldchain/terms.stet	SensorTerms
  pub data SensorTerms { sensor: u64, lowest: i32, highest: i32, allowances: Allowances }

copy from_deps/acme_coldchain/terms.stet	Allowances
  pub data Allowances { too_cold: Duration, too_warm: Duration, silent: Duration }

copy src/main.stet	import
  import bytes { Bytes }
  import json { Json }
  import ../from_deps/acme_coldchain/coldchain { Allowances, Checkpoint, Ending, Entry, Extremes, Period, Problem, Reading, Reason, Seal, SensorReport, SensorTerms, Status, Stretch, Tag, Terms, Totals }

copy src/main.stet	EveryType
  pub data EveryType {
    reading: Reading,
    tag: Tag,
    entry: Entry,
    seal: Seal,
    checkpoints: List<Checkpoint>,
    endings: List<Ending>,
    statuses: List<Status>,
    allowances: Allowances,
    sensor_terms: SensorTerms,
    terms: Terms,
    period: Period,
    reasons: List<Reason>,
    totals: Totals,
    extremes: Extremes,
    problems: List<Problem>,
    stretch: Stretch,
    sensor_report: SensorReport,
  }

copy src/main.stet	EveryType is Bytes
  pub EveryType is Bytes
