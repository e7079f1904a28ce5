// What a host and an inspector's tool save, as both JSON and bytes. main.tests has what they wrote
// when they were built against commit 4026aa8. test/upgrade.sh builds this project.
import bytes { Bytes }
import json { Json }
import acme/coldchain {
  Allowances, Checkpoint, Ending, Entry, Extremes, Period, Problem, Reading, Reason, Seal,
  SensorReport, SensorTerms, Status, Stretch, Tag, Terms, Totals,
}

// What the host writes to its safe place.
pub data Kept { trip: Text, checkpoint: Checkpoint }

pub Kept is Bytes
pub Kept is Json { is_saved = true }

// What the host stores for the inspector.
pub data Stored { log: List<Entry>, seal: Seal? }

pub Stored is Bytes
pub Stored is Json { is_saved = true }

// What the inspector keeps of a verdict.
pub data Verified { ending: Ending, first_status: Status }

pub Verified is Bytes
pub Verified is Json { is_saved = true }

// What the inspector keeps of a report.
pub data Judged {
  reasons: List<Reason>,
  period: Period?,
  extremes: Extremes?,
  stretches: List<Stretch>,
}

pub Judged is Bytes
pub Judged is Json { is_saved = true }

// Every type of the package that can be saved. It's only saved as bytes, since JSON has no form for
// a Duration. The records above have all the types that JSON can hold.
pub data EveryType {
  reading: Reading,
  tag: Tag,
  entry: Entry,
  seal: Seal,
  checkpoints: List<Checkpoint>,
  endings: List<Ending>,
  statuses: List<Status>,
  allowances: Allowances,
  sensor_terms: SensorTerms,
  terms: Terms,
  period: Period,
  reasons: List<Reason>,
  totals: Totals,
  extremes: Extremes,
  problems: List<Problem>,
  stretch: Stretch,
  sensor_report: SensorReport,
}

pub EveryType is Bytes

// A release compares the saved types whether or not this uses them.
fn main() {}
