// What a host and an inspector's tool save, as both JSON and bytes. main.tests has what they wrote
// when they were built against commit 4026aa8. test/upgrade.sh builds this project.
import bytes { Bytes }
import json { Json }
import acme/coldchain { Checkpoint, Ending, Entry, Extremes, Period, Reason, Seal, Status, Stretch }

// What the host writes to its safe place.
pub data Kept { trip: Text, checkpoint: Checkpoint }

pub Kept is Bytes
pub Kept is Json { is_saved = true }

// What the host stores for the inspector.
pub data Stored { log: List<Entry>, seal: Seal? }

pub Stored is Bytes
pub Stored is Json { is_saved = true }

// What the inspector keeps of a verdict.
pub data Verified { ending: Ending, first_status: Status }

pub Verified is Bytes
pub Verified is Json { is_saved = true }

// What the inspector keeps of a report.
pub data Judged {
  reasons: List<Reason>,
  period: Period?,
  extremes: Extremes?,
  stretches: List<Stretch>,
}

pub Judged is Bytes
pub Judged is Json { is_saved = true }

// A release compares the saved types whether or not this uses them.
fn main() {}
