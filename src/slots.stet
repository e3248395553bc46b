// What is recorded about one slot of one oven run.
import json { Json }
import ./names { Name }

pub type Count = Int where 0 <= it <= 1_000_000_000
pub type SlotNumber = Int where 0 <= it <= 1_000_000

// An oven, a run and a slot. Each oven names its own runs, so two ovens may use the same name.
pub type SlotId = (Text, Text, Int)

// What went into a slot, and how it came out.
pub data Outcome { lot: Name, loaded: Count, good: Count, scrap: Count, rework: Count }
  where good + scrap + rework <= loaded, "good, scrap and rework together can't exceed loaded"

pub Outcome is Json

pub type Version = Int where it >= 1

// The latest correction of a record. `reported` is what the controller sent, which is never counted
// again, and is kept to recognize the controller's retries.
pub data Correction { by: Text, at: Moment, reported: Outcome }

// `version` goes up with each correction.
pub data SlotRecord {
  outcome: Outcome,
  reported_at: Moment,
  version: Version = 1,
  correction: Correction? = none,
}

pub fn SlotRecord.reported(self) -> Outcome {
  // The rules and the code both call this, so only this claim would notice a mistake in it.
  claim if @correction is some(last) { result == last.reported } else { result == @outcome }

  @correction?.reported else @outcome
}
