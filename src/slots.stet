// What is recorded about one slot of one oven run.
import json { Json }
import ./names { Name }

pub type Count = Int where 0 <= it <= 1_000_000_000
pub type SlotNumber = Int where 0 <= it <= 1_000_000

// An oven, a run and a slot. Each oven names its own runs, so two ovens may use the same name.
pub type SlotId = (Text, Text, Int)

// What went into a slot, and how it came out. In a rebake, all the parts are the lot's rework.
pub data Outcome {
  lot: Name,
  loaded: Count,
  good: Count,
  scrap: Count,
  rework: Count,
  rebake: Bool = false,
} where good + scrap + rework <= loaded, "good, scrap and rework together can't exceed loaded"

pub Outcome is Json

// What an inspector puts in place of an outcome. If it leaves `rebake` out, that stays as it is.
pub data Amendment {
  lot: Name,
  loaded: Count,
  good: Count,
  scrap: Count,
  rework: Count,
  rebake: Bool?,
} where good + scrap + rework <= loaded, "good, scrap and rework together can't exceed loaded"

pub Amendment is Json { null_is_none = false }

pub fn Amendment.applied_to(self, current: Outcome) -> Outcome {
  // The code and its claims both call this, so only these claims would notice a mistake in it.
  claim result.lot == @lot and result.loaded == @loaded
  claim result.good == @good and result.scrap == @scrap and result.rework == @rework
  claim if @rebake is some(sent) { result.rebake == sent } else { result.rebake == current.rebake }

  Amendment { lot, loaded, good, scrap, rework, rebake } = self
  Outcome { lot, loaded, good, scrap, rework, rebake: rebake else current.rebake }
}

pub type Version = Int where it >= 1

// The latest correction of a record. `reported` is what the controller sent, which is never counted
// again, and is kept to recognize the controller's retries.
pub data Correction { by: Text, at: Moment, reported: Outcome }

// `version` goes up with each correction.
pub data SlotRecord {
  outcome: Outcome,
  reported_at: Moment,
  version: Version = 1,
  correction: Correction? = none,
}

pub fn SlotRecord.reported(self) -> Outcome {
  // The rules and the code both call this, so only this claim would notice a mistake in it.
  claim if @correction is some(last) { result == last.reported } else { result == @outcome }

  @correction?.reported else @outcome
}
