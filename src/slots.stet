// What is recorded about one slot of one oven run.
part seen, seen_formats, proofs/slots

import error
import format
import json { Json }
import ./access { Person }
import ./names { Name }

pub type Count = Int where 0 <= it <= 1_000_000_000
pub type SlotNumber = Int where 0 <= it <= 1_000_000

// An oven, a run and a slot. Each oven names its own runs, so two ovens may use the same name.
pub type SlotId = (Text, Text, Int)

pub fn check_listed_once(numbers: [SlotNumber]) {
  error.check(
    Set.of(numbers).size == numbers.size,
    "a slot is listed twice",
    code: "duplicate_slot",
  )
}

// What went into a slot, and how it came out. In a rebake, all the parts are the lot's rework.
pub data Outcome {
  lot: Name,
  loaded: Count,
  good: Count,
  scrap: Count,
  rework: Count,
  rebake: Bool = false,
} where good + scrap + rework <= loaded, "good, scrap and rework together can't exceed loaded"

pub Outcome is Json

// What a controller sends about one slot.
pub data SlotReport { slot: SlotNumber, outcome: format.Flat<Outcome> }
pub SlotReport is Json

// What an inspector puts in place of an outcome. If it leaves `rebake` out, that stays as it is.
pub data CorrectionOfOne {
  lot: Name,
  loaded: Count,
  good: Count,
  scrap: Count,
  rework: Count,
  rebake: Bool?,
} where good + scrap + rework <= loaded, "good, scrap and rework together can't exceed loaded"

pub CorrectionOfOne is Json { null_is_none = false }

pub fn CorrectionOfOne.applied_to(self, current: Outcome) -> Outcome {
  // The code and its claims both call this, so only these claims would notice a mistake in it.
  claim result.lot == @lot and result.loaded == @loaded
  claim result.good == @good and result.scrap == @scrap and result.rework == @rework
  claim if @rebake is some(sent) { result.rebake == sent } else { result.rebake == current.rebake }

  CorrectionOfOne { lot, loaded, good, scrap, rework, rebake } = self
  Outcome { lot, loaded, good, scrap, rework, rebake: rebake else current.rebake }
}

// What an inspector gives several records at once. Whatever it leaves out stays as it is.
pub data CorrectionOfSeveral { lot: Name?, rebake: Bool? }
pub CorrectionOfSeveral is Json { null_is_none = false }

fn CorrectionOfSeveral.applied_to(self, current: Outcome) -> Outcome {
  Outcome { ..current, lot: @lot else current.lot, rebake: @rebake else current.rebake }
}

pub type Version = Int where it >= 1

// The latest correction of a record. `reported` is what the controller sent, which is never counted
// again, and is kept to recognize the controller's retries. Read `known_to` and `seen_by` only
// through `SlotRecord.seen_by`, in seen_formats.stet.
pub data LastCorrection {
  by: Text,
  at: Moment,
  reported: Outcome,
  known_to: KnownTo? = none,
  seen_by: SeenBy? = none,
}

// `version` goes up with each correction.
pub data SlotRecord {
  outcome: Outcome,
  reported_at: Moment,
  version: Version = 1,
  correction: LastCorrection? = none,
}

pub fn SlotRecord.reported(self) -> Outcome {
  // The rules and the code both call this, so only this claim would notice a mistake in it.
  claim if @correction is some(last) { result == last.reported } else { result == @outcome }

  @correction?.reported else @outcome
}

// The record after a correction by someone who has seen it.
pub fn SlotRecord.with_correction_of_one(
  self,
  by: Person,
  correction: CorrectionOfOne,
  now: Moment,
) -> SlotRecord {
  // They've now seen both fields. Nobody else has seen one that they changed, or any more than
  // before.
  claim every field: Field, person: Person {
    result.is_unseen(field, person)
      == (person.id != by.id and (not result.agrees_on(field, self) or @is_unseen(field, person)))
  }

  outcome = correction.applied_to(@outcome)
  @corrected(by, outcome, now, @seen_by().after_correction_of_one(by, @outcome, outcome))
}

// The record after a correction by someone who may not have seen it. Returns none if that would
// undo another's correction that they aren't known to have seen.
pub fn SlotRecord.with_correction_of_several(
  self,
  by: Person,
  correction: CorrectionOfSeveral,
  now: Moment,
) -> SlotRecord? {
  claim (result is none) == @is_overwritten_unseen(by, correction)
  claim if result is some(record) { record.is_result_of_several(self, by, correction, now) }

  (outcome, seen_by) = (correction.applied_to(@outcome), @seen_by())
  if seen_by.would_undo_unseen(by, @outcome, outcome) { return none }
  @corrected(by, outcome, now, seen_by.after_correction_of_several(by, correction))
}

fn SlotRecord.corrected(
  self,
  by: Person,
  outcome: Outcome,
  now: Moment,
  take seen_by: SeenBy,
) -> SlotRecord {
  last = LastCorrection { by: by.name, at: now, reported: @reported(), seen_by }
  SlotRecord { ..self, outcome, version: @version + 1, correction: last }
}
