// What is recorded about one slot of one oven run.
part seen_formats, proofs/slots

import error
import format
import json { Json }
import ./access { Person }
import ./names { Name }

pub type Count = Int where 0 <= it <= 1_000_000_000
pub type SlotNumber = Int where 0 <= it <= 1_000_000

// An oven, a run and a slot. Each oven names its own runs, so two ovens may use the same name.
pub type SlotId = (Text, Text, Int)

pub fn check_listed_once(numbers: [SlotNumber]) {
  error.check(
    Set.of(numbers).size == numbers.size,
    "a slot is listed twice",
    code: "duplicate_slot",
  )
}

// What went into a slot, and how it came out. In a rebake, all the parts are the lot's rework.
pub data Outcome {
  lot: Name,
  loaded: Count,
  good: Count,
  scrap: Count,
  rework: Count,
  rebake: Bool = false,
} where good + scrap + rework <= loaded, "good, scrap and rework together can't exceed loaded"

pub Outcome is Json

// What a controller sends about one slot.
pub data SlotReport { slot: SlotNumber, outcome: format.Flat<Outcome> }
pub SlotReport is Json

// What an inspector puts in place of an outcome. If it leaves `rebake` out, that stays as it is.
pub data CorrectionOfOne {
  lot: Name,
  loaded: Count,
  good: Count,
  scrap: Count,
  rework: Count,
  rebake: Bool?,
} where good + scrap + rework <= loaded, "good, scrap and rework together can't exceed loaded"

pub CorrectionOfOne is Json { null_is_none = false }

pub fn CorrectionOfOne.applied_to(self, current: Outcome) -> Outcome {
  // The code and its claims both call this, so only these claims would notice a mistake in it.
  claim result.lot == @lot and result.loaded == @loaded
  claim result.good == @good and result.scrap == @scrap and result.rework == @rework
  claim if @rebake is some(sent) { result.rebake == sent } else { result.rebake == current.rebake }

  CorrectionOfOne { lot, loaded, good, scrap, rework, rebake } = self
  Outcome { lot, loaded, good, scrap, rework, rebake: rebake else current.rebake }
}

// What an inspector gives several records at once. Whatever it leaves out stays as it is.
pub data CorrectionOfSeveral { lot: Name?, rebake: Bool? }
pub CorrectionOfSeveral is Json { null_is_none = false }

pub type Version = Int where it >= 1

// For a record's lot and its rebake, the inspectors who have seen every correction that set it,
// which may be nobody. Each is none until a correction sets it.
pub data SeenBy { lot: List<Witness>? = none, rebake: List<Witness>? = none }

// The latest correction of a record. `reported` is what the controller sent, which is never counted
// again, and is kept to recognize the controller's retries. Read the last two only through
// `SlotRecord.seen_by`, in seen_formats.stet.
pub data LastCorrection {
  by: Text,
  at: Moment,
  reported: Outcome,
  known_to: KnownTo? = none,
  seen_by: SeenBy? = none,
}

// `version` goes up with each correction.
pub data SlotRecord {
  outcome: Outcome,
  reported_at: Moment,
  version: Version = 1,
  correction: LastCorrection? = none,
}

pub fn SlotRecord.reported(self) -> Outcome {
  // The rules and the code both call this, so only this claim would notice a mistake in it.
  claim if @correction is some(last) { result == last.reported } else { result == @outcome }

  @correction?.reported else @outcome
}

// A correction set the value, and this inspector isn't known to have seen that.
spec fn is_unseen(seen_by: List<Witness>?, person: Person) -> Bool {
  seen_by is some(witnesses) and every witness in witnesses {
    match witness {
      :account(id) => id != person.id
      :named(name) => name != person.name
    }
  }
}

// The record after a correction by someone who has seen it.
pub fn SlotRecord.with_correction_of_one(
  self,
  by: Person,
  correction: CorrectionOfOne,
  now: Moment,
) -> SlotRecord {
  // They've now seen both values. Nobody else has seen one that they changed, or any more than
  // before.
  claim every person: Person {
    is_unseen(result.seen_by().lot, person)
      == (person.id != by.id
        and (result.outcome.lot != @outcome.lot or is_unseen(@seen_by().lot, person)))
  }

  claim every person: Person {
    is_unseen(result.seen_by().rebake, person)
      == (person.id != by.id
        and (result.outcome.rebake != @outcome.rebake or is_unseen(@seen_by().rebake, person)))
  }

  (outcome, seen_by) = (correction.applied_to(@outcome), @seen_by())
  @corrected(by, outcome, now, SeenBy {
    lot: if outcome.lot != @outcome.lot { [Witness.of(by)] } else { also_seen_by(seen_by.lot, by) },
    rebake: if outcome.rebake != @outcome.rebake {
      [Witness.of(by)]
    } else {
      also_seen_by(seen_by.rebake, by)
    },
  })
}

fn also_seen_by(take seen_by: List<Witness>?, by: Person) -> List<Witness>? {
  var witnesses = try seen_by
  witnesses.push_unique(Witness.of(by))
  witnesses
}

// The record after a correction by someone who may not have seen it. Returns none if that would
// undo another's correction that they aren't known to have seen.
pub fn SlotRecord.with_correction_of_several(
  self,
  by: Person,
  correction: CorrectionOfSeveral,
  now: Moment,
) -> SlotRecord? {
  claim (result is none) == @is_overwritten_unseen(by, correction)
  claim if result is some(record) { record.is_result_of_several(self, by, correction, now) }

  (lot, rebake) = (correction.lot else @outcome.lot, correction.rebake else @outcome.rebake)
  seen_by = @seen_by()
  if lot != @outcome.lot and is_news_to(by, seen_by.lot) { return none }
  if rebake != @outcome.rebake and is_news_to(by, seen_by.rebake) { return none }

  @corrected(by, Outcome { ..@outcome, lot, rebake }, now, SeenBy {
    lot: if correction.lot is none { seen_by.lot } else { given_by(seen_by.lot, by) },
    rebake: if correction.rebake is none { seen_by.rebake } else { given_by(seen_by.rebake, by) },
  })
}

// An inspector who repeats a value that they haven't seen still hasn't seen it, and nobody else has
// seen their correction.
fn given_by(seen_by: List<Witness>?, by: Person) -> List<Witness> {
  if is_news_to(by, seen_by) { [] } else { [Witness.of(by)] }
}

pub spec fn SlotRecord.is_overwritten_unseen(
  self,
  by: Person,
  correction: CorrectionOfSeveral,
) -> Bool {
  (correction.lot is some(lot) and lot != @outcome.lot and is_unseen(@seen_by().lot, by))
    or (correction.rebake is some(rebake)
      and rebake != @outcome.rebake
      and is_unseen(@seen_by().rebake, by))
}

// It's `was` with the values given and the same counts, as one more correction. Nobody else has
// seen a value that it gives, and nobody, not even its sender, has seen any more than before.
pub spec fn SlotRecord.is_result_of_several(
  self,
  was: SlotRecord,
  by: Person,
  correction: CorrectionOfSeveral,
  now: Moment,
) -> Bool {
  @outcome.lot == (correction.lot else was.outcome.lot)
    and @outcome.rebake == (correction.rebake else was.outcome.rebake)
    and @outcome.loaded == was.outcome.loaded
    and @outcome.good == was.outcome.good
    and @outcome.scrap == was.outcome.scrap
    and @outcome.rework == was.outcome.rework
    and @version == was.version + 1
    and @reported_at == was.reported_at
    and @correction is some(last)
    and last.by == by.name
    and last.at == now
    and last.reported == was.reported()
    and every person: Person {
      is_other = person.id != by.id
      if is_other or person == by {
        is_unseen(@seen_by().lot, person)
            == (is_unseen(was.seen_by().lot, person) or (is_other and correction.lot is not none))
          and is_unseen(@seen_by().rebake, person)
            == (is_unseen(was.seen_by().rebake, person)
              or (is_other and correction.rebake is not none))
      }
    }
}

fn is_news_to(by: Person, seen_by: List<Witness>?) -> Bool {
  seen_by is some(witnesses) and not witnesses.any(witness => witness.stands_for(by))
}

fn SlotRecord.corrected(
  self,
  by: Person,
  outcome: Outcome,
  now: Moment,
  seen_by: SeenBy,
) -> SlotRecord {
  last = LastCorrection { by: by.name, at: now, reported: @reported(), seen_by }
  SlotRecord { ..self, outcome, version: @version + 1, correction: last }
}
