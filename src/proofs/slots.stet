// No series of corrections lets an inspector undo one that they haven't seen.
part of slots

type Change = one(CorrectionOfOne) | several(CorrectionOfSeveral)

// One accepted correction of a record.
data Step { was: SlotRecord, by: Person, change: Change, at: Moment, record: SlotRecord }

spec fn Step.sets_lot(self) -> Bool {
  @record.outcome.lot != @was.outcome.lot or (@change is :several(given) and given.lot is not none)
}

spec fn Step.sets_rebake(self) -> Bool {
  @record.outcome.rebake != @was.outcome.rebake
    or (@change is :several(given) and given.rebake is not none)
}

// After someone else's correction sets a value, an inspector who doesn't correct that record singly
// never changes the value, whatever they or anyone else sends in between. The record may start
// with older data.
pub proof fn a_correction_is_not_undone(steps: [Step], person: Person) {
  require steps.size > 0 and steps[0].by.id != person.id
  require every i in 1..steps.size { steps[i].was == steps[i - 1].record }
  require every step in steps {
    match step.change {
      :one(correction) => step.by != person
        and step.was.with_correction_of_one(step.by, correction, step.at) returns _
        and step.record == step.was.with_correction_of_one(step.by, correction, step.at)
      :several(correction) => step.was.with_correction_of_several(
        step.by, correction, step.at,
      ) returns _
        and step.record == step.was.with_correction_of_several(step.by, correction, step.at)
    }
  }

  // Another account may have this person's name, but no route renames their own.
  require every step in steps { step.by.id != person.id or step.by == person }

  claim every step in steps {
    if step.by == person {
      (not steps[0].sets_lot() or step.record.outcome.lot == step.was.outcome.lot)
        and (not steps[0].sets_rebake() or step.record.outcome.rebake == step.was.outcome.rebake)
    }
  }

  // That's because it stays unseen.
  claim if steps[0].sets_lot() {
    is_unseen(steps[steps.size - 1].record.seen_by().lot, person)
  }

  claim if steps[0].sets_rebake() {
    is_unseen(steps[steps.size - 1].record.seen_by().rebake, person)
  }

  if steps.size > 1 { a_correction_is_not_undone(steps[..steps.size - 1], person) }
}
