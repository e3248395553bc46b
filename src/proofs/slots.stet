// The terms that claims about corrections use, and the proof that no series of them lets an
// inspector undo one that they haven't seen. These terms call nothing in seen.stet, so that a slip
// there can't change both the code and what it's checked against.
part of slots

// A correction set the field, and this inspector isn't known to have seen that.
spec fn SlotRecord.is_unseen(self, field: Field, person: Person) -> Bool {
  seen_by = match field {
    :lot => @seen_by().lot
    :rebake => @seen_by().rebake
  }

  seen_by is some(witnesses) and every witness in witnesses {
    match witness {
      :account(id) => id != person.id
      :named(name) => name != person.name
    }
  }
}

spec fn SlotRecord.agrees_on(self, field: Field, other: SlotRecord) -> Bool {
  match field {
    :lot => @outcome.lot == other.outcome.lot
    :rebake => @outcome.rebake == other.outcome.rebake
  }
}

spec fn CorrectionOfSeveral.gives(self, field: Field) -> Bool {
  match field {
    :lot => @lot is not none
    :rebake => @rebake is not none
  }
}

pub spec fn SlotRecord.is_overwritten_unseen(
  self,
  by: Person,
  correction: CorrectionOfSeveral,
) -> Bool {
  (correction.lot is some(lot) and lot != @outcome.lot and @is_unseen(:lot, by))
    or (correction.rebake is some(rebake) and rebake != @outcome.rebake and @is_unseen(:rebake, by))
}

// It's `was` with the values given and the same counts, as one more correction. Nobody else has
// seen a value that it gives, and nobody, not even its sender, has seen any more than before.
pub spec fn SlotRecord.is_result_of_several(
  self,
  was: SlotRecord,
  by: Person,
  correction: CorrectionOfSeveral,
  now: Moment,
) -> Bool {
  @outcome.lot == (correction.lot else was.outcome.lot)
    and @outcome.rebake == (correction.rebake else was.outcome.rebake)
    and @outcome.loaded == was.outcome.loaded
    and @outcome.good == was.outcome.good
    and @outcome.scrap == was.outcome.scrap
    and @outcome.rework == was.outcome.rework
    and @version == was.version + 1
    and @reported_at == was.reported_at
    and @correction is some(last)
    and last.by == by.name
    and last.at == now
    and last.reported == was.reported()
    and every field: Field, person: Person {
      is_other = person.id != by.id
      if is_other or person == by {
        @is_unseen(field, person)
          == (was.is_unseen(field, person) or (is_other and correction.gives(field)))
      }
    }
}

type Change = one(CorrectionOfOne) | several(CorrectionOfSeveral)

// One accepted correction of a record.
data Step { was: SlotRecord, by: Person, change: Change, at: Moment, record: SlotRecord }

spec fn Step.sets(self, field: Field) -> Bool {
  not @record.agrees_on(field, @was)
    or (@change is :several(correction) and correction.gives(field))
}

// After someone else's correction sets a field, an inspector who doesn't correct that record singly
// never changes that field, whatever they or anyone else sends in between. The record may start
// with older data.
pub proof fn a_correction_is_not_undone(steps: [Step], person: Person, field: Field) {
  require steps.size > 0 and steps[0].by.id != person.id
  require steps[0].sets(field)
  require every i in 1..steps.size { steps[i].was == steps[i - 1].record }
  require every step in steps {
    match step.change {
      :one(correction) => step.by != person
        and step.was.with_correction_of_one(step.by, correction, step.at) returns _
        and step.record == step.was.with_correction_of_one(step.by, correction, step.at)
      :several(correction) => step.was.with_correction_of_several(
        step.by, correction, step.at,
      ) returns _
        and step.record == step.was.with_correction_of_several(step.by, correction, step.at)
    }
  }

  // Another account may have this person's name, but no route renames their own.
  require every step in steps { step.by.id != person.id or step.by == person }

  claim every step in steps {
    if step.by == person { step.record.agrees_on(field, step.was) }
  }

  // That's because it stays unseen.
  claim steps[steps.size - 1].record.is_unseen(field, person)

  if steps.size > 1 {
    a_correction_is_not_undone(steps[..steps.size - 1], person, field)
  }
}
