// Who has seen a correction. A correction of several slots names no version, so its sender may
// never have looked at the records. To keep it from undoing a colleague's work, each record knows
// who has seen the corrections that set its lot, and who has seen those that set its rebake.
part of slots

// The values that a correction of several slots can set. The rule is the same for each.
type Field = lot | rebake

fn Field.differs(self, a: Outcome, b: Outcome) -> Bool {
  match self {
    :lot => a.lot != b.lot
    :rebake => a.rebake != b.rebake
  }
}

fn Field.is_given_in(self, correction: CorrectionOfSeveral) -> Bool {
  match self {
    :lot => correction.lot is not none
    :rebake => correction.rebake is not none
  }
}

// For each field, the inspectors who have seen every correction that set it, which may be nobody.
// It's none if no correction has set it.
pub data SeenBy { lot: List<Witness>? = none, rebake: List<Witness>? = none }

fn SeenBy.for_each_field(
  take self,
  next: fn(Field, take List<Witness>?) -> List<Witness>?,
) -> SeenBy {
  SeenBy { lot, rebake } = take self
  SeenBy { lot: next(:lot, lot), rebake: next(:rebake, rebake) }
}

fn SeenBy.witnesses(self, field: Field) -> read List<Witness>? {
  match field {
    :lot => @lot
    :rebake => @rebake
  }
}

// An inspector has missed nothing if the field was never set.
fn has_missed_a_correction(by: Person, witnesses: List<Witness>?) -> Bool {
  witnesses is some(all) and not all.any(witness => witness.stands_for(by))
}

// A correction of several slots is refused if this is so. Repeating a value undoes nothing.
fn SeenBy.would_undo_unseen(self, by: Person, was: Outcome, now: Outcome) -> Bool {
  Field.all.any(field => field.differs(was, now) and has_missed_a_correction(by, @witnesses(field)))
}

// A correction of one slot names the record's version, so its sender has seen the whole record. It
// sets the fields that it changes, and nobody else has seen that.
fn SeenBy.after_correction_of_one(take self, by: Person, was: Outcome, now: Outcome) -> SeenBy {
  @for_each_field((field, witnesses) => {
    if field.differs(was, now) { return [Witness.of(by)] }
    var all = try witnesses
    all.push_unique(Witness.of(by))
    all
  })
}

// A correction of several slots sets the fields that it gives, even to the values that they had,
// and nobody else has seen that. It shows its sender nothing, so if they had missed a correction,
// there's now nobody who has seen them all.
fn SeenBy.after_correction_of_several(
  take self,
  by: Person,
  correction: CorrectionOfSeveral,
) -> SeenBy {
  @for_each_field((field, witnesses) => {
    if not field.is_given_in(correction) { return witnesses }
    if has_missed_a_correction(by, witnesses) { [] } else { [Witness.of(by)] }
  })
}
