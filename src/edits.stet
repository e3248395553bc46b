// The edits to slot records, which are a report and the two kinds of correction.
part of state

pub data Receipt is Json { added: Int, repeated: Int }

// Puts each of a run's slots on record. If this fails, the store discards those that it had added.
pub fn State.report(
  edit self,
  by: Controller,
  run: Name,
  items: [SlotReport],
  now: Moment,
) -> Receipt {
  // A receipt means that every slot is on record as it was sent.
  claim if succeeds {
    every item in items { @has_report(by.oven, run, item) }
  }

  claim if succeeds {
    result.added == @slots.size() - old @slots.size()
      and result.added + result.repeated == items.size
  }

  var added = 0
  for item in items {
    // Each report that returns true has added one record, and the others have added none.
    invariant added == @slots.size() - old @slots.size()

    if @report_slot(by, run, item.slot, item.outcome.value, now) { added += 1 }
  }

  Receipt { added, repeated: items.size - added }
}

// Returns false if the oven has reported just this before, as when it retries after a lost reply.
pub fn State.report_slot(
  edit self,
  by: Controller,
  run: Name,
  slot: SlotNumber,
  outcome: Outcome,
  now: Moment,
) -> Bool {
  claim @slots.differs_only_at(old @slots, (by.oven, run, slot))
  claim if (old @slots).row((by.oven, run, slot)) is some(earlier) {
    succeeds == (earlier.reported() == outcome)
      and identical(self, old self)
      and if succeeds { not result }
  } else {
    succeeds
      and result
      and @slots.row((by.oven, run, slot))
        == SlotRecord { outcome, reported_at: now, version: 1, correction: none }
  }

  // Every other lot keeps its revision, and so its summary.
  claim every lot: Text { lot == outcome.lot or @lots.row(lot) == (old @lots).row(lot) }

  id: SlotId = (by.oven, run, slot)
  if @slots.get(id) is some(record) {
    if record.reported() == outcome { return false }
    fail error.conflict("slot {slot} was already reported differently", code: "already_reported")
  }

  @slots.insert(id, SlotRecord { outcome, reported_at: now })
  @revise(outcome.lot)
  true
}

// Replaces the record that the inspector saw, whose version is `seen`, and returns the new one.
pub fn State.correct_one(
  edit self,
  by: Inspector,
  id: SlotId,
  seen: Version,
  correction: CorrectionOfOne,
  now: Moment,
) -> SlotRecord {
  claim succeeds == ((old @slots).row(id)?.version == seen)
  claim if succeeds { @slots.row(id) == result }
  claim @slots.differs_only_at(old @slots, id)
  claim if fails { identical(self, old self) }
  claim if succeeds and (old @slots).row(id) is some(earlier) {
    result == earlier.with_correction_of_one(by.person, correction, now)
      and result.outcome == correction.applied_to(earlier.outcome)
      and result.version == earlier.version + 1
      and result.reported_at == earlier.reported_at
      and result.correction is some(last)
      and last.by == by.person.name
      and last.at == now
      and last.reported == earlier.reported()
  }

  // Every other lot keeps its revision, and so its summary.
  claim every lot: Text {
    lot == correction.lot
      or lot == (old @slots).row(id)?.outcome.lot
      or @lots.row(lot) == (old @lots).row(lot)
  }

  // No slot is counted twice, or dropped.
  claim @slots.size() == old @slots.size()

  was = error.found(@slots.get(id))
  if was.version != seen {
    fail error.conflict("the record is now at version {was.version}", code: "stale_version")
  }

  record = was.with_correction_of_one(by.person, correction, now)
  @replace(id, was, record)
  record
}

// Corrects each listed slot of a run, and returns the new records in the same order. If this fails,
// the store discards those that it had corrected.
pub fn State.correct_several(
  edit self,
  by: Inspector,
  oven: Name,
  run: Name,
  numbers: [SlotNumber],
  correction: CorrectionOfSeveral,
  now: Moment,
) -> List<SlotRecord> {
  claim succeeds
    == (numbers.all_distinct(slot => slot) and every slot in numbers {
      (old @slots).row((oven, run, slot)) is some(was)
        and not was.is_overwritten_unseen(by.person, correction)
    })

  claim if succeeds {
    every slot in numbers {
      (old @slots).row((oven, run, slot)) is some(was)
        and @slots.row((oven, run, slot)) is some(record)
        and record.is_result_of_several(was, by.person, correction, now)
    }
  }

  claim every id: SlotId {
    (id.0 == oven and id.1 == run and numbers.any(slot => slot == id.2))
      or @slots.row(id) == (old @slots).row(id)
  }

  claim if succeeds { @keeps_lot_rules(old self) }

  check_listed_once(numbers)
  for slot in numbers {
    if not @slots.has((oven, run, slot)) { fail error.not_found("slot {slot} has no record") }
  }

  var records = List<SlotRecord>()
  for done, slot in numbers {
    // The rules compare the end of the change with its start, so this has to span every slot so
    // far.
    invariant @keeps_lot_rules(old self)
    invariant every i in done..numbers.size {
      @slots.row((oven, run, numbers[i])) == (old @slots).row((oven, run, numbers[i]))
    }

    invariant every i in 0..done {
      (old @slots).row((oven, run, numbers[i])) is some(was)
        and not was.is_overwritten_unseen(by.person, correction)
        and @slots.row((oven, run, numbers[i])) is some(record)
        and record.is_result_of_several(was, by.person, correction, now)
    }

    spec earlier = self
    records.push(@correct_one_of_several(by, (oven, run, slot), correction, now))
    proof lot_rules_carry_over(old self, earlier, self)
  }

  records
}

// Corrects one of the records that a correction of several lists, and returns it. No version says
// what the inspector saw, so this fails if it could overwrite a correction that they haven't.
fn State.correct_one_of_several(
  edit self,
  by: Inspector,
  id: SlotId,
  correction: CorrectionOfSeveral,
  now: Moment,
) -> SlotRecord {
  claim succeeds
    == ((old @slots).row(id) is some(earlier)
      and not earlier.is_overwritten_unseen(by.person, correction))
  claim if succeeds { @slots.row(id) == result }
  claim @slots.differs_only_at(old @slots, id)
  claim if succeeds and (old @slots).row(id) is some(earlier) {
    result.is_result_of_several(earlier, by.person, correction, now)
  }

  claim if succeeds { @keeps_lot_rules(old self) }

  // Every other lot keeps its revision, and so its summary.
  claim every lot: Text {
    lot == correction.lot
      or lot == (old @slots).row(id)?.outcome.lot
      or @lots.row(lot) == (old @lots).row(lot)
  }

  was = error.found(@slots.get(id))
  record = was.with_correction_of_several(by.person, correction, now) else fail error.conflict(
    "slot {id.2} was already corrected by someone else, so look at it and correct it singly",
    code: "already_corrected",
  )

  @replace(id, was, record)
  record
}

fn State.replace(edit self, id: SlotId, was: SlotRecord, record: SlotRecord) {
  @slots.put(id, record)
  @revise(was.outcome.lot)
  if record.outcome.lot != was.outcome.lot { @revise(record.outcome.lot) }
}

// Call this after changing one of the lot's records.
fn State.revise(edit self, lot: Str) {
  @revision += 1
  if @has_records(lot) { @lots.put(lot, Lot { revision: @revision }) } else { @lots.remove(lot) }
}
