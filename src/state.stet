// The stored data, and the edits to it.
part rules, proofs/state

import error
import server/saved_state { Tx }
import server/store
import ./access { Controller, Inspector }
import ./names { Name, fits_in_path, has_visible_ends }
import ./slots {
  CorrectionOfOne, CorrectionOfSeveral, Outcome, SlotId, SlotNumber, SlotRecord, Version,
}

// An oven is known from the time that it's first given a key.
pub data Oven { added_at: Moment }

// Both are by lot. The store keeps each lot's total of their amounts, which are the parts sent to
// rework in `lot`, and the parts loaded in `rebakes`.
pub data SlotIndexes { lot: store.Index<Text>, rebakes: store.Index<Text> }

pub SlotIndexes is store.Indexes<SlotId, SlotRecord> {
  fn add_keys(edit self, _id: SlotId, record: SlotRecord) {
    outcome = record.outcome
    @lot.add_amount(outcome.lot, outcome.rework)
    if outcome.rebake { @rebakes.add_amount(outcome.lot, outcome.loaded) }
  }
}

// `revision` is the State's when one of the lot's records last changed. It's never used again for
// that lot, so it tells the lot's current summary from every earlier one.
pub data Lot { revision: Int }

pub data LotIndexes { revision: store.Index<Int> }

pub LotIndexes is store.Indexes<Text, Lot> {
  fn add_keys(edit self, _id: Text, lot: Lot) { @revision.add(lot.revision) }
}

pub type State {
  pub ovens: store.Table<Text, Oven> = store.Table(),
  pub readonly slots: store.Table<SlotId, SlotRecord, store.InMemory, SlotIndexes> = store.Table(),

  // The lots that have a slot record.
  pub readonly lots: store.Table<Text, Lot, store.InMemory, LotIndexes> = store.Table(),

  // This goes up with each change to a slot record.
  pub readonly revision: Int = 0,
}

pub State is store.Tables

pub const database = saved_state.Database<State>.new()

fn State.has_records(self, lot: Str) -> Bool {
  // The rules and the code both call this, so only this claim would notice a mistake in it.
  claim result == (@records_of(lot).size() > 0)
  claim every id: SlotId {
    if @records_of(lot).has(id) { result }
  }

  claim every id: SlotId {
    if @slots.row(id)?.outcome.lot == lot { result }
  }

  @slots.count_by(it => it.lot, lot) > 0
}

// Whether the lot has parts that are waiting or unmatched. It reads no records, so a list can pass
// over other lots without working out their summaries.
pub fn State.has_open_rework(self, lot: Str) -> Bool {
  @slots.sum_by(it => it.lot, lot) != @slots.sum_by(it => it.rebakes, lot)
}

// Call this after changing one of the lot's records.
fn State.revise(edit self, lot: Str) {
  @revision += 1
  if @has_records(lot) { @lots.put(lot, Lot { revision: @revision }) } else { @lots.remove(lot) }
}

// Returns false if the oven has reported just this before, as when it retries after a lost reply.
pub fn State.report(
  edit self,
  by: Controller,
  run: Name,
  slot: SlotNumber,
  outcome: Outcome,
  now: Moment,
) -> Bool {
  claim @slots.differs_only_at(old @slots, (by.oven, run, slot))
  claim if (old @slots).row((by.oven, run, slot)) is some(earlier) {
    succeeds == (earlier.reported() == outcome)
      and identical(self, old self)
      and if succeeds { not result }
  } else {
    succeeds
      and result
      and @slots.row((by.oven, run, slot))
        == SlotRecord { outcome, reported_at: now, version: 1, correction: none }
  }

  // Every other lot keeps its revision, and so its summary.
  claim every lot: Text { lot == outcome.lot or @lots.row(lot) == (old @lots).row(lot) }

  id: SlotId = (by.oven, run, slot)
  if @slots.get(id) is some(record) {
    if record.reported() == outcome { return false }
    fail error.conflict("slot {slot} was already reported differently", code: "already_reported")
  }

  @slots.insert(id, SlotRecord { outcome, reported_at: now })
  @revise(outcome.lot)
  true
}

// Replaces the record that the inspector saw, whose version is `seen`, and returns the new one.
pub fn State.correct_one(
  edit self,
  by: Inspector,
  id: SlotId,
  seen: Version,
  correction: CorrectionOfOne,
  now: Moment,
) -> SlotRecord {
  claim succeeds == ((old @slots).row(id)?.version == seen)
  claim if succeeds { @slots.row(id) == result }
  claim @slots.differs_only_at(old @slots, id)
  claim if fails { identical(self, old self) }
  claim if succeeds and (old @slots).row(id) is some(earlier) {
    result == earlier.with_correction_of_one(by.person, correction, now)
      and result.outcome == correction.applied_to(earlier.outcome)
      and result.version == earlier.version + 1
      and result.reported_at == earlier.reported_at
      and result.correction is some(last)
      and last.by == by.person.name
      and last.at == now
      and last.reported == earlier.reported()
  }

  // Every other lot keeps its revision, and so its summary.
  claim every lot: Text {
    lot == correction.lot
      or lot == (old @slots).row(id)?.outcome.lot
      or @lots.row(lot) == (old @lots).row(lot)
  }

  // No slot is counted twice, or dropped.
  claim @slots.size() == old @slots.size()

  was = error.found(@slots.get(id))
  if was.version != seen {
    fail error.conflict("the record is now at version {was.version}", code: "stale_version")
  }

  record = was.with_correction_of_one(by.person, correction, now)
  @replace(id, was, record)
  record
}

// Corrects one of the records that a correction of several lists, and returns it. No version says
// what the inspector saw, so this fails if it could overwrite a correction that they haven't.
pub fn State.correct_one_of_several(
  edit self,
  by: Inspector,
  id: SlotId,
  correction: CorrectionOfSeveral,
  now: Moment,
) -> SlotRecord {
  claim succeeds
    == ((old @slots).row(id) is some(earlier)
      and not earlier.is_overwritten_unseen(by.person, correction))
  claim if succeeds { @slots.row(id) == result }
  claim @slots.differs_only_at(old @slots, id)
  claim if succeeds and (old @slots).row(id) is some(earlier) {
    result.is_result_of_several(earlier, by.person, correction, now)
  }

  claim if succeeds { @keeps_lot_rules(old self) }

  // Every other lot keeps its revision, and so its summary.
  claim every lot: Text {
    lot == correction.lot
      or lot == (old @slots).row(id)?.outcome.lot
      or @lots.row(lot) == (old @lots).row(lot)
  }

  was = error.found(@slots.get(id))
  record = was.with_correction_of_several(by.person, correction, now) else fail error.conflict(
    "slot {id.2} was already corrected by someone else, so look at it and correct it singly",
    code: "already_corrected",
  )

  @replace(id, was, record)
  record
}

fn State.replace(edit self, id: SlotId, was: SlotRecord, record: SlotRecord) {
  @slots.put(id, record)
  @revise(was.outcome.lot)
  if record.outcome.lot != was.outcome.lot { @revise(record.outcome.lot) }
}
