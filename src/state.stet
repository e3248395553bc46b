// The stored data. edits.stet has the ways to change it, and rules.stet has what every change must
// follow.
part edits, rules, proofs/state

import error
import json { Json }
import server/saved_state { Tx }
import server/store
import ./access { Controller, Inspector }
import ./names { Name, fits_in_path, has_visible_ends }
import ./slots {
  CorrectionOfOne, CorrectionOfSeveral, Outcome, SlotId, SlotNumber, SlotRecord, SlotReport,
  Version, check_listed_once,
}

// An oven is known from the time that it's first given a key.
pub data Oven { added_at: Moment }

// Both are by lot. The store keeps each lot's total of their amounts, which are the parts sent to
// rework in `lot`, and the parts loaded in `rebakes`.
pub data SlotIndexes { lot: store.Index<Text>, rebakes: store.Index<Text> }

pub SlotIndexes is store.Indexes<SlotId, SlotRecord> {
  fn add_keys(edit self, _id: SlotId, record: SlotRecord) {
    outcome = record.outcome
    @lot.add_amount(outcome.lot, outcome.rework)
    if outcome.rebake { @rebakes.add_amount(outcome.lot, outcome.loaded) }
  }
}

// `revision` is the State's when one of the lot's records last changed. It's never used again for
// that lot, so it tells the lot's current summary from every earlier one.
pub data Lot { revision: Int }

pub data LotIndexes { revision: store.Index<Int> }

pub LotIndexes is store.Indexes<Text, Lot> {
  fn add_keys(edit self, _id: Text, lot: Lot) { @revision.add(lot.revision) }
}

pub type State {
  pub ovens: store.Table<Text, Oven> = store.Table(),
  pub readonly slots: store.Table<SlotId, SlotRecord, store.InMemory, SlotIndexes> = store.Table(),

  // The lots that have a slot record.
  pub readonly lots: store.Table<Text, Lot, store.InMemory, LotIndexes> = store.Table(),

  // This goes up with each change to a slot record.
  pub readonly revision: Int = 0,
}

pub State is store.Tables

pub const database = saved_state.Database<State>.new()

fn State.has_records(self, lot: Str) -> Bool {
  // The rules and the code both call this, so only this claim would notice a mistake in it.
  claim result == (@records_of(lot).size() > 0)
  claim every id: SlotId {
    if @records_of(lot).has(id) { result }
  }

  claim every id: SlotId {
    if @slots.row(id)?.outcome.lot == lot { result }
  }

  @slots.count_by(it => it.lot, lot) > 0
}

// Whether the lot has parts that are waiting or unmatched. It reads no records, so a list can pass
// over other lots without working out their summaries.
pub fn State.has_open_rework(self, lot: Str) -> Bool {
  @slots.sum_by(it => it.lot, lot) != @slots.sum_by(it => it.rebakes, lot)
}
