// The stored data, and the rules that every change to it has to follow.
import error
import server/saved_state { Tx }
import server/store
import ./access { Controller }
import ./names { Name }
import ./slots { Outcome, SlotId, SlotNumber, SlotRecord }

// An oven is known from the time that it's first given a key.
pub data Oven { added_at: Moment }

pub data SlotIndexes { lot: store.Index<Text> }

pub SlotIndexes is store.Indexes<SlotId, SlotRecord> {
  fn add_keys(edit self, _id: SlotId, record: SlotRecord) { @lot.add(record.outcome.lot) }
}

pub type State {
  pub ovens: store.Table<Text, Oven> = store.Table(),
  pub readonly slots: store.Table<SlotId, SlotRecord, store.InMemory, SlotIndexes> = store.Table(),
}

pub State is store.Tables

pub const database = saved_state.Database<State>.new()

pub State is saved_state.Stored {
  keeps_members = true

  fn rules(before: State, after: State, edit tx: Tx) {
    State { ovens, slots } = after  // A new table won't compile until it's listed here.

    by_admin = ovens.all_changes(before.ovens, (_, _, _) => tx.role >= access.admin_role)
    tx.guard_rule("only an admin adds an oven", by_admin)

    reports_stay = slots.all_old_rows(before.slots, _ => false)
    tx.guard_rule("what a controller reported is kept", reports_stay)
  }
}

// Returns false if the oven has reported just this before, as when it retries after a lost reply.
pub fn State.report(
  edit self,
  by: Controller,
  run: Name,
  slot: SlotNumber,
  outcome: Outcome,
  now: Moment,
) -> Bool {
  id: SlotId = (by.oven, run, slot)
  if @slots.get(id) is some(record) {
    if record.outcome == outcome { return false }
    fail error.conflict("slot {slot} was already reported differently", code: "already_reported")
  }

  @slots.insert(id, SlotRecord { outcome, reported_at: now })
  true
}
