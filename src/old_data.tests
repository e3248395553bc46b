// Starts the server on data that an earlier release saved. The tests stand for these releases,
// which are given oldest first, each with its last change and its newest layout in saved/.
//
// - The first (d195d1f, 0001) saved a RecordBeforeRebakes. It took any Name for an oven, a run or
//   a lot, which old_names.tests covers.
// - The one that checked new names (eb9001f, 0001) saved the same. Like the first, it gave every
//   admin role 1. admins.tests covers that, since server/members saves the accounts.
// - The one that put admins in order (794bd17, 0001) was the last to save that record, which
//   old_rebakes.tests covers.
// - The one that added rebakes (f384a7c, 0003) saved nothing about who had seen a correction. Its
//   record is a RecordBeforeAccounts with no `known_to`.
// - The one that corrected several slots (0ff2f97, 0004) saved their names in `known_to`.
//   old_corrections.tests covers these last two.
//
// The records' types are copies of what was saved then, so they don't follow changes to slots.stet.
// Each layout needs a State of its own, with no rules, since the store takes no generic one.
import server/rules
import server/saved_state { Tx }
import server/scenarios { run_command, start }
import server/store
import ./main
import ./plant { admin_settings }
import ./slots { SlotId }
import ./state { Lot, LotIndexes, Oven }

pub const saved_at = Moment.from_seconds(1_790_000_000)

pub data OutcomeBeforeRebakes { lot: Text, loaded: Int, good: Int, scrap: Int, rework: Int }
pub data CorrectionBeforeRebakes { by: Text, at: Moment, reported: OutcomeBeforeRebakes }

pub data RecordBeforeRebakes {
  outcome: OutcomeBeforeRebakes,
  reported_at: Moment,
  version: Int = 1,
  correction: CorrectionBeforeRebakes? = none,
}

type StateBeforeRebakes {
  ovens: store.Table<Text, Oven> = store.Table(),
  slots: store.Table<SlotId, RecordBeforeRebakes> = store.Table(),
  lots: store.Table<Text, Lot, store.InMemory, LotIndexes> = store.Table(),
  revision: Int = 0,
}

StateBeforeRebakes is store.Tables

StateBeforeRebakes is saved_state.Stored {
  keeps_members = true
  fn rules(_before: StateBeforeRebakes, _after: StateBeforeRebakes, edit _tx: Tx) {}
}

// The records are all in this lot.
pub fn with_data_before_rebakes(lot: Str, records: [(SlotId, RecordBeforeRebakes)], scene: fn()) {
  with_old_data<StateBeforeRebakes>(state => {
    for (id, record) in records {
      state.ovens.put(id.0, Oven { added_at: saved_at })
      state.slots.put(id, record)
      state.revision += record.version
    }

    state.lots.put(lot, Lot { revision: state.revision })
  }, scene)
}

pub data OutcomeBeforeAccounts {
  lot: Text,
  loaded: Int,
  good: Int,
  scrap: Int,
  rework: Int,
  rebake: Bool = false,
}

pub data KnownToBeforeAccounts { lot: List<Text> = [], rebake: List<Text> = [] }

pub data CorrectionBeforeAccounts {
  by: Text,
  at: Moment,
  reported: OutcomeBeforeAccounts,
  known_to: KnownToBeforeAccounts? = none,
}

pub data RecordBeforeAccounts {
  outcome: OutcomeBeforeAccounts,
  reported_at: Moment,
  version: Int = 1,
  correction: CorrectionBeforeAccounts? = none,
}

type StateBeforeAccounts {
  ovens: store.Table<Text, Oven> = store.Table(),
  slots: store.Table<SlotId, RecordBeforeAccounts> = store.Table(),
  lots: store.Table<Text, Lot, store.InMemory, LotIndexes> = store.Table(),
  revision: Int = 0,
}

StateBeforeAccounts is store.Tables

StateBeforeAccounts is saved_state.Stored {
  keeps_members = true
  fn rules(_before: StateBeforeAccounts, _after: StateBeforeAccounts, edit _tx: Tx) {}
}

// The record is slot 1 of north's run r1.
pub fn with_data_before_accounts(record: RecordBeforeAccounts, scene: fn()) {
  with_old_data<StateBeforeAccounts>(state => {
    state.slots.put(("north", "r1", 1), record)
    state.lots.put(record.outcome.lot, Lot { revision: 1 })
    state.revision = 1
  }, scene)
}

fn save_old_data<OldState: saved_state.Stored>(fill: fn(edit OldState)) {
  database = saved_state.Database<OldState>.new()
  with saved_state.Store = database.open() {
    database.change(rules.no_caller(), (state, _) => fill(edit state))
  }
}

// The data is saved by a command of its own, so the scene can restart today's server on it.
fn with_old_data<OldState: saved_state.Stored>(fill: concurrent fn(edit OldState), scene: fn()) {
  scenarios.run(
    () => {
      if Env.args().is_empty() { return main.main() }
      save_old_data<OldState>(fill) catch _ { return 1 }
      0
    },
    autostart: false,
    settings: admin_settings,
    () => {
      expect run_command("save-old-data").exit_code == 0
      start([])
      scene()
    },
  )
}
