// Corrections that earlier releases saved, which say less about who has seen them.
import server/rules
import server/saved_state { Tx }
import server/scenarios { TestClient }
import server/store
import ./main
import ./plant { amendment, correct_several, first_slot, inspector, log_in, namesake, with_rebake }
import ./slots { Outcome, SlotId }
import ./state { Lot, LotIndexes }

with scenarios

data OldKnownTo { lot: List<Text> = [], rebake: List<Text> = [] }
data OldCorrection { by: Text, at: Moment, reported: Outcome, known_to: OldKnownTo? = none }

data OldRecord {
  outcome: Outcome,
  reported_at: Moment,
  version: Int = 1,
  correction: OldCorrection? = none,
}

type OldState {
  slots: store.Table<SlotId, OldRecord> = store.Table(),
  lots: store.Table<Text, Lot, store.InMemory, LotIndexes> = store.Table(),
  revision: Int = 0,
}

OldState is store.Tables

OldState is saved_state.Stored {
  keeps_members = true
  fn rules(_before: OldState, _after: OldState, edit _tx: Tx) {}
}

const reported = Outcome { lot: "A", loaded: 10, good: 9, scrap: 0, rework: 0 }

// Ann was the last to correct slot 1 of r1.
fn save_old_data(outcome: Outcome, version: Int, known_to: OldKnownTo?) {
  database = saved_state.Database<OldState>.new()
  with saved_state.Store = database.open() {
    database.change(rules.no_caller(), (state, tx) => {
      correction = OldCorrection { by: "ann", at: tx.now, reported, known_to }
      record = OldRecord { outcome, reported_at: tx.now, version, correction }
      state.slots.put(("north", "r1", 1), record)
      state.lots.put(outcome.lot, Lot { revision: 1 })
      state.revision = 1
    })
  }
}

// The scene is given the admin, Ann and Bo.
fn with_old_record(
  outcome: Outcome,
  version: Int,
  known_to: OldKnownTo?,
  scene: fn(TestClient, TestClient, TestClient),
) {
  scenarios.run(
    () => {
      save_old_data(outcome, version, known_to) catch _ { return 1 }
      main.main()
    },
    settings: ["ADMIN_NAME=admin", "ADMIN_PASSWORD=admin password"],
    () => {
      admin = log_in("admin")
      scene(admin, inspector(admin, "ann"), inspector(admin, "bo"))
    },
  )
}

// Ann moved the record to lot B, in either of the earlier ways to save that.
fn with_moved_record(scene: fn(TestClient, TestClient, TestClient)) {
  known_to: OldKnownTo? = if each(true, false) { OldKnownTo { lot: ["ann"] } } else { none }
  with_old_record(Outcome { ..reported, lot: "B" }, 2, known_to, scene)
}

fn move_to(by: TestClient, lot: Str) -> Int {
  correct_several(by, "r1", `{"slots":[1],"lot":"` + lot + `"}`).status()
}

fn mark(by: TestClient) -> Int {
  correct_several(by, "r1", `{"slots":[1],"rebake":true}`).status()
}

test "an older correction stops a colleague, and not the inspector who made it" {
  with_moved_record((_, ann, bo) => {
    expect move_to(bo, "C") == 409 and mark(bo) == 200 and move_to(bo, "C") == 409
    expect move_to(ann, "C") == 200
  })
}

test "repeating an older correction isn't seeing it" {
  with_moved_record((_, ann, bo) => {
    expect move_to(bo, "B") == 200 and move_to(bo, "C") == 409 and move_to(ann, "C") == 409
    expect bo.put(first_slot, amendment(3, "B", 10, 9)).status() == 200 and move_to(bo, "C") == 200
  })
}

test "what's set in an older record from now on is safe from a namesake" {
  with_moved_record((admin, ann, _) => {
    expect move_to(ann, each("B", "C")) == 200
    expect move_to(namesake(admin, "ann"), "D") == 409
  })
}

test "after two of the oldest corrections of counts, a rebake is marked singly, or by whoever made the last" {
  with_old_record(Outcome { ..reported, good: 7 }, 3, none, (_, ann, bo) => {
    expect mark(bo) == 409
    if each(true, false) {
      expect bo.put(first_slot, with_rebake(amendment(3, "A", 10, 7))).status() == 200
    } else {
      expect mark(ann) == 200
    }

    expect bo.get("/lots/A").int_at("rebaked") == 10 and mark(bo) == 200
  })
}
