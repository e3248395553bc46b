// Corrections that earlier releases saved, which say less about who has seen them.
import server/scenarios { TestClient }
import ./old_data {
  CorrectionBeforeAccounts, KnownToBeforeAccounts, OutcomeBeforeAccounts, RecordBeforeAccounts,
  saved_at, with_data_before_accounts,
}
import ./plant {
  correct_several, correction_of_one, first_slot, inspector, log_in, namesake, with_rebake,
}

with scenarios

const reported = OutcomeBeforeAccounts { lot: "A", loaded: 10, good: 9, scrap: 0, rework: 0 }

// Ann was the last to correct slot 1 of r1. The scene is given the admin, Ann and Bo.
fn with_old_record(
  outcome: OutcomeBeforeAccounts,
  version: Int,
  known_to: KnownToBeforeAccounts?,
  scene: fn(TestClient, TestClient, TestClient),
) {
  correction = CorrectionBeforeAccounts { by: "ann", at: saved_at, reported, known_to }
  record = RecordBeforeAccounts { outcome, reported_at: saved_at, version, correction }
  with_data_before_accounts(record, () => {
    admin = log_in("admin")
    scene(admin, inspector(admin, "ann"), inspector(admin, "bo"))
  })
}

// Ann moved the record to lot B, in either of the earlier ways to save that.
fn with_moved_record(scene: fn(TestClient, TestClient, TestClient)) {
  known_to: KnownToBeforeAccounts? = if each(true, false) {
    KnownToBeforeAccounts { lot: ["ann"] }
  } else {
    none
  }

  with_old_record(OutcomeBeforeAccounts { ..reported, lot: "B" }, 2, known_to, scene)
}

fn move_to(by: TestClient, lot: Str) -> Int {
  correct_several(by, "r1", `{"slots":[1],"lot":"` + lot + `"}`).status()
}

fn mark(by: TestClient) -> Int {
  correct_several(by, "r1", `{"slots":[1],"rebake":true}`).status()
}

test "an older correction stops a colleague, and not the inspector who made it" {
  with_moved_record((_, ann, bo) => {
    expect move_to(bo, "C") == 409 and mark(bo) == 200 and move_to(bo, "C") == 409
    expect move_to(ann, "C") == 200
  })
}

test "repeating an older correction isn't seeing it" {
  with_moved_record((_, ann, bo) => {
    expect move_to(bo, "B") == 200 and move_to(bo, "C") == 409 and move_to(ann, "C") == 409
    expect bo.put(first_slot, correction_of_one(3, "B", 10, 9)).status() == 200
      and move_to(bo, "C") == 200
  })
}

test "what's set in an older record from now on is safe from a namesake" {
  with_moved_record((admin, ann, _) => {
    expect move_to(ann, each("B", "C")) == 200
    expect move_to(namesake(admin, "ann"), "D") == 409
  })
}

test "after two of the oldest corrections of counts, a rebake is marked singly, or by whoever made the last" {
  with_old_record(OutcomeBeforeAccounts { ..reported, good: 7 }, 3, none, (_, ann, bo) => {
    expect mark(bo) == 409
    if each(true, false) {
      expect bo.put(first_slot, with_rebake(correction_of_one(3, "A", 10, 7))).status() == 200
    } else {
      expect mark(ann) == 200
    }

    expect bo.get("/lots/A").int_at("rebaked") == 10 and mark(bo) == 200
  })
}
