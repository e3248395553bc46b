// Data from before new names were checked may have names that would now be refused.
import json
import server/scenarios { anonymous }
import ./old_data { OutcomeBeforeRebakes, RecordBeforeRebakes, saved_at, with_data_before_rebakes }
import ./plant { controller, correct_one, log_in, new_key, report, slot }
import ./slots { SlotId }

with scenarios

const old_oven = "north\u{a0}"
const old_run = "r1\u{a0}"

// Slot 1 of the old run has 9 good parts of 10, in this lot.
fn with_old_lot(lot: Str, scene: fn()) {
  id: SlotId = (old_oven, old_run, 1)
  outcome = OutcomeBeforeRebakes { lot, loaded: 10, good: 9, scrap: 0, rework: 0 }
  with_data_before_rebakes(
    lot,
    [(id, RecordBeforeRebakes { outcome, reported_at: saved_at })],
    scene,
  )
}

fn first_slot_to(lot: Str) -> Text { `{"slots":[1],"lot":` + json.quote(lot) + "}" }

test "an oven, a run and a lot that are in use go on working" {
  lot = each("L-7\u{200b}", "A/slots")
  with_old_lot(lot, () => {
    admin = log_in("admin")
    (oven, run) = (old_oven.percent_encode(), old_run.percent_encode())
    expect new_key(admin, oven).status() == 201
    north = controller(admin, oven)
    expect report(north, run, [slot(2, lot, 10, 9), slot(3, "B", 10, 9)]).status() == 201
    expect report(north, "r2", [slot(1, lot, 10, 9)]).status() == 201
    expect correct_one(admin, "/ovens/{oven}/runs/{run}/slots/3", 1, lot, 10, 9).status() == 200
    expect anonymous().get("/lots").int_at("lots.0.slots") == 4
    expect admin.post("/ovens/{oven}/runs/{run}/corrections", first_slot_to(lot)).status() == 200

    // A run's name is only in use at its own oven.
    refusal = report(controller(admin, "south"), run, [slot(1, "B", 10, 9)])
    expect refusal.status() == 400 and refusal.text_at("field") == "run"
  })
}

test "once such a lot is emptied, a retry still passes, and nothing else brings it back" {
  lot = each("L-7\u{200b}", "A/slots")
  with_old_lot(lot, () => {
    admin = log_in("admin")
    (oven, run) = (old_oven.percent_encode(), old_run.percent_encode())
    (north, old_slot) = (controller(admin, oven), "/ovens/{oven}/runs/{run}/slots/1")
    expect correct_one(admin, old_slot, 1, lot, 10, 8).status() == 200
    expect correct_one(admin, old_slot, 2, "B", 10, 8).status() == 200

    retry = slot(1, lot, 10, 9)
    expect report(north, run, [retry]).status() == 200
    expect report(north, run, [retry, slot(2, "B", 10, 9)]).status() == 201
    expect report(north, run, [slot(1, lot, 10, 0)]).text_at("error") == "already_reported"

    new_slot = report(north, run, [retry, slot(3, lot, 10, 9)])
    expect new_slot.status() == 400 and new_slot.text_at("field") == "slots[1].lot"
    moved_back = correct_one(admin, old_slot, 3, lot, 10, 9)
    expect moved_back.status() == 400 and moved_back.text_at("field") == "lot"
    by_run = admin.post("/ovens/{oven}/runs/{run}/corrections", first_slot_to(lot))
    expect by_run.status() == 400 and by_run.text_at("field") == "lot"
    expect anonymous().get("/lots").int_at("lots.size") == 1
  })
}
