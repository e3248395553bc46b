// Correcting several slots of a run at once.
import server/scenarios { Reply, TestClient, kill, start }
import ./plant {
  amendment, controller, correct_several, expect_lot, inspector, log_in, namesake, report, slot,
  with_rebake, with_server,
}

with scenarios

const run_slots = "/ovens/north/runs/r1/slots"

// North has reported slots 1, 2 and 10 of r1, all in lot A. The scene is given Ann and Bo.
fn with_run(scene: fn(TestClient, TestClient)) {
  with_server(() => {
    admin = log_in("admin")
    slots = [slot(1, "A", 10, 6, 1, 2), slot(2, "A", 20, 20), slot(10, "A", 30, 30)]
    expect report(controller(admin, "north"), "r1", slots).status() == 201
    scene(inspector(admin, "ann"), inspector(admin, "bo"))
  })
}

test "the reply has the corrected records in order of number, as a list shows them" {
  with_run((ann, _) => {
    reply = correct_several(ann, "r1", `{"slots":[10,2],"lot":"B"}`)
    saved = ann.get(run_slots)
    expect reply.status() == 200
    expect reply.body == `{"slots":[` + "{saved.json_at("slots.1")},{saved.json_at("slots.2")}]}"
    expect saved.contains(`"slot":2,"lot":"B"`) and saved.contains(`"slot":10,"lot":"B"`)
    expect saved.int_at("slots.0.version") == 1
  })
}

test "a bad request is refused, and saves nothing" {
  with_run((ann, _) => {
    before = ann.get(run_slots).body
    for (body, field) in [
      (`{"slots":[1],"lot":""}`, "lot"),
      (`{"slots":[1],"lot":" B"}`, "lot"),
      (`{"slots":[1],"lot":"B\u200b"}`, "lot"),
      (`{"slots":[1],"lot":7}`, "lot"),
      (`{"slots":[1],"lot":null,"rebake":true}`, "lot"),
      (`{"slots":[1],"lot":"B","rebake":null}`, "rebake"),
      (`{"slots":[1],"rebake":1}`, "rebake"),
      (`{"slots":[1],"lot":"B","good":0}`, "good"),
      (`{"slots":[1],"lot":"B","version":1}`, "version"),
      (`{"slots":[1,-1],"lot":"B"}`, "slots[1]"),
      (`{"lot":"B"}`, "slots"),
    ] {
      refusal = correct_several(ann, "r1", body)
      expect refusal.status() == 400 and refusal.text_at("field") == field
    }

    expect correct_several(ann, "r1", `{"slots":[1,2,1],"lot":"B"}`).text_at("error")
      == "duplicate_slot"
    for (run, message) in [("r1", "slot 11 has no record"), ("r2", "slot 1 has no record")] {
      missing = correct_several(ann, run, `{"slots":[12,11,1],"lot":"B"}`)
      expect missing.status() == 404 and missing.text_at("message") == message
    }

    expect ann.get(run_slots).body == before
  })
}

test "it keeps the counts that someone else has corrected" {
  with_run((ann, bo) => {
    _ = bo.put("{run_slots}/2", amendment(1, "A", 21, 15, 3, 2))
    _ = bo.put("{run_slots}/2", with_rebake(amendment(2, "A", 21, 14, 4, 2), "false"))
    reply = correct_several(ann, "r1", `{"slots":[2],"lot":"B","rebake":true}`)
    expect reply.contains(
      `"lot":"B","loaded":21,"good":14,"scrap":4,"rework":2,"rebake":true,"version":4`
    )
    expect reply.text_at("slots.0.correction.by") == "ann"
    expect reply.int_at("slots.0.correction.reported.good") == 20
  })
}

test "it doesn't overwrite a lot that someone else corrected, until the sender has seen that" {
  with_run((ann, bo) => {
    _ = bo.put("{run_slots}/2", amendment(1, "C", 20, 20))

    // Being the last to correct the record doesn't mean that Ann has seen it.
    expect correct_several(ann, "r1", `{"slots":[2],"rebake":true}`).text_at("slots.0.lot") == "C"

    (before, move) = (ann.get(run_slots).body, `{"slots":[1,2,10],"lot":"B"}`)
    refusal = correct_several(ann, "r1", move)
    expect refusal.status() == 409 and refusal.text_at("error") == "already_corrected"
    expect refusal.text_at("message").starts_with("slot 2 ")
    expect correct_several(ann, "r1", `{"slots":[2,11],"lot":"B"}`).status() == 404
    expect ann.get(run_slots).body == before and ann.get("/lots/B").status() == 404

    _ = ann.put("{run_slots}/2", amendment(3, "C", 20, 20))
    expect correct_several(ann, "r1", move).status() == 200
  })
}

test "sending it again doesn't undo a correction that put a value back" {
  with_run((ann, bo) => {
    body = each(`{"slots":[1,2],"lot":"B"}`, `{"slots":[1,2],"rebake":true}`)
    expect correct_several(ann, "r1", body).status() == 200
    expect bo.put("{run_slots}/2", with_rebake(amendment(2, "A", 20, 20), "false")).status() == 200
    expect correct_several(ann, "r1", body).status() == 409
  })
}

test "an inspector may change their own correction, or agree with another's" {
  with_run((ann, bo) => {
    expect correct_several(ann, "r1", `{"slots":[1,2],"lot":"B","rebake":true}`).status() == 200
    _ = bo.put("{run_slots}/2", amendment(2, "B", 20, 19))
    own = correct_several(ann, "r1", `{"slots":[1,2],"lot":"C","rebake":false}`)
    expect own.text_at("slots.1.lot") == "C" and own.json_at("slots.1.rebake") == "false"
    expect correct_several(bo, "r1", `{"slots":[1,2],"lot":"C"}`).int_at("slots.0.version") == 4
  })
}

fn expect_already_corrected(refusal: Reply, slot: Int) {
  expect refusal.status() == 409 and refusal.text_at("error") == "already_corrected"
  expect refusal.text_at("message").starts_with("slot {slot} ")
}

test "repeating a colleague's rebake isn't seeing it, and is a correction that they haven't seen" {
  with_server(() => {
    admin = log_in("admin")
    (north, ann, bo) = (controller(admin, "north"), inspector(admin, "ann"), inspector(admin, "bo"))
    _ = report(north, "d1", [slot(1, "P-1", 100, 90, 0, 10)])
    _ = report(north, "d2", [slot(1, "P-1", 50, 50), slot(2, "P-1", 10, 10)])
    second_slot = "/ovens/north/runs/d2/slots/2"
    expect ann.put(second_slot, with_rebake(amendment(1, "P-1", 10, 10))).status() == 200
    expect correct_several(bo, "d2", `{"slots": [1, 2], "rebake": true}`).status() == 200
    expect_already_corrected(correct_several(bo, "d2", `{"slots": [1, 2], "rebake": false}`), 2)
    expect_lot("P-1", "unmatched=50")
    expect correct_several(bo, "d2", `{"slots": [1], "rebake": false}`).status() == 200
    expect_lot("P-1", "started=150 waiting=0 final_bp=10000")

    kill()
    start([])
    unmark = `{"slots": [2], "rebake": false}`
    for sender in [bo, ann] {
      expect_already_corrected(correct_several(sender, "d2", unmark), 2)
    }

    expect bo.put(second_slot, amendment(3, "P-1", 10, 10)).status() == 200
    expect correct_several(bo, "d2", unmark).status() == 200
    expect_lot("P-1", "started=160 waiting=10 final_bp=9375")
  })
}

test "repeating a colleague's lot isn't seeing it, however often it's sent" {
  with_server(() => {
    admin = log_in("admin")
    (north, ann, bo) = (controller(admin, "north"), inspector(admin, "ann"), inspector(admin, "bo"))
    _ = report(north, "d3", [slot(1, "P-2", 10, 9, 1), slot(2, "P-2", 10, 9, 1)])
    expect ann.put("/ovens/north/runs/d3/slots/2", amendment(1, "P-3", 10, 9, 1)).status() == 200
    for _ in 0..2 {
      expect correct_several(bo, "d3", `{"slots": [1, 2], "lot": "P-3"}`).status() == 200
    }

    expect_already_corrected(correct_several(bo, "d3", `{"slots": [1, 2], "lot": "P-4"}`), 2)
    expect bo.get("/lots/P-4").status() == 404
    expect correct_several(bo, "d3", `{"slots": [1], "lot": "P-4"}`).status() == 200
    for lot in ["P-3", "P-4"] { expect_lot(lot, "started=10") }
  })
}

test "a new inspector hasn't seen the corrections of an earlier one with the same name" {
  with_server(() => {
    admin = log_in("admin")
    _ = report(controller(admin, "north"), "d5", [slot(1, "P-6", 10, 10)])
    (records, first_ann) = ("/ovens/north/runs/d5/slots", inspector(admin, "ann"))
    expect first_ann.put("{records}/1", amendment(1, "P-7", 10, 10)).status() == 200

    ann = namesake(admin, "ann")
    expect_already_corrected(correct_several(ann, "d5", `{"slots": [1], "lot": "P-8"}`), 1)
    saved = ann.get(records)
    expect saved.text_at("slots.0.lot") == "P-7" and saved.int_at("slots.0.version") == 2
    expect saved.text_at("slots.0.correction.by") == "ann"

    expect ann.put("{records}/1", amendment(2, "P-8", 10, 10)).status() == 200
    expect correct_several(ann, "d5", `{"slots": [1], "lot": "P-9"}`).status() == 200
  })
}
