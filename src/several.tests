// Correcting several slots of a run at once.
import server/scenarios { Reply, TestClient, anonymous, kill, start }
import ./plant {
  controller, correct_several, correction_of_one, expect_lot, inspector, log_in, lot_names,
  namesake, report, slot, with_plant, with_rebake, with_server,
}

with scenarios

const run_slots = "/ovens/north/runs/r1/slots"

// North has reported slots 1, 2 and 10 of r1, all in lot A. The scene is given Ann and Bo.
fn with_run(scene: fn(TestClient, TestClient)) {
  with_server(() => {
    admin = log_in("admin")
    slots = [slot(1, "A", 10, 6, 1, 2), slot(2, "A", 20, 20), slot(10, "A", 30, 30)]
    expect report(controller(admin, "north"), "r1", slots).status() == 201
    scene(inspector(admin, "ann"), inspector(admin, "bo"))
  })
}

// N-11 is a mistake for N-1.
fn run_c1() -> List<Text> {
  [slot(1, "N-1", 40, 30, 2, 8), slot(2, "N-11", 40, 36, 0, 4), slot(3, "N-11", 20, 19, 1)]
}

// N-1's slots are rebakes that aren't marked.
fn run_c2() -> List<Text> {
  [slot(1, "N-1", 8, 7, 1), slot(2, "N-1", 4, 4), slot(3, "N-2", 50, 50)]
}

test "a mistyped lot is corrected, and leaves the board" {
  with_plant((north, ann) => {
    _ = report(north, "c1", run_c1())
    reply = correct_several(ann, "c1", `{"slots": [3, 2], "lot": "N-1"}`)
    expect reply.status() == 200 and reply.int_at("slots.size") == 2
    for i, fields in [
      `"slot":2,"lot":"N-1","loaded":40,"good":36,"scrap":0,"rework":4,"rebake":false,"version":2`,
      `"slot":3,"lot":"N-1","loaded":20,"good":19,"scrap":1,"rework":0,"rebake":false,"version":2`,
    ] {
      expect reply.json_at("slots.{i}").contains(fields)
      expect reply.text_at("slots.{i}.correction.by") == "ann"
      expect reply.text_at("slots.{i}.correction.reported.lot") == "N-11"
    }

    expect ann.get("/ovens/north/runs/c1/slots").int_at("slots.0.version") == 1
    expect anonymous().get("/lots/N-11").status() == 404
    expect_lot("N-1", "started=100 waiting=12 first_pass_bp=8500 final_bp=8500")
  })
}

test "marking several rebakes tells the wall, and keeps another lot's summary" {
  with_plant((north, ann) => {
    _ = report(north, "c1", run_c1())
    _ = correct_several(ann, "c1", `{"slots": [3, 2], "lot": "N-1"}`)
    expect_lot("N-1", "started=100")
    _ = report(north, "c2", run_c2())
    expect_lot("N-1", "started=112 final_bp=8571")
    revision = anonymous().get("/lots/N-2").int_at("revision")

    events = anonymous().stream("/events")
    expect events.next(100ms).header("event") == "changed"
    expect anonymous().get("/?show=rework").body.contains("<th>N-1</th>")
    expect correct_several(ann, "c2", `{"slots": [1, 2], "rebake": true}`).status() == 200
    expect_lot("N-1", "started=100 rebaked=12 waiting=0 first_pass_bp=8500 final_bp=9600")
    expect events.next(100ms).header("event") == "changed"
    expect not anonymous().get("/?show=rework").body.contains("<th>N-1</th>")
    events.close()
    expect_lot("N-2", "revision={revision}")
  })
}

test "the controller's retries don't undo it" {
  with_plant((north, ann) => {
    _ = report(north, "c1", run_c1())
    _ = correct_several(ann, "c1", `{"slots": [3, 2], "lot": "N-1"}`)
    _ = report(north, "c2", run_c2())
    _ = correct_several(ann, "c2", `{"slots": [1, 2], "rebake": true}`)
    for retry in [report(north, "c1", run_c1()), report(north, "c2", run_c2())] {
      expect retry.status() == 200 and retry.int_at("repeated") == 3
    }

    expect_lot("N-1", "final_bp=9600")
  })
}

test "a lot and a rebake change together" {
  with_plant((north, ann) => {
    _ = report(north, "b4", [slot(1, "M-3", 70, 65, 0, 5)])
    expect_lot("M-3", "waiting=5")
    _ = report(north, "c3", [slot(1, "M-33", 5, 4, 1)])
    _ = correct_several(ann, "c3", `{"slots": [1], "lot": "M-3", "rebake": true}`)
    expect not lot_names(anonymous().get("/lots")).has("M-33")
    expect_lot("M-3", "started=70 waiting=0 first_pass_bp=9285 final_bp=9857")
  })
}

test "a moved rebake keeps its mark, and after a restart" {
  with_plant((north, ann) => {
    _ = report(north, "b1", [slot(1, "M-1", 100, 80, 0, 20), with_rebake(slot(2, "M-1", 20, 20))])
    _ = report(north, "c2", run_c2())
    expect_lot("M-1", "unmatched=0")
    expect_lot("N-2", "unmatched=0")

    _ = report(north, "c4", [with_rebake(slot(1, "N-2", 6, 6))])
    expect correct_several(ann, "c4", `{"slots": [1], "lot": "M-1"}`).status() == 200
    for restarts in [false, true] {
      if restarts {
        kill()
        start([])
      }

      expect ann.get("/ovens/north/runs/c4/slots").json_at("slots.0.rebake") == "true"
      expect_lot("M-1", "unmatched=6 final_bp=null")
      expect_lot("N-2", "unmatched=0 final_bp=10000")
    }
  })
}

test "it needs an inspector, slots that have records, and a good lot or rebake" {
  with_plant((north, ann) => {
    _ = report(north, "c2", run_c2())
    missing = correct_several(ann, "c2", `{"slots": [3, 9], "lot": "N-3"}`)
    expect missing.status() == 404 and missing.text_at("message").contains("9")
    for (body, at, expected) in [
      (`{"slots": [3, 3], "lot": "N-3"}`, "error", "duplicate_slot"),
      (`{"slots": [], "lot": "N-3"}`, "error", "bad_request"),
      (`{"slots": [3]}`, "error", "bad_request"),
      (`{"slots": [3], "lot": "N-3/slots"}`, "field", "lot"),
      (`{"slots": [3], "rebake": "yes"}`, "field", "rebake"),
    ] {
      refusal = correct_several(ann, "c2", body)
      expect refusal.status() == 400 and refusal.text_at(at) == expected
    }

    for client in [north, anonymous()] {
      expect correct_several(client, "c2", `{"slots": [3], "lot": "N-3"}`).status() == 401
    }

    records = ann.get("/ovens/north/runs/c2/slots")
    expect records.text_at("slots.2.lot") == "N-2" and records.int_at("slots.2.version") == 1
    expect anonymous().get("/lots/N-3").status() == 404
  })
}

test "the reply has the corrected records in order of number, as a list shows them" {
  with_run((ann, _) => {
    reply = correct_several(ann, "r1", `{"slots":[10,2],"lot":"B"}`)
    saved = ann.get(run_slots)
    expect reply.status() == 200
    expect reply.body == `{"slots":[` + "{saved.json_at("slots.1")},{saved.json_at("slots.2")}]}"
    expect saved.contains(`"slot":2,"lot":"B"`) and saved.contains(`"slot":10,"lot":"B"`)
    expect saved.int_at("slots.0.version") == 1
  })
}

test "a bad request is refused, and saves nothing" {
  with_run((ann, _) => {
    before = ann.get(run_slots).body
    for (body, field) in [
      (`{"slots":[1],"lot":""}`, "lot"),
      (`{"slots":[1],"lot":" B"}`, "lot"),
      (`{"slots":[1],"lot":"B\u200b"}`, "lot"),
      (`{"slots":[1],"lot":7}`, "lot"),
      (`{"slots":[1],"lot":null,"rebake":true}`, "lot"),
      (`{"slots":[1],"lot":"B","rebake":null}`, "rebake"),
      (`{"slots":[1],"rebake":1}`, "rebake"),
      (`{"slots":[1],"lot":"B","good":0}`, "good"),
      (`{"slots":[1],"lot":"B","version":1}`, "version"),
      (`{"slots":[1,-1],"lot":"B"}`, "slots[1]"),
      (`{"lot":"B"}`, "slots"),
    ] {
      refusal = correct_several(ann, "r1", body)
      expect refusal.status() == 400 and refusal.text_at("field") == field
    }

    expect correct_several(ann, "r1", `{"slots":[1,2,1],"lot":"B"}`).text_at("error")
      == "duplicate_slot"
    for (run, message) in [("r1", "slot 11 has no record"), ("r2", "slot 1 has no record")] {
      missing = correct_several(ann, run, `{"slots":[12,11,1],"lot":"B"}`)
      expect missing.status() == 404 and missing.text_at("message") == message
    }

    expect ann.get(run_slots).body == before
  })
}

test "it keeps the counts that someone else has corrected" {
  with_run((ann, bo) => {
    _ = bo.put("{run_slots}/2", correction_of_one(1, "A", 21, 15, 3, 2))
    _ = bo.put("{run_slots}/2", with_rebake(correction_of_one(2, "A", 21, 14, 4, 2), "false"))
    reply = correct_several(ann, "r1", `{"slots":[2],"lot":"B","rebake":true}`)
    expect reply.contains(
      `"lot":"B","loaded":21,"good":14,"scrap":4,"rework":2,"rebake":true,"version":4`
    )
    expect reply.text_at("slots.0.correction.by") == "ann"
    expect reply.int_at("slots.0.correction.reported.good") == 20
  })
}

test "it doesn't overwrite a lot that someone else corrected, until the sender has seen that" {
  with_run((ann, bo) => {
    _ = bo.put("{run_slots}/2", correction_of_one(1, "C", 20, 20))

    // Being the last to correct the record doesn't mean that Ann has seen it.
    expect correct_several(ann, "r1", `{"slots":[2],"rebake":true}`).text_at("slots.0.lot") == "C"

    (before, move) = (ann.get(run_slots).body, `{"slots":[1,2,10],"lot":"B"}`)
    refusal = correct_several(ann, "r1", move)
    expect refusal.status() == 409 and refusal.text_at("error") == "already_corrected"
    expect refusal.text_at("message").starts_with("slot 2 ")
    expect correct_several(ann, "r1", `{"slots":[2,11],"lot":"B"}`).status() == 404
    expect ann.get(run_slots).body == before and ann.get("/lots/B").status() == 404

    _ = ann.put("{run_slots}/2", correction_of_one(3, "C", 20, 20))
    expect correct_several(ann, "r1", move).status() == 200
  })
}

test "sending it again doesn't undo a correction that put a value back" {
  with_run((ann, bo) => {
    body = each(`{"slots":[1,2],"lot":"B"}`, `{"slots":[1,2],"rebake":true}`)
    expect correct_several(ann, "r1", body).status() == 200
    expect bo.put("{run_slots}/2", with_rebake(correction_of_one(2, "A", 20, 20), "false")).status()
      == 200
    expect correct_several(ann, "r1", body).status() == 409
  })
}

test "an inspector may change their own correction, or agree with another's" {
  with_run((ann, bo) => {
    expect correct_several(ann, "r1", `{"slots":[1,2],"lot":"B","rebake":true}`).status() == 200
    _ = bo.put("{run_slots}/2", correction_of_one(2, "B", 20, 19))
    own = correct_several(ann, "r1", `{"slots":[1,2],"lot":"C","rebake":false}`)
    expect own.text_at("slots.1.lot") == "C" and own.json_at("slots.1.rebake") == "false"
    expect correct_several(bo, "r1", `{"slots":[1,2],"lot":"C"}`).int_at("slots.0.version") == 4
  })
}

fn expect_already_corrected(refusal: Reply, slot: Int) {
  expect refusal.status() == 409 and refusal.text_at("error") == "already_corrected"
  expect refusal.text_at("message").starts_with("slot {slot} ")
}

test "repeating a colleague's rebake isn't seeing it, and is a correction that they haven't seen" {
  with_server(() => {
    admin = log_in("admin")
    (north, ann, bo) = (controller(admin, "north"), inspector(admin, "ann"), inspector(admin, "bo"))
    _ = report(north, "d1", [slot(1, "P-1", 100, 90, 0, 10)])
    _ = report(north, "d2", [slot(1, "P-1", 50, 50), slot(2, "P-1", 10, 10)])
    second_slot = "/ovens/north/runs/d2/slots/2"
    expect ann.put(second_slot, with_rebake(correction_of_one(1, "P-1", 10, 10))).status() == 200
    expect correct_several(bo, "d2", `{"slots": [1, 2], "rebake": true}`).status() == 200
    expect_already_corrected(correct_several(bo, "d2", `{"slots": [1, 2], "rebake": false}`), 2)
    expect_lot("P-1", "unmatched=50")
    expect correct_several(bo, "d2", `{"slots": [1], "rebake": false}`).status() == 200
    expect_lot("P-1", "started=150 waiting=0 final_bp=10000")

    kill()
    start([])
    unmark = `{"slots": [2], "rebake": false}`
    for sender in [bo, ann] {
      expect_already_corrected(correct_several(sender, "d2", unmark), 2)
    }

    expect bo.put(second_slot, correction_of_one(3, "P-1", 10, 10)).status() == 200
    expect correct_several(bo, "d2", unmark).status() == 200
    expect_lot("P-1", "started=160 waiting=10 final_bp=9375")
  })
}

test "repeating a colleague's lot isn't seeing it, however often it's sent" {
  with_server(() => {
    admin = log_in("admin")
    (north, ann, bo) = (controller(admin, "north"), inspector(admin, "ann"), inspector(admin, "bo"))
    _ = report(north, "d3", [slot(1, "P-2", 10, 9, 1), slot(2, "P-2", 10, 9, 1)])
    expect ann.put("/ovens/north/runs/d3/slots/2", correction_of_one(1, "P-3", 10, 9, 1)).status()
      == 200
    for _ in 0..2 {
      expect correct_several(bo, "d3", `{"slots": [1, 2], "lot": "P-3"}`).status() == 200
    }

    expect_already_corrected(correct_several(bo, "d3", `{"slots": [1, 2], "lot": "P-4"}`), 2)
    expect bo.get("/lots/P-4").status() == 404
    expect correct_several(bo, "d3", `{"slots": [1], "lot": "P-4"}`).status() == 200
    for lot in ["P-3", "P-4"] { expect_lot(lot, "started=10") }
  })
}

test "a new inspector hasn't seen the corrections of an earlier one with the same name" {
  with_server(() => {
    admin = log_in("admin")
    _ = report(controller(admin, "north"), "d5", [slot(1, "P-6", 10, 10)])
    (records, first_ann) = ("/ovens/north/runs/d5/slots", inspector(admin, "ann"))
    expect first_ann.put("{records}/1", correction_of_one(1, "P-7", 10, 10)).status() == 200

    ann = namesake(admin, "ann")
    expect_already_corrected(correct_several(ann, "d5", `{"slots": [1], "lot": "P-8"}`), 1)
    saved = ann.get(records)
    expect saved.text_at("slots.0.lot") == "P-7" and saved.int_at("slots.0.version") == 2
    expect saved.text_at("slots.0.correction.by") == "ann"

    expect ann.put("{records}/1", correction_of_one(2, "P-8", 10, 10)).status() == 200
    expect correct_several(ann, "d5", `{"slots": [1], "lot": "P-9"}`).status() == 200
  })
}
