// Correcting several slots of a run at once.
import server/scenarios { TestClient }
import ./plant {
  amendment, controller, correct_several, inspector, log_in, report, slot, with_rebake, with_server,
}

with scenarios

const run_slots = "/ovens/north/runs/r1/slots"

// North has reported slots 1, 2 and 10 of r1, all in lot A. The scene is given Ann and Bo.
fn with_run(scene: fn(TestClient, TestClient)) {
  with_server(() => {
    admin = log_in("admin")
    slots = [slot(1, "A", 10, 6, 1, 2), slot(2, "A", 20, 20), slot(10, "A", 30, 30)]
    expect report(controller(admin, "north"), "r1", slots).status() == 201
    scene(inspector(admin, "ann"), inspector(admin, "bo"))
  })
}

test "the reply has the corrected records in order of number, as a list shows them" {
  with_run((ann, _) => {
    reply = correct_several(ann, "r1", `{"slots":[10,2],"lot":"B"}`)
    saved = ann.get(run_slots)
    expect reply.status() == 200
    expect reply.body == `{"slots":[` + "{saved.json_at("slots.1")},{saved.json_at("slots.2")}]}"
    expect saved.contains(`"slot":2,"lot":"B"`) and saved.contains(`"slot":10,"lot":"B"`)
    expect saved.int_at("slots.0.version") == 1
  })
}

test "a bad request is refused, and saves nothing" {
  with_run((ann, _) => {
    before = ann.get(run_slots).body
    for (body, field) in [
      (`{"slots":[1],"lot":""}`, "lot"),
      (`{"slots":[1],"lot":" B"}`, "lot"),
      (`{"slots":[1],"lot":"B\u200b"}`, "lot"),
      (`{"slots":[1],"lot":7}`, "lot"),
      (`{"slots":[1],"lot":null,"rebake":true}`, "lot"),
      (`{"slots":[1],"lot":"B","rebake":null}`, "rebake"),
      (`{"slots":[1],"rebake":1}`, "rebake"),
      (`{"slots":[1],"lot":"B","good":0}`, "good"),
      (`{"slots":[1],"lot":"B","version":1}`, "version"),
      (`{"slots":[1,-1],"lot":"B"}`, "slots[1]"),
      (`{"lot":"B"}`, "slots"),
    ] {
      refusal = correct_several(ann, "r1", body)
      expect refusal.status() == 400 and refusal.text_at("field") == field
    }

    expect correct_several(ann, "r1", `{"slots":[1,2,1],"lot":"B"}`).text_at("error")
      == "duplicate_slot"
    for (run, message) in [("r1", "slot 11 has no record"), ("r2", "slot 1 has no record")] {
      missing = correct_several(ann, run, `{"slots":[12,11,1],"lot":"B"}`)
      expect missing.status() == 404 and missing.text_at("message") == message
    }

    expect ann.get(run_slots).body == before
  })
}

test "it keeps the counts that someone else has corrected" {
  with_run((ann, bo) => {
    _ = bo.put("{run_slots}/2", amendment(1, "A", 21, 15, 3, 2))
    _ = bo.put("{run_slots}/2", with_rebake(amendment(2, "A", 21, 14, 4, 2), "false"))
    reply = correct_several(ann, "r1", `{"slots":[2],"lot":"B","rebake":true}`)
    expect reply.contains(
      `"lot":"B","loaded":21,"good":14,"scrap":4,"rework":2,"rebake":true,"version":4`
    )
    expect reply.text_at("slots.0.correction.by") == "ann"
    expect reply.int_at("slots.0.correction.reported.good") == 20
  })
}

test "it doesn't overwrite a lot that someone else corrected, until the sender has seen that" {
  with_run((ann, bo) => {
    _ = bo.put("{run_slots}/2", amendment(1, "C", 20, 20))

    // Being the last to correct the record doesn't mean that Ann has seen it.
    expect correct_several(ann, "r1", `{"slots":[2],"rebake":true}`).text_at("slots.0.lot") == "C"

    (before, move) = (ann.get(run_slots).body, `{"slots":[1,2,10],"lot":"B"}`)
    refusal = correct_several(ann, "r1", move)
    expect refusal.status() == 409 and refusal.text_at("error") == "already_corrected"
    expect refusal.text_at("message").starts_with("slot 2 ")
    expect correct_several(ann, "r1", `{"slots":[2,11],"lot":"B"}`).status() == 404
    expect ann.get(run_slots).body == before and ann.get("/lots/B").status() == 404

    _ = ann.put("{run_slots}/2", amendment(3, "C", 20, 20))
    expect correct_several(ann, "r1", move).status() == 200
  })
}

test "sending it again doesn't undo a correction that put a value back" {
  with_run((ann, bo) => {
    body = each(`{"slots":[1,2],"lot":"B"}`, `{"slots":[1,2],"rebake":true}`)
    expect correct_several(ann, "r1", body).status() == 200
    expect bo.put("{run_slots}/2", with_rebake(amendment(2, "A", 20, 20), "false")).status() == 200
    expect correct_several(ann, "r1", body).status() == 409
  })
}

test "an inspector may change their own correction, or agree with another's" {
  with_run((ann, bo) => {
    expect correct_several(ann, "r1", `{"slots":[1,2],"lot":"B","rebake":true}`).status() == 200
    _ = bo.put("{run_slots}/2", amendment(2, "B", 20, 19))
    own = correct_several(ann, "r1", `{"slots":[1,2],"lot":"C","rebake":false}`)
    expect own.text_at("slots.1.lot") == "C" and own.json_at("slots.1.rebake") == "false"
    expect correct_several(bo, "r1", `{"slots":[1,2],"lot":"C"}`).int_at("slots.0.version") == 4
  })
}
