// The cases of the tickets "Follow rework back through the ovens" and "Correct several slots of a
// run at once". Each goes on from the one before, and the first starts on data that was saved
// before there were rebakes.
import server/scenarios { TestClient, anonymous, kill, start }
import ./old_data {
  CorrectionBeforeRebakes, OutcomeBeforeRebakes, RecordBeforeRebakes, saved_at,
  with_data_before_rebakes,
}
import ./plant {
  amendment, controller, correct_several, expect_lot, inspector, log_in, lot_names, report, slot,
  with_rebake,
}
import ./slots { SlotId }

with scenarios

// L-7 has slot 1 of r1, whose counts Ann corrected, and slot 1 of r2.
fn with_old_lot(scene: fn()) {
  reported = OutcomeBeforeRebakes { lot: "L-7", loaded: 30, good: 28, scrap: 1, rework: 1 }
  corrected = RecordBeforeRebakes {
    outcome: OutcomeBeforeRebakes { ..reported, good: 20, scrap: 9 },
    reported_at: saved_at,
    version: 2,
    correction: CorrectionBeforeRebakes { by: "ann", at: saved_at, reported },
  }

  outcome = OutcomeBeforeRebakes { lot: "L-7", loaded: 10, good: 10, scrap: 0, rework: 0 }
  records: List<(SlotId, RecordBeforeRebakes)> = [
    (("north", "r1", 1), corrected),
    (("north", "r2", 1), RecordBeforeRebakes { outcome, reported_at: saved_at }),
  ]

  with_data_before_rebakes("L-7", records, scene)
}

test "rework is followed back through the ovens, starting from older data" {
  with_old_lot(() => {
    admin = log_in("admin")
    (north, ann) = (controller(admin, "north"), inspector(admin, "ann"))
    old_records_are_not_rebakes(north, ann)
    a_rebake_counts_once(north)
    an_inspector_marks_a_rebake(north, ann)
    a_correction_keeps_the_mark(ann)
    a_rebake_arrives_first(north)
    a_correction_leaves_parts_unmatched(ann)
    a_rebake_moves_to_another_lot(ann)
    bad_values_are_refused(north, ann)

    a_mistyped_lot_is_corrected(north, ann)
    several_rebakes_are_marked(north, ann)
    retries_undo_nothing(north)
    lot_and_rebake_change_together(north, ann)
    a_moved_rebake_keeps_its_mark(north, ann)
    bad_corrections_are_refused(north, ann)
  })
}

test "an older correction of counts doesn't stop another inspector from marking a rebake" {
  with_old_lot(() => {
    reply = correct_several(log_in("admin"), "r1", `{"slots":[1],"rebake":true}`)
    expect reply.contains(`"good":20,"scrap":9,"rework":1,"rebake":true,"version":3`)
    expect reply.int_at("slots.0.correction.reported.good") == 28
  })
}

fn with_rework() -> List<Text> { lot_names(anonymous().get("/lots?show=rework")) }

fn slot_1_of(run: Str) -> Text { "/ovens/north/runs/{run}/slots/1" }

fn old_records_are_not_rebakes(north: TestClient, ann: TestClient) {
  expect_lot(
    "L-7",
    "yield_bp=7500 started=40 rebaked=0 waiting=1 unmatched=0 first_pass_bp=7500 final_bp=7500",
  )
  records = ann.get("/lots/L-7/slots")
  for at in ["slots.0", "slots.1", "slots.0.correction.reported"] {
    expect records.json_at("{at}.rebake") == "false"
  }

  retry = report(north, "r2", [with_rebake(slot(1, "L-7", 10, 10), "false")])
  expect retry.status() == 200 and retry.int_at("repeated") == 1
  refusal = report(north, "r2", [with_rebake(slot(1, "L-7", 10, 10))])
  expect refusal.status() == 409 and refusal.text_at("error") == "already_reported"
}

fn a_rebake_counts_once(north: TestClient) {
  _ = report(north, "b1", [slot(1, "M-1", 100, 80, 0, 20), slot(2, "M-2", 30, 30)])
  _ = report(north, "b2", [with_rebake(slot(1, "M-1", 15, 10, 2, 3))])
  expect_lot("M-1", "loaded=115 rework=23 yield_bp=7826 started=100 rebaked=15 waiting=8")
  expect_lot("M-1", "first_pass_bp=8000 final_bp=9000")
  expect anonymous()
    .get("/").body
    .contains(
      "<th>M-1</th><td>8000</td><td><b>9000</b> <progress max='10000' value='9000'></progress></td>"
        + "<td>100</td><td>90</td><td>2</td><td>8</td><td>2</td></tr>"
    )

  first = anonymous().get("/lots?show=rework&limit=1")
  second = anonymous().get("/lots?show=rework&limit=1&from={first.text_at("next")}")
  expect lot_names(first) == ["M-1"] and lot_names(second) == ["L-7"]
  expect second.json_at("next") == "null"
}

fn an_inspector_marks_a_rebake(north: TestClient, ann: TestClient) {
  _ = report(north, "b3", [slot(1, "M-1", 8, 7, 1)])
  expect_lot("M-1", "started=108 waiting=8 first_pass_bp=8055 final_bp=8981")

  events = anonymous().stream("/events")
  expect events.next(100ms).header("event") == "changed"
  expect anonymous().get("/?show=rework").body.contains("<th>M-1</th>")
  _ = ann.put(slot_1_of("b3"), with_rebake(amendment(1, "M-1", 8, 7, 1)))
  expect_lot("M-1", "started=100 rebaked=23 waiting=0 first_pass_bp=8000 final_bp=9700")
  expect events.next(100ms).header("event") == "changed"
  wall = anonymous().get("/?show=rework").body
  expect wall.count("<tr>") == 2 and wall.contains("<th>L-7</th>")
  events.close()

  before = anonymous().get("/lots").body
  expect report(north, "b3", [slot(1, "M-1", 8, 7, 1)]).status() == 200
  expect anonymous().get("/lots").body == before
}

fn a_correction_keeps_the_mark(ann: TestClient) {
  record = ann.put(slot_1_of("b3"), amendment(2, "M-1", 8, 6, 2))
  expect record.int_at("version") == 3 and record.json_at("rebake") == "true"
  expect record.json_at("correction.reported.rebake") == "false"
  expect_lot("M-1", "final_bp=9600")
}

fn a_rebake_arrives_first(north: TestClient) {
  expect report(north, "b5", [with_rebake(slot(1, "M-3", 12, 12))]).status() == 201
  expect_lot("M-3", "started=0 unmatched=12 first_pass_bp=null final_bp=null")
  expect with_rework() == ["M-3", "L-7"]
  _ = report(north, "b4", [slot(1, "M-3", 70, 58, 0, 12)])
  expect_lot("M-3", "waiting=0 unmatched=0 first_pass_bp=8285 final_bp=10000")
  expect with_rework() == ["L-7"]
}

fn a_correction_leaves_parts_unmatched(ann: TestClient) {
  expect ann.put(slot_1_of("b4"), amendment(1, "M-3", 70, 65, 0, 5)).status() == 200
  expect_lot(
    "M-3",
    "good=77 started=70 waiting=0 unmatched=7 yield_bp=9390 first_pass_bp=9285 final_bp=null",
  )
  expect anonymous()
    .get("/").body
    .contains("<th>M-3</th><td>9285</td><td><strong class='warning'>7 unmatched<")
}

fn a_rebake_moves_to_another_lot(ann: TestClient) {
  _ = ann.put(slot_1_of("b5"), amendment(1, "M-2", 12, 12))
  for restarts in [false, true] {
    if restarts {
      kill()
      start([])
    }

    expect_lot("M-3", "waiting=5 first_pass_bp=9285 final_bp=9285")
    expect_lot("M-2", "started=30 unmatched=12 first_pass_bp=10000 final_bp=null")
    expect with_rework() == ["M-2", "M-3", "L-7"]
  }
}

fn bad_values_are_refused(north: TestClient, ann: TestClient) {
  slots = [with_rebake(slot(1, "M-3", 5, 5)), with_rebake(slot(2, "M-4", 9, 9), `"yes"`)]
  for (refusal, field) in [
    (report(north, "b6", slots), "slots[1].rebake"),
    (ann.put(slot_1_of("b4"), with_rebake(amendment(2, "M-3", 70, 65, 0, 5), "1")), "rebake"),
    (anonymous().get("/lots?show=scrap"), "show"),
  ] {
    expect refusal.status() == 400 and refusal.text_at("field") == field
  }

  expect_lot("M-3", "waiting=5")
}

fn run_c1() -> List<Text> {
  [slot(1, "N-1", 40, 30, 2, 8), slot(2, "N-11", 40, 36, 0, 4), slot(3, "N-11", 20, 19, 1)]
}

fn run_c2() -> List<Text> {
  [slot(1, "N-1", 8, 7, 1), slot(2, "N-1", 4, 4), slot(3, "N-2", 50, 50)]
}

fn a_mistyped_lot_is_corrected(north: TestClient, ann: TestClient) {
  _ = report(north, "c1", run_c1())
  reply = correct_several(ann, "c1", `{"slots": [3, 2], "lot": "N-1"}`)
  expect reply.status() == 200 and reply.int_at("slots.size") == 2
  for i, fields in [
    `"slot":2,"lot":"N-1","loaded":40,"good":36,"scrap":0,"rework":4,"rebake":false,"version":2`,
    `"slot":3,"lot":"N-1","loaded":20,"good":19,"scrap":1,"rework":0,"rebake":false,"version":2`,
  ] {
    expect reply.json_at("slots.{i}").contains(fields)
    expect reply.text_at("slots.{i}.correction.by") == "ann"
    expect reply.text_at("slots.{i}.correction.reported.lot") == "N-11"
  }

  expect ann.get("/ovens/north/runs/c1/slots").int_at("slots.0.version") == 1
  expect anonymous().get("/lots/N-11").status() == 404
  expect_lot("N-1", "started=100 waiting=12 first_pass_bp=8500 final_bp=8500")
}

fn several_rebakes_are_marked(north: TestClient, ann: TestClient) {
  _ = report(north, "c2", run_c2())
  expect_lot("N-1", "started=112 final_bp=8571")
  revision = anonymous().get("/lots/N-2").int_at("revision")

  events = anonymous().stream("/events")
  expect events.next(100ms).header("event") == "changed"
  expect anonymous().get("/?show=rework").body.contains("<th>N-1</th>")
  expect correct_several(ann, "c2", `{"slots": [1, 2], "rebake": true}`).status() == 200
  expect_lot("N-1", "started=100 rebaked=12 waiting=0 first_pass_bp=8500 final_bp=9600")
  expect events.next(100ms).header("event") == "changed"
  expect not anonymous().get("/?show=rework").body.contains("<th>N-1</th>")
  events.close()
  expect_lot("N-2", "revision={revision}")
}

fn retries_undo_nothing(north: TestClient) {
  for retry in [report(north, "c1", run_c1()), report(north, "c2", run_c2())] {
    expect retry.status() == 200 and retry.int_at("repeated") == 3
  }

  expect_lot("N-1", "final_bp=9600")
}

fn lot_and_rebake_change_together(north: TestClient, ann: TestClient) {
  _ = report(north, "c3", [slot(1, "M-33", 5, 4, 1)])
  _ = correct_several(ann, "c3", `{"slots": [1], "lot": "M-3", "rebake": true}`)
  expect not lot_names(anonymous().get("/lots")).has("M-33")
  expect_lot("M-3", "started=70 waiting=0 first_pass_bp=9285 final_bp=9857")
}

fn a_moved_rebake_keeps_its_mark(north: TestClient, ann: TestClient) {
  _ = report(north, "c4", [with_rebake(slot(1, "N-2", 6, 6))])
  expect correct_several(ann, "c4", `{"slots": [1], "lot": "M-1"}`).status() == 200
  for restarts in [false, true] {
    if restarts {
      kill()
      start([])
    }

    expect ann.get("/ovens/north/runs/c4/slots").json_at("slots.0.rebake") == "true"
    expect_lot("M-1", "unmatched=6 final_bp=null")
    expect_lot("N-2", "unmatched=0 final_bp=10000")
  }
}

fn bad_corrections_are_refused(north: TestClient, ann: TestClient) {
  missing = correct_several(ann, "c2", `{"slots": [3, 9], "lot": "N-3"}`)
  expect missing.status() == 404 and missing.text_at("message").contains("9")
  for (body, at, expected) in [
    (`{"slots": [3, 3], "lot": "N-3"}`, "error", "duplicate_slot"),
    (`{"slots": [], "lot": "N-3"}`, "error", "bad_request"),
    (`{"slots": [3]}`, "error", "bad_request"),
    (`{"slots": [3], "lot": "N-3/slots"}`, "field", "lot"),
    (`{"slots": [3], "rebake": "yes"}`, "field", "rebake"),
  ] {
    refusal = correct_several(ann, "c2", body)
    expect refusal.status() == 400 and refusal.text_at(at) == expected
  }

  for client in [north, anonymous()] {
    expect correct_several(client, "c2", `{"slots": [3], "lot": "N-3"}`).status() == 401
  }

  records = ann.get("/ovens/north/runs/c2/slots")
  expect records.text_at("slots.2.lot") == "N-2" and records.int_at("slots.2.version") == 1
  expect anonymous().get("/lots/N-3").status() == 404
}
