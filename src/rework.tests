// Following rework back through the ovens, as rebakes are reported and corrected.
import server/scenarios { TestClient, anonymous, kill, start }
import ./plant { correction_of_one, expect_lot, lot_names, report, slot, with_plant, with_rebake }

with scenarios

// The scene is given north and Ann. L-7 has a part waiting, so it's always on the list of rework.
fn with_waiting_lot(scene: fn(TestClient, TestClient)) {
  with_plant((north, ann) => {
    expect report(north, "r1", [slot(1, "L-7", 30, 28, 1, 1)]).status() == 201
    scene(north, ann)
  })
}

fn with_rework() -> List<Text> { lot_names(anonymous().get("/lots?show=rework")) }

fn slot_1_of(run: Str) -> Text { "/ovens/north/runs/{run}/slots/1" }

// Of M-1's 20 parts of rework, 15 are baked again, and 3 of those go back to rework.
fn bake_m1_twice(north: TestClient) {
  _ = report(north, "b1", [slot(1, "M-1", 100, 80, 0, 20), slot(2, "M-2", 30, 30)])
  _ = report(north, "b2", [with_rebake(slot(1, "M-1", 15, 10, 2, 3))])
}

// All 12 of M-3's parts of rework are good after a rebake, which is reported first.
fn bake_m3_twice(north: TestClient) {
  _ = report(north, "b5", [with_rebake(slot(1, "M-3", 12, 12))])
  _ = report(north, "b4", [slot(1, "M-3", 70, 58, 0, 12)])
}

test "a rebaked part counts once" {
  with_waiting_lot((north, _) => {
    bake_m1_twice(north)
    expect_lot("M-1", "loaded=115 rework=23 yield_bp=7826 started=100 rebaked=15 waiting=8")
    expect_lot("M-1", "first_pass_bp=8000 final_bp=9000")
    expect anonymous()
      .get("/").body
      .contains(
        "<th>M-1</th><td>8000</td><td><b>9000</b> <progress max='10000' value='9000'></progress></td>"
          + "<td>100</td><td>90</td><td>2</td><td>8</td><td>2</td></tr>"
      )

    first = anonymous().get("/lots?show=rework&limit=1")
    second = anonymous().get("/lots?show=rework&limit=1&from={first.text_at("next")}")
    expect lot_names(first) == ["M-1"] and lot_names(second) == ["L-7"]
    expect second.json_at("next") == "null"
  })
}

test "an inspector marks a rebake, which takes its lot off the list, and a retry doesn't undo that" {
  with_waiting_lot((north, ann) => {
    bake_m1_twice(north)
    expect_lot("M-1", "started=100")
    _ = report(north, "b3", [slot(1, "M-1", 8, 7, 1)])
    expect_lot("M-1", "started=108 waiting=8 first_pass_bp=8055 final_bp=8981")

    events = anonymous().stream("/events")
    expect events.next(100ms).header("event") == "changed"
    expect anonymous().get("/?show=rework").body.contains("<th>M-1</th>")
    _ = ann.put(slot_1_of("b3"), with_rebake(correction_of_one(1, "M-1", 8, 7, 1)))
    expect_lot("M-1", "started=100 rebaked=23 waiting=0 first_pass_bp=8000 final_bp=9700")
    expect events.next(100ms).header("event") == "changed"
    wall = anonymous().get("/?show=rework").body
    expect wall.count("<tr>") == 2 and wall.contains("<th>L-7</th>")
    events.close()

    before = anonymous().get("/lots").body
    expect report(north, "b3", [slot(1, "M-1", 8, 7, 1)]).status() == 200
    expect anonymous().get("/lots").body == before
  })
}

test "a correction of a rebake's counts keeps its mark" {
  with_waiting_lot((north, ann) => {
    bake_m1_twice(north)
    _ = report(north, "b3", [slot(1, "M-1", 8, 7, 1)])
    _ = ann.put(slot_1_of("b3"), with_rebake(correction_of_one(1, "M-1", 8, 7, 1)))
    expect_lot("M-1", "final_bp=9700")

    record = ann.put(slot_1_of("b3"), correction_of_one(2, "M-1", 8, 6, 2))
    expect record.int_at("version") == 3 and record.json_at("rebake") == "true"
    expect record.json_at("correction.reported.rebake") == "false"
    expect_lot("M-1", "final_bp=9600")
  })
}

test "a rebake that's reported first is unmatched until its rework is" {
  with_waiting_lot((north, _) => {
    expect report(north, "b5", [with_rebake(slot(1, "M-3", 12, 12))]).status() == 201
    expect_lot("M-3", "started=0 unmatched=12 first_pass_bp=null final_bp=null")
    expect with_rework() == ["M-3", "L-7"]
    _ = report(north, "b4", [slot(1, "M-3", 70, 58, 0, 12)])
    expect_lot("M-3", "waiting=0 unmatched=0 first_pass_bp=8285 final_bp=10000")
    expect with_rework() == ["L-7"]
  })
}

test "a correction may leave parts unmatched" {
  with_waiting_lot((north, ann) => {
    bake_m3_twice(north)
    expect_lot("M-3", "final_bp=10000")
    expect ann.put(slot_1_of("b4"), correction_of_one(1, "M-3", 70, 65, 0, 5)).status() == 200
    expect_lot(
      "M-3",
      "good=77 started=70 waiting=0 unmatched=7 yield_bp=9390 first_pass_bp=9285 final_bp=null",
    )
    expect anonymous()
      .get("/").body
      .contains("<th>M-3</th><td>9285</td><td><strong class='warning'>7 unmatched<")
  })
}

test "a rebake that's moved to another lot is unmatched there, and after a restart" {
  with_waiting_lot((north, ann) => {
    _ = report(north, "b1", [slot(2, "M-2", 30, 30)])
    bake_m3_twice(north)
    _ = ann.put(slot_1_of("b4"), correction_of_one(1, "M-3", 70, 65, 0, 5))
    expect_lot("M-2", "unmatched=0")
    expect_lot("M-3", "unmatched=7")

    _ = ann.put(slot_1_of("b5"), correction_of_one(1, "M-2", 12, 12))
    for restarts in [false, true] {
      if restarts {
        kill()
        start([])
      }

      expect_lot("M-3", "waiting=5 first_pass_bp=9285 final_bp=9285")
      expect_lot("M-2", "started=30 unmatched=12 first_pass_bp=10000 final_bp=null")
      expect with_rework() == ["M-2", "M-3", "L-7"]
    }
  })
}

test "a bad rebake or show is pointed out, and changes no figure" {
  with_waiting_lot((north, ann) => {
    _ = report(north, "b4", [slot(1, "M-3", 70, 65, 0, 5)])
    slots = [with_rebake(slot(1, "M-3", 5, 5)), with_rebake(slot(2, "M-4", 9, 9), `"yes"`)]
    for (refusal, field) in [
      (report(north, "b6", slots), "slots[1].rebake"),
      (
        ann.put(slot_1_of("b4"), with_rebake(correction_of_one(1, "M-3", 70, 65, 0, 5), "1")),
        "rebake",
      ),
      (anonymous().get("/lots?show=scrap"), "show"),
    ] {
      expect refusal.status() == 400 and refusal.text_at("field") == field
    }

    expect_lot("M-3", "waiting=5")
  })
}

test "what a rebake sends to rework again counts toward matching that rebake" {
  with_plant((north, _) => {
    slots = [slot(1, "Q-3", 100, 100), with_rebake(slot(2, "Q-3", 10, 0, 0, 10))]
    expect report(north, "e3", slots).status() == 201
    expect_lot("Q-3", "yield_bp=9090 waiting=0 unmatched=0 final_bp=10000")
    expect lot_names(anonymous().get("/lots?show=rework")).is_empty()
  })
}
