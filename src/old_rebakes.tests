// Records from before there were rebakes.
import server/scenarios { anonymous, kill, start }
import ./old_data {
  CorrectionBeforeRebakes, OutcomeBeforeRebakes, RecordBeforeRebakes, saved_at,
  with_data_before_rebakes,
}
import ./plant {
  controller, correct_several, correction_of_one, expect_lot, inspector, log_in, lot_names, report,
  slot, with_rebake,
}
import ./slots { SlotId }

with scenarios

// L-7 has slot 1 of r1, whose counts Ann corrected, and slot 1 of r2.
fn with_old_lot(scene: fn()) {
  reported = OutcomeBeforeRebakes { lot: "L-7", loaded: 30, good: 28, scrap: 1, rework: 1 }
  corrected = RecordBeforeRebakes {
    outcome: OutcomeBeforeRebakes { ..reported, good: 20, scrap: 9 },
    reported_at: saved_at,
    version: 2,
    correction: CorrectionBeforeRebakes { by: "ann", at: saved_at, reported },
  }

  outcome = OutcomeBeforeRebakes { lot: "L-7", loaded: 10, good: 10, scrap: 0, rework: 0 }
  records: List<(SlotId, RecordBeforeRebakes)> = [
    (("north", "r1", 1), corrected),
    (("north", "r2", 1), RecordBeforeRebakes { outcome, reported_at: saved_at }),
  ]

  with_data_before_rebakes("L-7", records, scene)
}

test "older records aren't rebakes" {
  with_old_lot(() => {
    admin = log_in("admin")
    (north, ann) = (controller(admin, "north"), inspector(admin, "ann"))
    expect_lot(
      "L-7",
      "yield_bp=7500 started=40 rebaked=0 waiting=1 unmatched=0 first_pass_bp=7500 final_bp=7500",
    )
    records = ann.get("/lots/L-7/slots")
    for at in ["slots.0", "slots.1", "slots.0.correction.reported"] {
      expect records.json_at("{at}.rebake") == "false"
    }

    retry = report(north, "r2", [with_rebake(slot(1, "L-7", 10, 10), "false")])
    expect retry.status() == 200 and retry.int_at("repeated") == 1
    refusal = report(north, "r2", [with_rebake(slot(1, "L-7", 10, 10))])
    expect refusal.status() == 409 and refusal.text_at("error") == "already_reported"
  })
}

test "an older correction of counts doesn't stop another inspector from marking a rebake" {
  with_old_lot(() => {
    reply = correct_several(log_in("admin"), "r1", `{"slots":[1],"rebake":true}`)
    expect reply.contains(`"good":20,"scrap":9,"rework":1,"rebake":true,"version":3`)
    expect reply.int_at("slots.0.correction.reported.good") == 28
  })
}

test "older rework is listed beside today's rebakes and corrections, and after a restart" {
  with_old_lot(() => {
    admin = log_in("admin")
    slots = [
      slot(1, "M-1", 100, 80, 0, 20),
      with_rebake(slot(2, "M-1", 5, 5)),
      slot(3, "M-1", 4, 4),
      slot(4, "M-11", 3, 3),
    ]
    _ = report(controller(admin, "north"), "b1", slots)
    _ = admin.put("/ovens/north/runs/b1/slots/3", with_rebake(correction_of_one(1, "M-1", 4, 4)))
    _ = correct_several(admin, "b1", `{"slots": [4], "lot": "M-1", "rebake": true}`)
    for restarts in [false, true] {
      if restarts {
        kill()
        start([])
      }

      expect_lot("M-1", "started=100 rebaked=12 waiting=8")
      expect_lot("L-7", "started=40 rebaked=0 waiting=1")
      expect anonymous().get("/?show=rework").body.contains("<th>L-7</th>")
      first = anonymous().get("/lots?show=rework&limit=1")
      second = anonymous().get("/lots?show=rework&limit=1&from={first.text_at("next")}")
      expect lot_names(first) == ["M-1"] and lot_names(second) == ["L-7"]
      expect second.json_at("next") == "null"
    }
  })
}
