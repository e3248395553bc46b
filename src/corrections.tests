// Correcting one slot. several.tests has the corrections of several.
import tasks
import server/scenarios { anonymous }
import ./plant {
  controller, correction_of_one, expect_lot, first_slot, inspector, log_in, lot_names, report, slot,
  wall_row, with_rebake, with_server,
}

with scenarios

test "a correction replaces its record, and the controller's retry doesn't undo it" {
  with_server(() => {
    admin = log_in("admin")
    (north, ann) = (controller(admin, "north"), inspector(admin, "ann"))
    _ = report(north, "r1", [slot(1, "A", 10, 10), slot(2, "A", 10, 10)])
    expect ann.get("/lots/A").int_at("yield_bp") == 10_000

    expect plant.correct_one(admin, first_slot, 1, "A", 12, 1).int_at("version") == 2
    record = plant.correct_one(ann, first_slot, 2, "A", 30, 10)
    expect record.text_at("correction.by") == "ann"
      and record.int_at("correction.reported.loaded") == 10
    expect report(north, "r1", [slot(1, "A", 10, 10)]).status() == 200
    expect report(north, "r1", [slot(1, "A", 30, 10, 20)]).status() == 409
    expect ann.get("/lots/A").contains(`"yield_bp":5000,"loaded":40,"good":20,"scrap":20`)
  })
}

test "a correction moves a record to another lot, and a lot that's left empty is gone" {
  with_server(() => {
    admin = log_in("admin")
    _ = report(controller(admin, "north"), "r1", [slot(1, "A", 10, 0), slot(2, "B", 10, 10)])
    expect admin.get("/lots/A").int_at("yield_bp") == 0
      and admin.get("/lots/B").int_at("yield_bp") == 10_000

    _ = plant.correct_one(admin, first_slot, 1, "B", 10, 0)
    expect admin.get("/lots/A").status() == 404 and admin.get("/lots/B").int_at("yield_bp") == 5000

    // A's first summary is still in the cache's memory.
    _ = plant.correct_one(admin, first_slot, 2, "A", 10, 3)
    expect admin.get("/lots/A").int_at("yield_bp") == 3000
      and admin.get("/lots/B").int_at("yield_bp") == 10_000
  })
}

test "a correction needs an inspector, a record and possible counts" {
  with_server(() => {
    admin = log_in("admin")
    north = controller(admin, "north")
    _ = report(north, "r1", [slot(1, "A", 10, 9)])
    for client in [north, anonymous()] {
      expect plant.correct_one(client, first_slot, 1, "A", 10, 10).status() == 401
    }

    expect plant.correct_one(admin, "/ovens/north/runs/r1/slots/2", 1, "A", 10, 10).status() == 404
    expect plant.correct_one(admin, first_slot, 2, "A", 10, 10).status() == 409
    too_many = `{"version":1,"lot":"A","loaded":10,"good":9,"scrap":1,"rework":1}`
    expect admin.put(first_slot, too_many).status() == 400
    expect admin.get("/lots/A").int_at("yield_bp") == 9000
  })
}

test "when two inspectors correct one record at once, one is told to look again" {
  with_server(() => {
    admin = log_in("admin")
    _ = report(controller(admin, "north"), "r1", [slot(1, "A", 10, 9)])
    both = [inspector(admin, "ann"), inspector(admin, "bo")]
    statuses = simulate(only: [], () => {
      tasks.map_index(2, i => plant.correct_one(both[i], first_slot, 1, "A", 10, i).status())
    })

    expect statuses.has(409) and statuses.find(200) == admin.get("/lots/A").int_at("good")
  })
}

test "a correction sets or clears rebake, and keeps it if it's left out" {
  with_server(() => {
    admin = log_in("admin")
    north = controller(admin, "north")
    _ = report(north, "r1", [slot(1, "A", 10, 9)])
    for (body, rebake) in [
      (with_rebake(correction_of_one(1, "A", 10, 9)), "true"),
      (correction_of_one(2, "B", 10, 8), "true"),
      (with_rebake(correction_of_one(3, "B", 10, 8), "false"), "false"),
      (correction_of_one(4, "B", 10, 7), "false"),
    ] {
      record = admin.put(first_slot, body)
      expect record.json_at("rebake") == rebake
      expect record.json_at("correction.reported.rebake") == "false"
      expect report(north, "r1", [slot(1, "A", 10, 9)]).status() == 200
    }
  })
}

test "a rebake that isn't true or false is pointed out, and nothing is saved" {
  with_server(() => {
    admin = log_in("admin")
    north = controller(admin, "north")
    _ = report(north, "r1", [slot(1, "A", 10, 9)])
    before = admin.get("/lots/A/slots").body
    for value in [`"yes"`, `"true"`, `""`, "1", "0", "null", "[true]"] {
      sent = report(north, "r2", [slot(1, "A", 1, 1), with_rebake(slot(2, "A", 1, 1), value)])
      expect sent.status() == 400 and sent.text_at("field") == "slots[1].rebake"
      corrected = admin.put(first_slot, with_rebake(correction_of_one(1, "A", 10, 8), value))
      expect corrected.status() == 400 and corrected.text_at("field") == "rebake"
    }

    expect admin.get("/lots/A/slots").body == before
  })
}

test "a voided record still counts as a slot, and a correction that changes nothing is still one" {
  with_server(() => {
    admin = log_in("admin")
    (north, bo) = (controller(admin, "north"), inspector(admin, "bo"))
    _ = report(north, "e2", [slot(1, "Q-2", 20, 15, 5), slot(2, "q-2", 10, 10)])
    (records, void) = ("/ovens/north/runs/e2/slots", correction_of_one(1, "Q-2", 0, 0))
    expect bo.put("{records}/1", void).status() == 200
    expect_lot("Q-2", "slots=1 runs=1 yield_bp=null first_pass_bp=null final_bp=null")
    expect wall_row("Q-2").count("nothing started") == 2
    expect_lot("q-2", "final_bp=10000")

    again = bo.put("{records}/1", void)
    expect again.status() == 409 and again.text_at("error") == "stale_version"

    expect bo.put("{records}/2", correction_of_one(1, "q-2", 10, 10)).int_at("version") == 2
    expect lot_names(anonymous().get("/lots?limit=2")) == ["q-2", "Q-2"]
  })
}
