import server/scenarios { anonymous, day, wait }
import ./plant {
  controller, expect_lot, inspector, log_in, lot_names, report, slot, wall_row, with_rebake,
  with_server,
}

with scenarios

test "a lot's yield covers its slots in every run and oven, and no other lot's" {
  with_server(() => {
    admin = log_in("admin")
    (north, south) = (controller(admin, "north"), controller(admin, "south"))
    _ = report(north, "r1", [slot(1, "A", 10, 9, 1), slot(2, "AB", 50, 0), slot(3, "A", 10, 10)])
    _ = report(north, "r2", [slot(1, "A", 100, 50, 20, 25)])
    _ = report(south, "r1", [slot(1, "A", 3, 2, 0, 1)])

    // 71 of 123 is 57.723%. The average of the slots' yields would be about 77%.
    expect anonymous()
      .get("/lots/A")
      .contains(
        `"lot":"A","yield_bp":5772,"loaded":123,"good":71,"scrap":21,"rework":26,"runs":3,"slots":4`
      )
    expect anonymous().get("/lots/AB").int_at("yield_bp") == 0
    expect anonymous().get("/lots/a").status() == 404
  })
}

test "rework that's baked again counts once, in whatever order the ovens report" {
  with_server(() => {
    north = controller(log_in("admin"), "north")
    bakes = [
      slot(1, "A", 100, 50, 0, 50),
      with_rebake(slot(2, "A", 50, 40, 0, 10)),
      with_rebake(slot(3, "A", 10, 10)),
    ]

    for at in each([0, 1, 2], [0, 2, 1], [1, 0, 2], [1, 2, 0], [2, 0, 1], [2, 1, 0]) {
      expect report(north, "r1", [bakes[at]]).status() == 201
      _ = anonymous().get("/lots/A")
    }

    summary = anonymous().get("/lots/A")
    expect summary.contains(`"yield_bp":6250,"loaded":160,"good":100,"scrap":0,"rework":60`)
    expect summary.contains(`"started":100,"rebaked":60,"waiting":0,"unmatched":0`)
    expect summary.contains(`"first_pass_bp":5000,"final_bp":10000`)
  })
}

test "a lot with nothing loaded has no yield, and its name may have a slash" {
  with_server(() => {
    _ = report(controller(log_in("admin"), "north"), "r1", [slot(1, "27/01 A", 0, 0)])
    expect anonymous().get("/lots/27%2F01%20A").json_at("yield_bp") == "null"
    expect anonymous().get("/lots/" + "x".repeat(1000)).status() == 404
  })
}

test "a summary is kept until one of its own lot's records changes" {
  with_server(() => {
    (north, board) = (controller(log_in("admin"), "north"), anonymous())
    _ = report(north, "r1", [slot(1, "A", 10, 9), slot(2, "B", 10, 9)])
    (a, b) = (board.get("/lots/A"), board.get("/lots/B"))

    // Neither time, a retry nor a refused report ends one.
    wait(day * 40, jumps: 5)
    expect report(north, "r1", [slot(1, "A", 10, 9)]).status() == 200
    expect report(north, "r1", [slot(3, "A", 10, 0), slot(2, "B", 10, 0)]).status() == 409
    expect board.get("/lots/A").body == a.body

    _ = report(north, "r2", [slot(1, "A", 10, 1)])
    changed = board.get("/lots/A")
    expect changed.int_at("yield_bp") == 5000
    expect changed.text_at("computed_at") > a.text_at("computed_at")
    expect board.get("/lots/B").body == b.body
    expect changed.header("cache-control") == "no-store"
  })
}

test "the lots come in pages, with the latest to change first" {
  with_server(() => {
    (north, board) = (controller(log_in("admin"), "north"), anonymous())
    expect board.get("/lots").body == `{"lots":[],"next":null}`
    for i, lot in ["A", "B", "C", "A"] { _ = report(north, "r{i}", [slot(1, lot, 10, i)]) }

    first = board.get("/lots?limit=2")
    expect first.json_at("lots.0") == board.get("/lots/A").body
    expect first.int_at("lots.size") == 2 and first.text_at("lots.1.lot") == "C"
    last = board.get("/lots?limit=2&from={first.text_at("next")}")
    expect last.int_at("lots.size") == 1 and last.text_at("lots.0.lot") == "B"
    expect last.json_at("next") == "null"
  })
}

test "show=rework pages through just the lots with waiting or unmatched parts" {
  with_server(() => {
    (north, board) = (controller(log_in("admin"), "north"), anonymous())
    expect board.get("/lots?show=rework").body == `{"lots":[],"next":null}`
    _ = report(north, "r1", [
      slot(1, "clean", 10, 10),
      slot(2, "waiting", 10, 9, 0, 1),
      slot(3, "matched", 10, 8, 0, 2),
      with_rebake(slot(4, "matched", 2, 2)),
      with_rebake(slot(5, "unmatched", 1, 1)),
      slot(6, "uncounted", 10, 5),
      slot(7, "again", 10, 8, 0, 2),
      with_rebake(slot(8, "again", 2, 1, 0, 1)),
    ])

    // These push the others off the first page of all the lots.
    _ = report(north, "r2", List.filled_by(60, i => slot(i, "later {i}", 10, 9, 1)))
    expect lot_names(board.get("/lots?show=rework")) == ["again", "unmatched", "waiting"]

    first = board.get("/lots?show=rework&limit=2")
    expect lot_names(first) == ["again", "unmatched"]
    last = board.get("/lots?show=rework&limit=1&from={first.text_at("next")}")
    expect lot_names(last) == ["waiting"] and last.json_at("next") == "null"
  })
}

test "any other value of show is pointed out" {
  with_server(() => {
    for path in ["/lots", "/"] {
      for value in ["scrap", "all", "", "Rework", "rework%20", "0", "null", "rework&show=scrap"] {
        refusal = anonymous().get("{path}?show={value}")
        expect refusal.status() == 400 and refusal.text_at("field") == "show"
      }
    }
  })
}

test "the largest counts and slot numbers are taken, and add up" {
  with_server(() => {
    north = controller(log_in("admin"), "north")
    most = 1_000_000_000
    slots = [slot(0, "Q-1", most, most - 1, 1), slot(1_000_000, "Q-1", most, most)]
    expect report(north, "e1", slots).status() == 201
    expect_lot("Q-1", "started=2000000000 final_bp=9999")
    expect wall_row("Q-1").contains("<td>2,000,000,000</td>")

    refusal = report(north, "e1", [slot(1_000_001, "Q-1", 10, 10)])
    expect refusal.status() == 400 and refusal.text_at("field") == "slots[0].slot"
  })
}

test "a limit below 1 or above 500 is pointed out" {
  with_server(() => {
    admin = log_in("admin")
    _ = report(controller(admin, "north"), "e1", [slot(0, "Q-1", 10, 10)])
    bo = inspector(admin, "bo")
    for path in ["/", "/lots", "/lots/Q-1/slots"] {
      for limit in [0, 501] {
        refusal = bo.get("{path}?limit={limit}")
        expect refusal.status() == 400 and refusal.text_at("field") == "limit"
      }
    }
  })
}
