// Tests of the whole server: races, crashes, generated requests and who may use each route.
import tasks
import server/access_test { Customer }
import server/request_search
import server/scenarios { Reply, TestClient, anonymous, power_loss, start }
import ./plant {
  controller, correct_one, correct_several, correction_of_one, first_slot, inspector, log_in,
  new_inspector, report, slot, with_rebake, with_server,
}

with scenarios

// Each write adds to A's good parts, so a smaller count than one seen before is an earlier summary.
test "whatever the order, a read that follows a change never shows an earlier summary" {
  with_server(() => {
    admin = log_in("admin")
    (north, board) = (controller(admin, "north"), anonymous())
    _ = report(north, "r1", [slot(1, "A", 10, 0)])
    simulate(only: [], () => {
      _ = tasks.all(
        () => {
          expect report(north, "r2", [slot(1, "A", 10, 1)]).status() == 201
          expect [1, 3].has(good_in_a())
        },
        () => {
          expect correct_one(admin, first_slot, 1, "A", 10, 2).status() == 200
          expect [2, 3].has(good_in_a())
        },
        () => {
          seen = List.filled_by(3, _ => good_in_a())
          expect seen.is_sorted()
        },
      )
    })

    expect board.get("/lots/A").contains(`"yield_bp":1500,"loaded":20,"good":3`)
  })
}

fn good_in_a() -> Int { anonymous().get("/lots/A").int_at("good") }

test "a record that's moving between lots is on the board exactly once" {
  with_server(() => {
    admin = log_in("admin")
    _ = report(controller(admin, "north"), "r1", [
      slot(1, "A", 100, 0),
      slot(2, "A", 10, 0),
      slot(3, "B", 1, 0),
    ])
    simulate(only: [], () => {
      _ = tasks.all(
        () => {
          expect correct_one(admin, first_slot, 1, "B", 100, 0).status() == 200
        },
        () => for _ in 0..3 {
          board = anonymous().get("/lots")
          expect board.int_at("lots.0.loaded") + board.int_at("lots.1.loaded") == 111
        },
      )
    })
  })
}

// A's rework is matched by a rebake that an inspector moves to B, while B's own rework is reported.
test "whatever the order, the list of rework has just the lots that its figures call for" {
  with_server(() => {
    admin = log_in("admin")
    north = controller(admin, "north")
    _ = report(north, "r1", [with_rebake(slot(1, "A", 5, 5)), slot(2, "A", 10, 5, 0, 5)])
    expect open_rework() == ""
    simulate(only: [], () => {
      _ = tasks.all(
        () => {
          expect correct_one(admin, first_slot, 1, "B", 5, 5).status() == 200
          expect open_rework() is "A:5/0 B:0/5" | "A:5/0"
        },
        () => {
          expect report(north, "r2", [slot(1, "B", 10, 5, 0, 5)]).status() == 201
          expect open_rework() is "B:5/0" | "A:5/0"
        },
        () => for _ in 0..3 {
          expect open_rework() is "" | "A:5/0 B:0/5" | "B:5/0" | "A:5/0"
        },
      )
    })

    expect open_rework() == "A:5/0"
  })
}

// Each listed lot, by name, with its waiting and unmatched parts.
fn open_rework() -> Text {
  page = anonymous().get("/lots?show=rework")
  lots = List.filled_by(page.int_at("lots.size"), i => {
    at = "lots.{i}"
    "{page.text_at("{at}.lot")}:{page.int_at("{at}.waiting")}/{page.int_at("{at}.unmatched")}"
  })

  lots.sorted().join(" ")
}

test "whatever fails, an acknowledged change is kept, and a retry isn't counted twice" {
  with_server(() => {
    admin = log_in("admin")
    north = controller(admin, "north")
    _ = report(north, "r1", [slot(1, "A", 10, 0)])
    expect good_in_a() == 0

    run = [slot(1, "A", 10, 1), slot(2, "A", 10, 1)]
    retrying_admin = admin.with_header("idempotency-key", "k")
    (reported, corrected) = simulate(
      () => tasks.all(
        () => report(north, "r2", run),
        () => correct_one(retrying_admin, first_slot, 1, "A", 10, 10),
      )
    )

    good = good_in_a()
    expect [0, 2, 10, 12].has(good)
    if reported.end is :status(201) { expect good % 10 == 2 }
    if corrected.end is :status(200) { expect good >= 10 }

    expect report(north, "r2", run).int_at("repeated") == good % 10
    expect correct_one(retrying_admin, first_slot, 1, "A", 10, 10).int_at("version") == 2
    expect good_in_a() == 12
    power_loss()
    start([])
    expect anonymous().get("/lots/A").contains(`"yield_bp":4000,"loaded":30,"good":12`)
  })
}

fn three_slots_in_a() -> List<Text> { List.filled_by(3, i => slot(i + 1, "A", 10, 9)) }

// Each record in a list, as its lot and its version.
fn versions(by: TestClient, path: Str = "/ovens/north/runs/r1/slots") -> Text {
  page = by.get(path)
  List
    .filled_by(page.int_at("slots.size"), i => {
      "{page.text_at("slots.{i}.lot")}{page.int_at("slots.{i}.version")}"
    })
    .join(" ")
}

test "whatever the order, no list shows a correction of several slots half done" {
  with_server(() => {
    admin = log_in("admin")
    _ = report(controller(admin, "north"), "r1", three_slots_in_a())
    simulate(only: [], () => {
      _ = tasks.all(
        () => {
          expect correct_several(admin, "r1", `{"slots":[1,2,3],"lot":"B","rebake":true}`).status()
            == 200
          expect open_rework() == "B:0/30"
        },
        () => for _ in 0..2 {
          expect versions(admin) is "A1 A1 A1" | "B2 B2 B2"
          expect versions(admin, "/lots/B/slots") is "" | "B2 B2 B2"
        },
        () => for _ in 0..2 {
          board = anonymous().get("/lots")
          expect board.int_at("lots.size") == 1 and board.int_at("lots.0.slots") == 3
          expect open_rework() is "" | "B:0/30"
        },
      )
    })
  })
}

test "when three inspectors correct one run at once, none overwrites another" {
  with_server(() => {
    admin = log_in("admin")
    (ann, bo) = (inspector(admin, "ann"), inspector(admin, "bo"))
    _ = report(controller(admin, "north"), "r1", three_slots_in_a())
    statuses = simulate(
      only: [],
      () => tasks.all(
        () => correct_one(admin, "/ovens/north/runs/r1/slots/2", 1, "D", 10, 9).status(),
        () => correct_several(ann, "r1", `{"slots":[1,2],"lot":"B"}`).status(),
        () => correct_several(bo, "r1", `{"slots":[2,3],"lot":"C"}`).status(),
      ),
    )

    expect (statuses, versions(admin)) is ((200, 409, 409), "A1 D2 A1")
      | ((409, 200, 409), "B2 B2 A1")
      | ((409, 409, 200), "A1 C2 C2")
  })
}

test "whatever fails, a correction of several slots is saved whole or not at all" {
  with_server(() => {
    admin = log_in("admin")
    _ = report(controller(admin, "north"), "r1", three_slots_in_a())
    (retrying_admin, body) =
      (admin.with_header("idempotency-key", "k"), `{"slots":[1,3],"lot":"B"}`)
    reply = simulate(() => correct_several(retrying_admin, "r1", body))
    saved = versions(admin)
    expect saved == "B2 A1 B2" or (saved == "A1 A1 A1" and reply.end is not :status(200))

    expect correct_several(retrying_admin, "r1", body).status() == 200
    power_loss()
    start([])
    expect versions(admin) == "B2 A1 B2" and good_in_a() == 9
  })
}

// The plant is one customer, so this gives the next two tests one caller of each kind.
fn set_up_plant(name: Str) -> Customer {
  admin = log_in("admin")
  (ann, oven) = (inspector(admin, name), controller(admin, "{name}-oven"))
  spare_id = new_inspector(admin, "{name}-spare").text_at("id")
  _ = report(oven, "r1", [slot(1, "A", 10, 7, 2, 1), with_rebake(slot(2, "B", 2, 2))])
  _ = correct_one(ann, "/ovens/{oven.name}/runs/r1/slots/2", 1, "A", 2, 1)
  _ = ann.put(
    "/ovens/{oven.name}/runs/r1/slots/1",
    with_rebake(correction_of_one(1, "A", 10, 7, 1, 2), "false"),
  )
  _ = ann.post("/ovens/{oven.name}/runs/r1/corrections", `{"slots":[2,1],"lot":"C","rebake":true}`)
  _ = admin.delete("/inspectors/{spare_id}")
  Customer {
    people: [admin, ann, oven],
    refused: [
      (ann, "/inspectors/*"),
      (ann, "/ovens/* except /ovens/:oven/runs/*"),
      (ann, "POST /ovens/* except /ovens/:oven/runs/:run/corrections"),
      (oven, "/* except / /wall.js /events /lots /lots/:lot* /login /ovens/:oven/runs/:run/slots"),
      (oven, "GET /ovens/*"),
    ],
  }
}

test "each route refuses those who may not use it" {
  set_time_limit(5m)
  access_test.run(with_server, set_up_plant, [:shared("/*")])
}

// This fails if a generated request breaks a rule in rules.stet, causes a panic or gets a 500.
test "no sequence of requests breaks a rule" (seed: request_search.Seed) {
  request_search.run(with_server, seed, set_up_plant)
}
