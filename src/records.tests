import server/scenarios { anonymous }
import ./plant { controller, inspector, log_in, report, slot, with_server }

with scenarios

test "a controller reports a run, and staff page through its slots" {
  with_server(() => {
    admin = log_in("admin")
    north = controller(admin, "north")
    receipt = report(north, "r1", [slot(10, "B", 5, 5), slot(2, "A", 10, 7, 2, 1)])
    expect receipt.status() == 201 and receipt.body == `{"added":2,"repeated":0}`
    _ = report(north, "r10", [slot(1, "C", 1, 1)])

    first = admin.get("/ovens/north/runs/r1/slots?limit=1")
    expect first.contains(`"slot":2,"lot":"A","loaded":10,"good":7,"scrap":2,"rework":1`)
    second = admin.get("/ovens/north/runs/r1/slots?from={first.text_at("next")}")
    expect second.int_at("slots.size") == 1 and second.int_at("slots.0.slot") == 10
    expect second.json_at("next") == "null"
  })
}

test "an inspector finds a lot's records in every run" {
  with_server(() => {
    admin = log_in("admin")
    _ = report(controller(admin, "south"), "r1", [slot(1, "27/A", 10, 9), slot(2, "B", 10, 9)])
    _ = report(controller(admin, "north"), "r2", [slot(5, "27/A", 10, 9)])
    found = inspector(admin, "ann").get("/lots/27%2FA/slots")
    expect found.int_at("slots.size") == 2
    expect found.contains(`"oven":"north","run":"r2","slot":5`)
      and found.contains(`"oven":"south","run":"r1","slot":1`)
    expect anonymous().get("/lots/27%2FA/slots").status() == 401
  })
}
