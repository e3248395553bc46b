import server/scenarios { anonymous }
import ./plant { controller, log_in, report, slot, with_rebake, with_server }

with scenarios

test "a report with one impossible slot saves nothing" {
  with_server(() => {
    admin = log_in("admin")
    north = controller(admin, "north")
    for bad in [
      slot(2, "A", 10, 11),
      slot(2, "A", 10, 8, 2, 1),
      slot(2, "A", 10, 11, -1),
      slot(2, "A", 1_000_000_001, 0),
      slot(2, "A", 10, Int.max_value(), Int.max_value(), 2),
      slot(2, "", 10, 10),
      slot(-1, "A", 10, 10),
      slot(1, "A", 10, 10),
      `{"slot":2,"lot":"A","loaded":10,"good":10}`,
    ] {
      expect report(north, "r1", [slot(1, "A", 10, 10), bad]).status() == 400
    }

    expect admin.get("/ovens/north/runs/r1/slots").int_at("slots.size") == 0
  })
}

test "a repeated slot adds nothing, and a different one is refused with the rest of its report" {
  with_server(() => {
    admin = log_in("admin")
    north = controller(admin, "north")
    _ = report(north, "r1", [slot(1, "A", 10, 9)])
    again = report(north, "r1", [slot(1, "A", 10, 9)])
    expect again.status() == 200 and again.body == `{"added":0,"repeated":1}`

    different = report(north, "r1", [slot(2, "A", 10, 9), slot(1, "A", 10, 8)])
    expect different.status() == 409 and different.text_at("error") == "already_reported"
    saved = admin.get("/ovens/north/runs/r1/slots")
    expect saved.int_at("slots.size") == 1 and saved.int_at("slots.0.good") == 9
  })
}

test "only an oven's own key reports its slots, until it's revoked" {
  with_server(() => {
    admin = log_in("admin")
    (north, south) = (controller(admin, "north"), controller(admin, "south"))
    (path, body) = ("/ovens/north/runs/r1/slots", `{"slots":[` + slot(1, "A", 10, 9) + "]}")
    expect south.post(path, body).status() == 403
    expect admin.post(path, body).status() == 401
    expect anonymous().post(path, body).status() == 401
    expect north.post(path, body).status() == 201

    id = admin.get("/ovens").text_at("ovens.0.keys.0.id")
    expect admin.delete("/ovens/north/keys/{id}").status() == 204
    expect north.post(path, body).status() == 401
    expect report(south, "r1", [slot(1, "A", 10, 9)]).status() == 201
  })
}

test "rebake is part of a report, and false is the same as leaving it out" {
  with_server(() => {
    admin = log_in("admin")
    north = controller(admin, "north")
    (first, second) = (slot(1, "A", 10, 5, 0, 5), slot(2, "A", 5, 5))
    expect report(north, "r1", [first, with_rebake(second)]).status() == 201
    saved = admin.get("/ovens/north/runs/r1/slots")
    expect saved.json_at("slots.0.rebake") == "false" and saved.json_at("slots.1.rebake") == "true"

    again = report(north, "r1", [with_rebake(first, "false"), with_rebake(second)])
    expect again.body == `{"added":0,"repeated":2}`
    for different in [with_rebake(first), second, with_rebake(second, "false")] {
      expect report(north, "r1", [different]).text_at("error") == "already_reported"
    }
  })
}
