// Passwords, keys and tokens go nowhere, and the slot records are only for those who sign in.
import server/scenarios { anonymous, as_user, checkpoint, count_writes_containing }
import server/two_worlds
import ./plant {
  controller, correct_one, first_slot, inspector, log_in, new_key, report, slot, with_server,
}

with scenarios

test "no password, key or token is logged or saved, even when a request is refused" {
  with_server(() => {
    since = checkpoint()
    login = anonymous().post("/login", `{"name":"admin","password":"admin password"}`)
    admin = as_user("admin").with_login(login).with_header("idempotency-key", "k")
    new = new_key(admin, "north")
    north = as_user("north").with_login(new, token_at: "key")
    ann = inspector(log_in("admin"), "ann")
    expect report(north, "r1", [slot(1, "lot of tiles", 10, 9)]).status() == 201
    expect correct_one(north, first_slot, 1, "A", 10, 9).status() == 401
    expect north.post("/ovens/south/runs/r1/slots", `{"slots":[]}`).status() == 403
    expect ann.post("/password", `{"password":"a wrong guess","new_password":"only ann knows"}`)
        .status()
      == 403
    expect ann.post("/password", `{"password":"ann password","new_password":"only ann knows"}`)
        .status()
      == 200

    // These show that the searches below would find something.
    expect count_writes_containing("lot of tiles") > 0 and since.places_reached("north") == [:log]

    passwords: List<Text> = ["admin password", "ann password", "a wrong guess", "only ann knows"]
    for secret in passwords + [new.text_at("key"), login.text_at("token")] {
      expect since.places_reached(secret).is_empty() and count_writes_containing(secret) == 0
    }
  })
}

test "neither a visitor nor an oven can tell who corrected a record" {
  set_time_limit(120s)
  two_worlds.run(with_server, worlds => {
    admin = log_in("admin")
    (north, ann, bo) =
      (controller(admin, "north"), inspector(admin, "ann"), inspector(admin, "bob"))
    _ = report(north, "r1", [slot(1, "A", 10, 9)])
    _ = worlds.secretly_either(
      owner: admin,
      outsiders: [anonymous(), north],
      () => correct_one(ann, first_slot, 1, "A", 10, 5),
      () => correct_one(bo, first_slot, 1, "A", 10, 5),
    )

    expect report(north, "r1", [slot(1, "A", 10, 9)]).status() == 200
    expect report(north, "r1", [slot(1, "A", 10, 8)]).status() == 409
    worlds.also_get(["/lots/A", "/lots/A/slots", "/ovens/north/runs/r1/slots"])
  })
}

test "an outsider sees a lot's totals, and nothing of how its slots make them up" {
  set_time_limit(120s)
  two_worlds.run(with_server, worlds => {
    admin = log_in("admin")
    (north, south) = (controller(admin, "north"), controller(admin, "south"))
    _ = worlds.secretly_either(
      owner: admin,
      outsiders: [anonymous(), south],
      () => report(north, "r1", [slot(1, "A", 10, 9), slot(2, "A", 10, 1)]),
      () => report(north, "r1", [slot(1, "A", 15, 5), slot(3, "A", 5, 5)]),
    )

    _ = south.post("/ovens/north/runs/r1/slots", `{"slots":[` + slot(2, "A", 10, 1) + "]}")
    worlds.also_get(["/lots/A", "/lots/A/slots", "/ovens/north/runs/r1/slots"])
  })
}
