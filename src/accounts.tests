import server/scenarios { anonymous, as_user }
import ./plant { controller, inspector, new_inspector, report, slot, with_server }

with scenarios

test "an admin adds inspectors and removes them, and an inspector can't" {
  with_server(() => {
    admin = plant.log_in("admin")
    id = new_inspector(admin, "ann").text_at("id")
    (ann, bo) = (plant.log_in("ann"), inspector(admin, "bo"))
    expect new_inspector(admin, "ann").status() == 409
    expect new_inspector(ann, "cy").status() == 403
    expect bo.delete("/inspectors/{id}").status() == 403

    admin_id =
      anonymous().post("/login", `{"name":"admin","password":"admin password"}`).text_at("id")
    expect admin.delete("/inspectors/{admin_id}").status() == 403

    first = admin.get("/inspectors?limit=2")
    expect first.int_at("inspectors.size") == 2
    expect admin.get("/inspectors?from={first.text_at("next")}").int_at("inspectors.size") == 1

    expect ann.get("/ovens/north/runs/r1/slots").status() == 200
    expect admin.delete("/inspectors/{id}").status() == 204
    expect ann.get("/ovens/north/runs/r1/slots").status() == 401
  })
}

test "an inspector replaces the password that the admin chose" {
  with_server(() => {
    ann = inspector(plant.log_in("admin"), "ann")
    change = `{"password":"ann password","new_password":"only ann knows"}`
    expect ann.post("/password", change).status() == 200
    expect anonymous().post("/login", `{"name":"ann","password":"ann password"}`).status() == 401
    expect anonymous().post("/login", `{"name":"ann","password":"only ann knows"}`).status() == 200
  })
}

test "a new password ends every earlier session, and its reply has a new token" {
  with_server(() => {
    admin = plant.log_in("admin")
    _ = report(controller(admin, "west"), "e4", [slot(1, "Q-4", 10, 9, 1)])
    (first, second) = (inspector(admin, "bo"), plant.log_in("bo"))
    change = first.post("/password", `{"password":"bo password","new_password":"only bo knows"}`)
    expect change.status() == 200
    for earlier in [first, second] { expect earlier.get("/lots/Q-4/slots").status() == 401 }
    expect as_user("bo").with_login(change, token_at: "token").get("/lots/Q-4/slots").status()
      == 200
  })
}
