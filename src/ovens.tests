import server/scenarios { anonymous, count_writes_containing }
import ./plant { new_key, log_in, with_server }

with scenarios

test "each oven gets a key of its own, whose text is never saved" {
  with_server(() => {
    admin = log_in("admin")
    (north, south) = (new_key(admin, "north"), new_key(admin, "south"))
    expect north.status() == 201 and north.text_at("key").starts_with("oven_")
    expect north.text_at("key") != south.text_at("key")
    expect count_writes_containing(north.text_at("key")) == 0
  })
}

test "a new key takes an admin and their password" {
  with_server(() => {
    expect new_key(anonymous(), "north").status() == 401
    admin = log_in("admin")
    expect admin.post("/ovens/north/keys", `{"password":"a wrong guess"}`).status() == 403
    expect admin.post("/logout", "").status() == 204
    expect new_key(admin, "north").status() == 401
  })
}

test "an admin lists each oven's keys, and revokes one" {
  with_server(() => {
    admin = log_in("admin")
    (first, second) = (new_key(admin, "north"), new_key(admin, "north"))
    _ = new_key(admin, "south")
    listed = admin.get("/ovens")
    expect listed.int_at("ovens.size") == 2 and listed.int_at("ovens.0.keys.size") == 2
    expect not listed.contains(first.text_at("key"))

    id = first.text_at("id")
    expect admin.delete("/ovens/south/keys/{id}").status() == 404
    expect admin.delete("/ovens/north/keys/{id}").status() == 204
    left = admin.get("/ovens")
    expect left.int_at("ovens.0.keys.size") == 1
    expect left.text_at("ovens.0.keys.0.id") == second.text_at("id")
  })
}
