import server/scenarios { anonymous, count_writes_containing }
import ./plant { new_key, log_in, with_server }

with scenarios

test "each oven gets a key of its own, whose text is never saved" {
  with_server(() => {
    admin = log_in("admin")
    (north, south) = (new_key(admin, "north"), new_key(admin, "south"))
    expect north.status() == 201 and north.text_at("key").starts_with("oven_")
    expect north.text_at("key") != south.text_at("key")
    expect count_writes_containing(north.text_at("key")) == 0
  })
}

test "a new key takes an admin and their password" {
  with_server(() => {
    expect new_key(anonymous(), "north").status() == 401
    admin = log_in("admin")
    expect admin.post("/ovens/north/keys", `{"password":"a wrong guess"}`).status() == 403
    expect admin.post("/logout", "").status() == 204
    expect new_key(admin, "north").status() == 401
  })
}
