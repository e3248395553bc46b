import server/scenarios { anonymous, as_user, count_writes_containing }
import ./plant { expect_lot, log_in, new_key, report, slot, with_server }

with scenarios

test "each oven gets a key of its own, whose text is never saved" {
  with_server(() => {
    admin = log_in("admin")
    (north, south) = (new_key(admin, "north"), new_key(admin, "south"))
    expect north.status() == 201 and north.text_at("key").starts_with("oven_")
    expect north.text_at("key") != south.text_at("key")
    expect count_writes_containing(north.text_at("key")) == 0
  })
}

test "a new key takes an admin and their password" {
  with_server(() => {
    expect new_key(anonymous(), "north").status() == 401
    admin = log_in("admin")
    expect admin.post("/ovens/north/keys", `{"password":"a wrong guess"}`).status() == 403
    expect admin.post("/logout", "").status() == 204
    expect new_key(admin, "north").status() == 401
  })
}

test "an admin lists each oven's keys, and revokes one" {
  with_server(() => {
    admin = log_in("admin")
    (first, second) = (new_key(admin, "north"), new_key(admin, "north"))
    _ = new_key(admin, "south")
    listed = admin.get("/ovens")
    expect listed.int_at("ovens.size") == 2 and listed.int_at("ovens.0.keys.size") == 2
    expect not listed.contains(first.text_at("key"))

    id = first.text_at("id")
    expect admin.delete("/ovens/south/keys/{id}").status() == 404
    expect admin.delete("/ovens/north/keys/{id}").status() == 204
    left = admin.get("/ovens")
    expect left.int_at("ovens.0.keys.size") == 1
    expect left.text_at("ovens.0.keys.0.id") == second.text_at("id")
  })
}

test "an oven's key is replaced with no gap, and an oven with no keys is still listed" {
  with_server(() => {
    admin = log_in("admin")
    old_key = admin.post("/ovens/west/keys", `{"password":"admin password","label":"old"}`)
    replacement = admin.post("/ovens/west/keys", `{"password":"admin password","label":"new"}`)
    listed = admin.get("/ovens")
    expect listed.contains(`"label":"old"`) and listed.contains(`"label":"new"`)

    with_old = as_user("west").with_login(old_key, token_at: "key")
    with_new = as_user("west").with_login(replacement, token_at: "key")
    expect report(with_old, "e4", [slot(1, "Q-4", 10, 9, 1)]).status() == 201
    expect admin.delete("/ovens/west/keys/{old_key.text_at("id")}").status() == 204
    expect report(with_old, "e4", [slot(2, "Q-4", 10, 9, 1)]).status() == 401
    expect report(with_new, "e4", [slot(2, "Q-4", 10, 9, 1)]).status() == 201

    expect admin.delete("/ovens/west/keys/{replacement.text_at("id")}").status() == 204
    expect admin.get("/ovens").json_at("ovens") == `[{"oven":"west","keys":[]}]`
    expect_lot("Q-4", "started=20 runs=1 final_bp=9000")
  })
}
