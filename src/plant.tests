// Helpers for tests that run the real server on a simulated network, disk and clock.
import json
import server/scenarios { Reply, TestClient, anonymous, as_user }
import ./main

pub const admin_settings: List<Str> = ["ADMIN_NAME=admin", "ADMIN_PASSWORD=admin password"]
pub const first_slot = "/ovens/north/runs/r1/slots/1"

pub fn with_server(scene: fn()) { scenarios.run(main.main, settings: admin_settings, scene) }

// The scene is given north's controller, and an inspector called Ann.
pub fn with_plant(scene: fn(TestClient, TestClient)) {
  with_server(() => {
    admin = log_in("admin")
    scene(controller(admin, "north"), inspector(admin, "ann"))
  })
}

pub fn log_in(name: Str) -> TestClient {
  as_user(name)
    .with_login(anonymous().post("/login", "name={name}&password={name}+password", :form))
}

pub fn new_inspector(admin: TestClient, name: Str) -> Reply {
  admin.post(
    "/inspectors",
    json.object().put("name", name).put("password", "{name} password").finish(),
  )
}

pub fn inspector(admin: TestClient, name: Str) -> TestClient {
  expect new_inspector(admin, name).status() == 201
  log_in(name)
}

// One field of each account.
pub fn list_accounts(admin: TestClient, field: Str = "name") -> List<Text> {
  page = admin.get("/inspectors")
  List.filled_by(page.int_at("inspectors.size"), i => page.text_at("inspectors.{i}.{field}"))
}

// The path that removes this account.
pub fn account_path(admin: TestClient, name: Str) -> Text {
  at = list_accounts(admin).find(name) else panic("they aren't listed")
  "/inspectors/{list_accounts(admin, "id")[at]}"
}

// Returns the reply's status.
pub fn remove_account(admin: TestClient, name: Str) -> Int {
  admin.delete(account_path(admin, name)).status()
}

// Removes an inspector, and adds another with the same name.
pub fn namesake(admin: TestClient, name: Str) -> TestClient {
  expect remove_account(admin, name) == 204
  inspector(admin, name)
}

pub fn new_key(admin: TestClient, oven: Str) -> Reply {
  admin.post("/ovens/{oven}/keys", json.object().put("password", "{admin.name} password").finish())
}

pub fn controller(admin: TestClient, oven: Str) -> TestClient {
  as_user(oven).with_login(new_key(admin, oven), token_at: "key")
}

fn with_outcome(
  take object: json.Writer,
  lot: Str,
  loaded: Int,
  good: Int,
  scrap: Int,
  rework: Int,
) -> Text {
  object
    .put("lot", lot)
    .put("loaded", loaded)
    .put("good", good)
    .put("scrap", scrap)
    .put("rework", rework)
    .finish()
}

// One slot of a report, as JSON.
pub fn slot(
  number: Int,
  lot: Str,
  loaded: Int,
  good: Int,
  scrap: Int = 0,
  rework: Int = 0,
) -> Text {
  with_outcome(json.object().put("slot", number), lot, loaded, good, scrap, rework)
}

// Adds a `rebake` to the JSON of a slot or a correction. `value` is JSON too.
pub fn with_rebake(object: Str, value: Str = "true") -> Text {
  object.trim_suffix("}") + ",\"rebake\":{value}}"
}

// Posts to the oven that the client is named for.
pub fn report(oven: TestClient, run: Str, slots: [Text]) -> Reply {
  oven.post("/ovens/{oven.name}/runs/{run}/slots", `{"slots":[` + slots.join(",") + "]}")
}

// The body of a request that corrects one slot.
pub fn correction_of_one(
  version: Int,
  lot: Str,
  loaded: Int,
  good: Int,
  scrap: Int = 0,
  rework: Int = 0,
) -> Text {
  with_outcome(json.object().put("version", version), lot, loaded, good, scrap, rework)
}

// `path` is that of a slot, and the parts that aren't good are scrap.
pub fn correct_one(
  by: TestClient,
  path: Str,
  version: Int,
  lot: Str,
  loaded: Int,
  good: Int,
) -> Reply {
  by.put(path, correction_of_one(version, lot, loaded, good, loaded - good))
}

// Corrects several slots of one of north's runs.
pub fn correct_several(by: TestClient, run: Str, body: Str) -> Reply {
  by.post("/ovens/north/runs/{run}/corrections", body)
}

// The names of the lots in a reply from /lots.
pub fn lot_names(page: Reply) -> List<Text> {
  List.filled_by(page.int_at("lots.size"), i => page.text_at("lots.{i}.lot"))
}

// `figures` is like "started=40 final_bp=null".
pub fn expect_lot(lot: Str, figures: Str) {
  summary = anonymous().get("/lots/{lot}")
  names = figures.words().map(figure => copy figure.cut('=').0)
  expect names.map(name => "{name}={summary.json_at(name)}").join(" ") == figures
}

// The HTML that follows the lot's name in its row of the wall.
pub fn wall_row(lot: Str) -> Text {
  wall = anonymous().get("/").body
  wall.cut_text("<tr><th>{lot}</th>").1?.cut_text("</tr>").0 else panic("it isn't on the wall")
}
