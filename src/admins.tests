// How one admin takes over from another.
import json
import tasks
import server/members
import server/saved_state
import server/scenarios { Reply, TestClient, anonymous, as_user, checkpoint, power_loss, start }
import ./main
import ./plant {
  account_path, controller, correct_one, first_slot, inspector, list_accounts, log_in,
  new_inspector, remove_account, report, slot,
}
import ./state { database }

with scenarios

fn with_ada(scene: fn()) {
  scenarios.run(main.main, settings: ["ADMIN_NAME=ada", "ADMIN_PASSWORD=ada password"], scene)
}

fn restart_with(name: Str) {
  start(["ADMIN_NAME={name}", "ADMIN_PASSWORD={name} password"])
}

fn new_admin(name: Str) -> TestClient {
  restart_with(name)
  log_in(name)
}

fn try_password(name: Str, password: Str) -> Reply {
  anonymous().post("/login", json.object().put("name", name).put("password", password).finish())
}

fn expect_shut_out(admin: TestClient) {
  expect correct_one(admin, first_slot, 2, "L-7", 30, 0).status() == 401
  expect admin.get("/inspectors").status() == 401
  expect try_password(admin.name, "{admin.name} password").status() == 401
}

test "a later admin removes an earlier one, whose corrections, inspectors and keys stay" {
  with_ada(() => {
    ada = log_in("ada")
    (ann, north) = (inspector(ada, "ann"), controller(ada, "north"))
    expect report(north, "r1", [slot(1, "L-7", 30, 28, 1, 1)]).status() == 201
    correction = `{"version":1,"lot":"L-7","loaded":30,"good":20,"scrap":9,"rework":1}`
    expect ada.put(first_slot, correction).status() == 200
    expect anonymous().get("/lots/L-7").int_at("yield_bp") == 6666

    (bea, cy) = (new_admin("bea"), new_admin("cy"))
    restart_with("ada")
    expect remove_account(ada, "bea") == 403
    expect remove_account(bea, "cy") == 403 and remove_account(bea, "bea") == 403
    expect ann.delete(account_path(bea, "ada")).status() == 403
    expect list_accounts(bea) == ["ada", "ann", "bea", "cy"]

    expect remove_account(bea, "ada") == 204
    expect_shut_out(ada)
    restart_with("ada")
    expect_shut_out(ada)
    expect list_accounts(bea) == ["ann", "bea", "cy"]

    expect ann.get("/ovens/north/runs/r1/slots").text_at("slots.0.correction.by") == "ada"
    expect report(north, "r2", [slot(1, "L-7", 10, 10)]).status() == 201
    expect anonymous().get("/lots/L-7").int_at("yield_bp") == 7500

    expect remove_account(cy, "bea") == 204
    dee = new_admin("dee")
    expect remove_account(dee, "cy") == 204 and remove_account(dee, "dee") == 403
  })
}

test "a removed admin's name isn't made an admin again, however it's spelled" {
  with_ada(() => {
    ada = log_in("ada")
    bea = new_admin("bea")
    expect remove_account(bea, "ada") == 204
    for name in ["ada", "ADA", " ada "] {
      start(["ADMIN_NAME={name}", "ADMIN_PASSWORD=ada password"])
      expect_shut_out(ada)
      expect list_accounts(bea) == ["bea"]
    }

    // Nor do her tokens or her role pass to an inspector who is given the name.
    expect new_inspector(bea, "ada").status() == 201
    restart_with("ada")
    expect ada.get("/ovens/north/runs/r1/slots").status() == 401
    expect log_in("ada").get("/inspectors").status() == 403
  })
}

// Starts the server, and returns the lines of its log that name ADMIN_PASSWORD.
fn password_lines(name: Str, password: Str) -> List<Text> {
  since = checkpoint()
  start(["ADMIN_NAME={name}", "ADMIN_PASSWORD={password}"])
  expect since.places_reached(password).is_empty()
  expect since.places_reached("ada password").is_empty()
  since.log_lines().filter(line => line.contains("ADMIN_PASSWORD"))
}

test "the log says that an admin's new ADMIN_PASSWORD isn't applied, and what to do" {
  with_ada(() => {
    lines = password_lines(each("ada", "ADA", " ada "), "another secret")
    expect lines.size == 1
    expect lines[0].contains("isn't applied") and lines[0].contains("DELETE /inspectors/:id")
    expect try_password("ada", "another secret").status() == 401
    expect try_password("ada", "ada password").status() == 200
  })
}

test "the log says nothing else about an admin who is still there, whatever their place" {
  with_ada(() => {
    restart_with("bea")
    since = checkpoint()
    restart_with(each("ada", "bea"))
    about_admins = since.log_lines().filter(line => line.contains("admin"))
    expect about_admins.size == 1 and about_admins[0].contains("ADMIN_PASSWORD")
  })
}

test "the log names ADMIN_PASSWORD only if the name is already an admin's, and the password is set" {
  scenarios.run(main.main, autostart: false, () => {
    expect password_lines("ada", "ada password").is_empty()
    expect password_lines("ada", "ada password").size == 1
    expect password_lines("bea@example.com", "bea password").is_empty()
    expect password_lines("bea@example.com", "bea password").size == 1

    cy = new_admin("cy")
    expect new_inspector(cy, "ann").status() == 201 and remove_account(cy, "ada") == 204
    expect password_lines("ann", "ann password").is_empty()
    expect password_lines("ada", "ada password").is_empty()

    since = checkpoint()
    start(["ADMIN_NAME=cy", "ADMIN_PASSWORD="])
    expect not since.was_logged("ADMIN_PASSWORD") and not since.was_logged("admin")
  })
}

// Before admins had an order, each was added with role 1.
fn add_unordered_admin() {
  with saved_state.Store = database.open() {
    members.add_admin_from_env("ADMIN_NAME", "ADMIN_PASSWORD", database, role: 1)
  }
}

fn either_build() -> u8 {
  if Env.get("BUILD") == "old" {
    add_unordered_admin() catch _ { return 1 }
  }

  main.main()
}

test "a new admin removes each admin from before there was an order" {
  settings: List<Str> = ["BUILD=old", "ADMIN_NAME=ada", "ADMIN_PASSWORD=ada password"]
  scenarios.run(either_build, settings: settings, () => {
    (ada, bea) = (log_in("ada"), new_admin("bea"))
    expect list_accounts(ada, "role") == ["1", "1"]

    start(["BUILD=new"])
    cy = new_admin("cy")
    for earlier in [ada, bea] {
      expect remove_account(earlier, "cy") == 403 and remove_account(cy, earlier.name) == 204
      expect_shut_out(earlier)
    }
  })
}

type Person = ada | bea | cy | dee
type Step = restart_with(Person) | remove(Person, Person)

// The model is just the order in which the names were first given, and who has been removed.
test "whatever the restarts and removals, an admin removes just those added before them" (
  steps: [Step; 16],
) {
  set_time_limit(120s)
  with_ada(() => {
    var order: List<Person> = [:ada], removed = Set<Person>()
    var clients: List<TestClient> = [log_in("ada")]
    var paths: List<Text> = [account_path(clients[0], "ada")]
    for step in steps {
      match step {
        :restart_with(person) => {
          restart_with(person.name)
          if not order.has(person) {
            order.push(person)
            clients.push(log_in(person.name))
            paths.push(account_path(clients[clients.size - 1], person.name))
          }
        }
        :remove(by, whom) => {
          (by_at, whom_at) = (order.find(by) else continue, order.find(whom) else continue)
          status = clients[by_at].delete(paths[whom_at]).status()
          if removed.has(by) {
            expect status == 401
          } else if removed.has(whom) {
            expect status == 404
          } else {
            expect status == if whom_at < by_at { 204 } else { 403 }
          }

          if status == 204 { removed.add(whom) }
        }
      }

      expect list_accounts(clients[clients.size - 1])
        == order.filter(person => not removed.has(person)).map(person => copy person.name)
    }
  })
}

test "an admin who is busy as she's removed keeps no way in, and changes nothing afterward" {
  set_time_limit(120s)
  with_ada(() => {
    ada = log_in("ada")
    _ = report(controller(ada, "north"), "r1", [slot(1, "L-7", 30, 28)])
    bea = new_admin("bea")
    (ada_path, bea_path) = (account_path(bea, "ada"), account_path(bea, "bea"))
    new_password = `{"password":"ada password","new_password":"only ada knows"}`
    (records_at_removal, login, _) = simulate(only: [], () => {
      tasks.all(
        () => {
          expect bea.delete(ada_path).status() == 204
          bea.get("/lots/L-7/slots").body
        },
        () => try_password("ada", "ada password"),
        () => {
          _ = correct_one(ada, first_slot, 1, "L-7", 30, 0)
          expect [401, 403].has(ada.delete(bea_path).status())
          _ = ada.post("/password", new_password)
        },
      )
    })

    expect bea.get("/lots/L-7/slots").body == records_at_removal and list_accounts(bea) == ["bea"]
    expect_shut_out(ada)
    expect try_password("ada", "only ada knows").status() == 401
    if login.status() == 200 { expect_shut_out(as_user("ada").with_login(login)) }
  })
}

test "whatever fails, a new admin can take over, and an acknowledged removal lasts" {
  set_time_limit(120s)
  with_ada(() => {
    ada = log_in("ada")
    simulate(() => restart_with("bea"))
    bea = new_admin("bea")
    expect remove_account(ada, "bea") == 403

    ada_path = account_path(bea, "ada")
    removal = simulate(() => bea.delete(ada_path))
    power_loss()
    restart_with("ada")
    if removal.end is not :status(204) and list_accounts(bea).has("ada") {
      expect remove_account(bea, "ada") == 204
    }

    expect_shut_out(ada)
  })
}
