// What /healthz and the wall say while reports and corrections can't be saved.
import tasks
import server/scenarios {
  DiskFault, Reply, TestClient, anonymous, kill, set_disk_fault, start, wait,
}
import ./plant {
  controller, correct_one, correct_several, expect_lot, inspector, log_in, new_inspector, new_key,
  report, slot, with_server,
}

with scenarios

// The warning has to be in <main>, since that's all that an open wall replaces.
fn warns(path: Str) -> Bool {
  wall = anonymous().get(path)
  expect wall.status() == 200
  above_figures = wall.body.cut_text("<main>").1?.cut_text("<table>").0 else panic("it has no main")
  above_figures.contains("Reports aren't being saved")
}

fn expect_alarm(is_on: Bool) {
  for path in ["/", "/?show=rework", "/?limit=1"] { expect warns(path) == is_on }
  wait(1s)
  expect anonymous().get("/healthz").status() == if is_on { 503 } else { 200 }
}

test "a full disk shows in /healthz and on the wall, until a report is saved" {
  with_server(() => {
    north = controller(log_in("admin"), "north")
    (d1, d4) = ([slot(1, "P-1", 100, 90, 0, 10)], [slot(1, "P-5", 10, 8, 2)])
    _ = report(north, "d1", d1)
    expect_alarm(false)

    set_disk_fault(:full)
    expect report(north, "d4", d4).status() == 507
    expect_alarm(true)
    for path in ["/", "/?show=rework"] {
      expect anonymous().get(path).body.contains("<th>P-1</th><td>9000</td><td><b>9000</b>")
    }

    retry = report(north, "d1", d1)
    expect retry.status() == 200 and retry.int_at("repeated") == 1
    expect_alarm(true)

    set_disk_fault(:ok)
    expect report(north, "d4", d4).status() == 201
    expect_alarm(false)
    expect_lot("P-5", "final_bp=8000")
  })
}

test "a refused correction starts the alarm, and making room or adding an account doesn't end it" {
  with_server(() => {
    admin = log_in("admin")
    (north, bo) = (controller(admin, "north"), inspector(admin, "bo"))
    _ = report(north, "e2", [slot(1, "Q-2", 20, 15, 5), slot(2, "q-2", 10, 10)])
    expect correct_one(bo, "/ovens/north/runs/e2/slots/1", 1, "Q-2", 0, 0).status() == 200
    expect correct_one(bo, "/ovens/north/runs/e2/slots/2", 1, "q-2", 10, 10).status() == 200

    move = `{"slots": [2], "lot": "Q-2"}`
    set_disk_fault(:full)
    expect correct_several(bo, "e2", move).status() == 507
    expect_alarm(true)

    set_disk_fault(:ok)
    expect new_inspector(admin, "eve").status() == 201
    wait(1s)
    expect_alarm(true)

    expect correct_several(bo, "e2", move).status() == 200
    expect_alarm(false)
    expect anonymous().get("/lots/q-2").status() == 404
    expect_lot("Q-2", "slots=2 started=10 final_bp=10000")
  })
}

table DiskState | fault: DiskFault {
  working       | :ok
  full          | :full
  broken        | :error
}

type Write =
  | new_report
  | retry
  | empty_report
  | different_report
  | bad_report
  | correction
  | stale_correction
  | several
  | repeat  // Sends the first correction again, with its idempotency key.
  | add_inspector
  | add_key

type Step = write(DiskState, Write) | restart

data Clients { admin: TestClient, ann: TestClient, north: TestClient }

fn mark_once(ann: TestClient) -> Reply {
  correct_several(ann.with_header("idempotency-key", "k"), "r", `{"slots":[1],"rebake":true}`)
}

// `number` is new for each write.
fn Clients.send(self, write: Write, number: Int) -> Reply {
  version = @ann.get("/ovens/north/runs/r/slots").int_at("slots.0.version")
  match write {
    :new_report => report(@north, "r{number}", [slot(1, "A", 10, 9)])
    :retry => report(@north, "r", [slot(1, "A", 10, 9)])
    :empty_report => report(@north, "r", [])
    :different_report => report(@north, "r", [slot(1, "A", 10, 8)])
    :bad_report => report(@north, "r", [slot(2, "A", 10, 11)])
    :correction => correct_one(@ann, "/ovens/north/runs/r/slots/1", version, "A", 10, 9)
    :stale_correction => correct_one(@ann, "/ovens/north/runs/r/slots/1", 1, "A", 10, 9)
    :several => correct_several(@ann, "r", `{"slots":[1],"lot":"A"}`)
    :repeat => mark_once(@ann)
    :add_inspector => new_inspector(@admin, "inspector{number}")
    :add_key => new_key(@admin, "north")
  }
}

// Takes the steps, and after each expects the alarm that the replies so far call for.
fn play(steps: [Step]) {
  admin = log_in("admin")
  clients = Clients { admin, ann: inspector(admin, "ann"), north: controller(admin, "north") }
  expect report(clients.north, "r", [slot(1, "A", 10, 9)]).status() == 201
  expect mark_once(clients.ann).status() == 200

  var is_on = false
  for number, step in steps {
    match step {
      :write(disk, write) => {
        set_disk_fault(disk.fault, optional: true)
        status = clients.send(write, number).status()
        if status >= 500 and write is not :add_inspector | :add_key { is_on = true }
        if status < 300 and write is :new_report | :correction | :several { is_on = false }
      }
      :restart => {
        kill()
        set_disk_fault(:ok)
        start([])
        is_on = false
      }
    }

    expect_alarm(is_on)
  }

  set_disk_fault(:ok)
}

test "the alarm is on from a report or correction that can't be saved until one is" (
  steps: [Step; 12],
) {
  set_time_limit(120s)
  with_server(() => play(steps))
}

// Drawn steps may miss a kind of write, and this can't.
test "each kind of write starts the alarm, ends it or leaves it, as it should" {
  set_time_limit(120s)
  bad = each(DiskState.full, DiskState.broken)
  steps = Write.all.flat_map(write => [
    Step.write(bad, write),
    Step.write(bad, :new_report),
    Step.write(:working, write),
    Step.write(:working, :new_report),
  ])

  with_server(() => play(steps + [Step.write(bad, :new_report), Step.restart]))
}

test "whatever the order, the alarm is on after writes that all failed, and off after they're saved" {
  with_server(() => {
    admin = log_in("admin")
    (north, ann) = (controller(admin, "north"), inspector(admin, "ann"))
    _ = report(north, "r", [slot(1, "A", 10, 9)])
    simulate(
      only: [],
      () => for (fault, is_on) in [(DiskFault.full, true), (DiskFault.ok, false)] {
        set_disk_fault(fault)
        _ = tasks.all(
          () => {
            expect report(north, "r2", [slot(1, "A", 10, 9)]).status()
              == if is_on { 507 } else { 201 }
            expect warns("/") == is_on
          },
          () => {
            reply = correct_several(ann, "r", `{"slots":[1],"lot":"B"}`)
            expect reply.status() == if is_on { 507 } else { 200 }
            expect warns("/") == is_on
          },
          () => {
            expect report(north, "r", [slot(1, "A", 10, 9)]).status() == 200
          },
        )

        expect_alarm(is_on)
      },
    )
  })
}

test "a busy server or a canceled request isn't a failure to save" {
  for cause in [error.Cause.request_check, error.Cause.not_started, error.Cause.stopped] {
    expect not is_failure_to_save(error.new_with_cause(503, "refused", cause))
  }
}

test "a change that's stopped for memory is a failure to save, though it gets 413" {
  too_large = error.new(413, "too large")
  expect not is_failure_to_save(too_large)
  expect is_failure_to_save(error.with_server_kind(too_large, :over_memory))
}
