// What /healthz and the wall say while reports and corrections can't be saved.
import server/scenarios { anonymous, set_disk_fault, wait }
import ./plant { controller, expect_lot, log_in, report, slot, with_server }

with scenarios

// The warning has to be in <main>, since that's all that an open wall replaces.
fn warns(path: Str) -> Bool {
  wall = anonymous().get(path)
  expect wall.status() == 200
  above_figures = wall.body.cut_text("<main>").1?.cut_text("<table>").0 else panic("it has no main")
  above_figures.contains("Reports aren't being saved")
}

fn expect_alarm(is_on: Bool) {
  for path in ["/", "/?show=rework", "/?limit=1"] { expect warns(path) == is_on }
  wait(1s)
  expect anonymous().get("/healthz").status() == if is_on { 503 } else { 200 }
}

test "a full disk shows in /healthz and on the wall, until a report is saved" {
  with_server(() => {
    north = controller(log_in("admin"), "north")
    (d1, d4) = ([slot(1, "P-1", 100, 90, 0, 10)], [slot(1, "P-5", 10, 8, 2)])
    _ = report(north, "d1", d1)
    expect_alarm(false)

    set_disk_fault(:full)
    expect report(north, "d4", d4).status() == 507
    expect_alarm(true)
    for path in ["/", "/?show=rework"] {
      expect anonymous().get(path).body.contains("<th>P-1</th><td>9000</td><td><b>9000</b>")
    }

    retry = report(north, "d1", d1)
    expect retry.status() == 200 and retry.int_at("repeated") == 1
    expect_alarm(true)

    set_disk_fault(:ok)
    expect report(north, "d4", d4).status() == 201
    expect_alarm(false)
    expect_lot("P-5", "final_bp=8000")
  })
}
