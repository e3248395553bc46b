// Which names the routes take for a lot, a run or an oven.
import server/scenarios { anonymous }
import ./plant { controller, log_in, report, slot, with_server }

test "a space or a mark that nobody can see doesn't split a lot in two" with scenarios {
  with_server(() => {
    north = controller(log_in("admin"), "north")
    _ = report(north, "r1", [slot(1, "L-7", 10, 10)])
    for lot in ["L-7\u{a0}", "L-7\u{200b}", "\u{feff}L-7"] {
      expect report(north, "r2", [slot(1, lot, 10, 0)]).status() == 409
    }

    expect anonymous().get("/lots").int_at("lots.size") == 1
  })
}
