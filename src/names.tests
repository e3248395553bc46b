// Which names the routes take for a lot, a run or an oven.
import unicode
import server/scenarios { anonymous }
import ./plant { controller, correct, log_in, new_key, report, slot, with_server }

test "a space or a mark that nobody can see doesn't split a lot in two" with scenarios {
  with_server(() => {
    north = controller(log_in("admin"), "north")
    _ = report(north, "r1", [slot(1, "L-7", 10, 10)])
    for lot in ["L-7\u{a0}", "L-7\u{200b}", "\u{feff}L-7"] {
      expect report(north, "r2", [slot(1, lot, 10, 0)]).status() == 409
    }

    expect anonymous().get("/lots").int_at("lots.size") == 1
  })
}

// What Unicode lists as blank or invisible. Of a long range, this has the start and the end.
fn unseen_chars() -> List<Char> {
  var found = List<Char>()
  for property in ["White_Space", "Default_Ignorable_Code_Point"] {
    for range in (unicode.property_ranges(property) else panic("it's a property")).chunks(2) {
      for code in range[0]..=range[1] {
        if code < range[0] + 16 or code == range[1] { found.push(Char(u32(code))) }
      }
    }
  }

  found
}

test "no route makes a second lot, run or oven by padding a name" with scenarios {
  set_time_limit(120s)
  with_server(() => {
    admin = log_in("admin")
    north = controller(admin, "north")
    _ = report(north, "r1", [slot(1, "A", 10, 10), slot(2, "A", 10, 0)])
    (lots, ovens) = (anonymous().get("/lots").body, admin.get("/ovens").body)

    for c in unseen_chars() {
      for (start, end) in [("{c}", ""), ("", "{c}")] {
        _ = report(north, "r2", [slot(1, "{start}A{end}", 10, 0)])
        _ = correct(admin, "/ovens/north/runs/r1/slots/2", 1, "{start}A{end}", 10, 0)
        _ = report(north, "{start}r1{end}".percent_encode(), [slot(1, "A", 10, 10)])
        _ = new_key(admin, "{start}north{end}".percent_encode())
        expect anonymous().get("/lots").body == lots
      }
    }

    expect admin.get("/ovens").body == ovens
  })
}

test "a name may be in any script, and have spaces inside it" with scenarios {
  with_server(() => {
    admin = log_in("admin")
    for name in ["L 7", "n°\u{a0}7", "Öfen", "Cafe\u{301}", "炉\u{3000}一", "می\u{200c}پز", "-"] {
      in_path = name.percent_encode()
      expect report(controller(admin, in_path), in_path, [slot(1, name, 10, 0)]).status() == 201
      first_slot = "/ovens/{in_path}/runs/{in_path}/slots/1"
      expect correct(admin, first_slot, 1, name, 10, 9).status() == 200
      expect anonymous().get("/lots/{in_path}").int_at("yield_bp") == 9000
    }
  })
}

test "a lot isn't saved under a name that no path can ask for" with scenarios {
  with_server(() => {
    north = controller(log_in("admin"), "north")
    for lot in ["Charge-\u{fffd}1", "27/../A", "./A", "A/slots"] {
      expect report(north, "r1", [slot(1, lot, 10, 9)]).status() == 409
    }

    expect anonymous().get("/lots").int_at("lots.size") == 0
  })
}
