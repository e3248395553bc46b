// Which names the routes take for a lot, a run or an oven.
import unicode
import server/scenarios { Reply, TestClient, anonymous, stored_rows }
import ./plant { controller, correct_one, inspector, log_in, new_key, report, slot, with_server }

const unseen_end = "can't begin or end with a space or an invisible character"
const no_path = "can't have . or .. as a part, have U+FFFD, or end in /slots"

fn expect_refused(reply: Reply, field: Str, reason: Str) {
  expect reply.status() == 400 and reply.text_at("error") == "bad_request"
  expect reply.text_at("field") == field and reply.text_at("message") == "{field}: {reason}"
}

test "a refusal points out the name at fault, and saves nothing" with scenarios {
  with_server(() => {
    admin = log_in("admin")
    (north, ann) = (controller(admin, "north"), inspector(admin, "ann"))
    _ = report(north, "r1", [slot(1, "L-7", 30, 20, 9, 1)])
    _ = report(north, "r2", [slot(1, "L-7", 10, 10)])
    saved = stored_rows()

    (first, last) = (slot(5, "L-7", 10, 10), slot(9, "27/../A", 10, 10))
    (padded, put_right) = (slot(6, "L-7\u{200b}", 10, 10), slot(6, "L-7", 10, 10))
    expect_refused(report(north, "r3", [first, padded, last]), "slots[1].lot", unseen_end)
    expect_refused(report(north, "r3", [first, put_right, last]), "slots[2].lot", no_path)
    expect_refused(report(north, "r3", [last, padded]), "slots[0].lot", no_path)
    expect_refused(
      correct_one(ann, "/ovens/north/runs/r2/slots/1", 1, "A/slots", 10, 10),
      "lot",
      no_path,
    )
    expect_refused(report(north, "r4%C2%A0", [first]), "run", unseen_end)
    expect_refused(new_key(admin, "south%C2%A0"), "oven", unseen_end)

    expect not saved.is_empty() and stored_rows() == saved
    expect ann.get("/ovens/north/runs/r3/slots").int_at("slots.size") == 0
    expect ann.get("/ovens/north/runs/r2/slots").int_at("slots.0.version") == 1
    expect anonymous().get("/lots/L-7").int_at("yield_bp") == 7500
    ovens = admin.get("/ovens")
    expect ovens.int_at("ovens.size") == 1 and ovens.text_at("ovens.0.oven") == "north"
  })
}

const space_at_end = "can't begin or end with a space"
const too_long = "must have 1 to 100 bytes"

test "a report or a request for a key is told what's wrong with a name in its path" with scenarios {
  with_server(() => {
    admin = log_in("admin")
    (north, bo) = (controller(admin, "north"), inspector(admin, "bo"))
    (line, saved) = (slot(1, "P-10", 10, 10), stored_rows())
    body = `{"slots":[` + line + "]}"
    for (name, reason) in [
      ("d6%20", space_at_end),
      ("%20d6", space_at_end),
      ("x".repeat(101), too_long),
    ] {
      path = "/ovens/north/runs/{name}"
      expect_refused(north.post("{path}/slots", body), "run", reason)
      expect_refused(north.post("/ovens/{name}/runs/d6/slots", body), "oven", reason)
      expect_refused(new_key(admin, name), "oven", reason)

      expect anonymous().post("{path}/slots", body).status() == 401
      expect new_key(anonymous(), name).status() == 401 and new_key(bo, name).status() == 403
      expect bo.get("{path}/slots").status() == 404
      expect correct_one(bo, "{path}/slots/1", 1, "P-10", 10, 10).status() == 404
      expect bo.post("{path}/corrections", `{"slots":[1],"rebake":true}`).status() == 404
    }

    expect_refused(north.post("/ovens/north%20/runs/d6/slots", body), "oven", space_at_end)
    expect_refused(new_key(admin, "south%20"), "oven", space_at_end)
    expect stored_rows() == saved and anonymous().get("/lots/P-10").status() == 404
    expect admin.get("/ovens").int_at("ovens.size") == 1
    expect anonymous().get("/healthz").status() == 200
    expect report(north, "x".repeat(100), [line]).status() == 201
  })
}

// A name of about 100 bytes, or a few, with anything at its ends.
data Drawn { start: End, is_long: Bool, letters: Letters, end: End }
type End = plain | space | other(Char)
type Letters = Int where 1 <= it <= 6

fn End.text(self) -> Text {
  match self {
    :plain => ""
    :space => " "
    :other(c) => "{c}"
  }
}

fn Drawn.text(self) -> Text {
  @start.text() + "x".repeat(@letters + if @is_long { 96 } else { 0 }) + @end.text()
}

// The server itself refuses some paths, before any route reads them.
fn expect_taken_or_explained(reply: Reply, field: Str, name: Str) {
  if reply.status() == 400 and reply.text_at("error") == "odd_path" {
    expect name.chars.any(c => Int(c) < 32 or c is '\u{7f}' | '/')
  } else if name.size > 100 {
    expect_refused(reply, field, too_long)
  } else if name.starts_with(" ") or name.ends_with(" ") {
    expect_refused(reply, field, space_at_end)
  } else if name.chars.any(c => c.is_unsafe_to_print()) {
    expect_refused(reply, field, "can't have control characters")
  } else if not has_visible_ends(name) {
    expect_refused(reply, field, unseen_end)
  } else if not fits_in_path(name) {
    expect_refused(reply, field, no_path)
  } else {
    expect reply.status() == 201
  }
}

test "any name for a new run or oven is taken, or refused with the reason" (drawn: [Drawn; 10])
    with scenarios {
  set_time_limit(120s)
  with_server(() => {
    admin = log_in("admin")
    north = controller(admin, "north")
    for i, each_name in drawn {
      name = each_name.text()
      in_path = name.percent_encode()
      expect_taken_or_explained(report(north, in_path, [slot(i, "A", 10, 9)]), "run", name)
      expect_taken_or_explained(new_key(admin, in_path), "oven", name)
    }
  })
}

test "a report with no slots brings in no name, so it isn't refused for one" with scenarios {
  with_server(() => {
    expect report(controller(log_in("admin"), "north"), "r4%C2%A0", []).status() == 200
  })
}

test "a space or a mark that nobody can see doesn't split a lot in two" with scenarios {
  with_server(() => {
    north = controller(log_in("admin"), "north")
    _ = report(north, "r1", [slot(1, "L-7", 10, 10)])
    for lot in ["L-7\u{a0}", "L-7\u{200b}", "\u{feff}L-7"] {
      expect_refused(report(north, "r2", [slot(1, lot, 10, 0)]), "slots[0].lot", unseen_end)
    }

    expect anonymous().get("/lots").int_at("lots.size") == 1
  })
}

// What Unicode lists as blank or invisible. Of a long range, this has the start and the end.
fn unseen_chars() -> List<Char> {
  var found = List<Char>()
  for property in ["White_Space", "Default_Ignorable_Code_Point"] {
    for range in (unicode.property_ranges(property) else panic("it's a property")).chunks(2) {
      for code in range[0]..=range[1] {
        if code < range[0] + 16 or code == range[1] { found.push(Char(u32(code))) }
      }
    }
  }

  found
}

test "no route makes a second lot, run or oven by padding a name" with scenarios {
  set_time_limit(120s)
  with_server(() => {
    admin = log_in("admin")
    north = controller(admin, "north")
    _ = report(north, "r1", [slot(1, "A", 10, 10), slot(2, "A", 10, 0)])
    (lots, ovens) = (anonymous().get("/lots").body, admin.get("/ovens").body)

    for c in unseen_chars() {
      for (start, end) in [("{c}", ""), ("", "{c}")] {
        _ = report(north, "r2", [slot(1, "{start}A{end}", 10, 0)])
        _ = correct_one(admin, "/ovens/north/runs/r1/slots/2", 1, "{start}A{end}", 10, 0)
        _ = report(north, "{start}r1{end}".percent_encode(), [slot(1, "A", 10, 10)])
        _ = new_key(admin, "{start}north{end}".percent_encode())
        expect anonymous().get("/lots").body == lots
      }
    }

    expect admin.get("/ovens").body == ovens
  })
}

test "a name may be in any script, and have spaces inside it" with scenarios {
  with_server(() => {
    admin = log_in("admin")
    for name in ["L 7", "n°\u{a0}7", "Öfen", "Cafe\u{301}", "炉\u{3000}一", "می\u{200c}پز", "-"] {
      in_path = name.percent_encode()
      expect report(controller(admin, in_path), in_path, [slot(1, name, 10, 0)]).status() == 201
      slot_path = "/ovens/{in_path}/runs/{in_path}/slots/1"
      expect correct_one(admin, slot_path, 1, name, 10, 9).status() == 200
      expect anonymous().get("/lots/{in_path}").int_at("yield_bp") == 9000
    }
  })
}

test "a lot isn't saved under a name that no path can ask for" with scenarios {
  with_server(() => {
    north = controller(log_in("admin"), "north")
    for lot in ["Charge-\u{fffd}1", "27/../A", "./A", "A/slots"] {
      expect_refused(report(north, "r1", [slot(1, lot, 10, 9)]), "slots[0].lot", no_path)
    }

    expect anonymous().get("/lots").int_at("lots.size") == 0
  })
}

// A letter, and the pieces of a name that may mean something in a path.
table Mark  | text: Str {
  letter    | "a"
  dot       | "."
  slash     | "/"
  backslash | "\\"
  semicolon | ";"
  escape    | "%2e"
  route     | "slots"
  garbled   | "\u{fffd}"
}

type Pieces = List<Mark> where it.size <= 6

// Reports a slot of this lot. Unless that's refused, the lot's routes have to find it.
fn expect_found_if_saved(admin: TestClient, north: TestClient, number: Int, lot: Str) {
  reply = report(north, "r1", [slot(number, lot, 10, 9)])
  if reply.status() != 201 {
    expect reply.status() == 400 and reply.text_at("field") == "slots[0].lot"
    return
  }

  path = "/lots/{lot.percent_encode()}"
  (summary, records) = (admin.get(path), admin.get("{path}/slots"))
  expect (lot, summary.status(), records.status()) == (lot, 200, 200)
  expect summary.text_at("lot") == lot and records.text_at("slots.0.lot") == lot
}

test "every lot that's saved can be asked for by name" (drawn: [(Pieces, Char?, Pieces); 30])
    with scenarios {
  set_time_limit(120s)
  with_server(() => {
    admin = log_in("admin")
    north = controller(admin, "north")
    for i, (start, middle, end) in drawn {
      lot = spell(start) + (middle.map(c => "{c}") else "") + spell(end)
      expect_found_if_saved(admin, north, i, lot)
    }
  })
}

fn spell(marks: [Mark]) -> Text { marks.map(mark => mark.text).join("") }

test "so can every lot whose name has three marks" with scenarios {
  set_time_limit(120s)
  with_server(() => {
    admin = log_in("admin")
    north = controller(admin, "north")
    var number = 0
    for first in Mark.all {
      for second in Mark.all {
        for third in Mark.all {
          expect_found_if_saved(admin, north, number, spell([first, second, third]))
          number += 1
        }
      }
    }
  })
}

test "a lot's name may have slashes, dots and other punctuation" with scenarios {
  with_server(() => {
    north = controller(log_in("admin"), "north")
    for i, lot in ["27/1.2", "/A/", "A..B", "...", "A\\B;C", "50%", "slots", "slots/A", "A?B#C"] {
      expect report(north, "r1", [slot(i, lot, 10, 9)]).status() == 201
      expect anonymous().get("/lots/{lot.percent_encode()}").text_at("lot") == lot
    }
  })
}
