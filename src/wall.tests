import server/scenarios { anonymous }
import ./plant {
  controller, correct_one, first_slot, log_in, report, slot, with_rebake, with_server,
}

with scenarios

test "the wall board shows each lot's figures, with its name escaped" {
  with_server(() => {
    expect anonymous().get("/").contains("There are no lots to show.")
    north = controller(log_in("admin"), "north")
    _ = report(north, "r1", [slot(1, "<i>A", 3000, 2000, 700, 200), slot(2, "B", 0, 0)])

    html = anonymous().get("/").body
    expect html.contains("Yields are in basis points.")
    expect html.contains(
      "<th>Lot<th>First pass<th>Final<th>Started<th>Good<th>Scrap<th>Rework waiting<th>Runs</tr>"
    )
    expect html.contains("<th>&lt;i&gt;A</th><td>6666</td><td><b>6666</b>")
    expect html.contains("<td>3,000</td><td>2,000</td><td>700</td><td>200</td><td>1</td>")
    expect html.contains("<th>B</th><td>nothing started</td><td>nothing started</td>")
    expect not html.contains("Older lots")

    next = anonymous().get("/lots?limit=1").text_at("next")
    expect anonymous().get("/?limit=1").body.contains("/?from={next}&amp;limit=1")
    expect anonymous().get("/wall.js").header("content-type").starts_with("text/javascript")
  })
}

test "the bar goes with the final yield, and unmatched parts take its place" {
  with_server(() => {
    north = controller(log_in("admin"), "north")
    _ = report(north, "r1", [slot(1, "A", 100, 50, 0, 50), slot(2, "B", 10, 0, 0, 5)])
    rebakes = [slot(1, "A", 40, 30, 10), slot(2, "B", 12, 12), slot(3, "C", 1200, 1200)]
    _ = report(north, "r2", rebakes.map(line => with_rebake(line)))

    html = anonymous().get("/").body
    expect html.contains(
      "<th>A</th><td>5000</td><td><b>8000</b> <progress max='10000' value='8000'></progress></td>"
        + "<td>100</td><td>80</td><td>10</td><td>10</td><td>2</td>"
    )

    expect html.contains(
      "<th>B</th><td>0</td><td><strong class='warning'>7 unmatched</strong></td>"
    )
    expect html.contains(
      "<th>C</th><td>nothing started</td><td><strong class='warning'>1,200 unmatched</strong></td>"
    )
    expect html.count("<progress") == 1 and html.contains(".warning \{ color:")
  })
}

test "the wall of rework says so, and its link to older lots stays on rework" {
  with_server(() => {
    north = controller(log_in("admin"), "north")
    _ = report(north, "r1", [
      slot(1, "A", 9, 8, 0, 1),
      slot(2, "B", 9, 9),
      slot(3, "C", 9, 8, 0, 1),
    ])
    expect anonymous().get("/").body.contains("<h1>Lot yields</h1>")

    first = anonymous().get("/?show=rework&limit=1").body
    expect first.contains("<h1>Lots with rework</h1>") and first.contains("<th>C</th>")
    link = first.cut_text("<a href='").1?.cut('\'').0 else panic("there's no link")
    older = anonymous().get(link.replace("&amp;", "&")).body
    expect older.contains("<h1>Lots with rework</h1>") and older.contains("<th>A</th>")
    expect not older.contains("<th>B</th>") and not older.contains("Older lots")
  })
}

test "an open board is told of each report and correction, and not of a retry" {
  with_server(() => {
    admin = log_in("admin")
    (north, board) = (controller(admin, "north"), anonymous())
    events = board.stream("/events")
    expect events.next(100ms).header("event") == "changed"

    _ = report(north, "r1", [slot(1, "A", 10, 9)])
    expect events.next(100ms).header("event") == "changed"
    expect board.get("/").body.contains("<b>9000</b>")

    _ = correct_one(admin, first_slot, 1, "A", 10, 4)
    expect events.next(100ms).header("event") == "changed"
    expect board.get("/").body.contains("<b>4000</b>")

    _ = report(north, "r1", [slot(1, "A", 10, 9)])
    expect events.read_for(5s).is_empty()
  })
}
