import server/scenarios { anonymous }
import ./plant { controller, correct, log_in, report, slot, with_server }

with scenarios

test "the wall board shows each lot's figures, with its name escaped" {
  with_server(() => {
    expect anonymous().get("/").contains("There are no lots to show.")
    north = controller(log_in("admin"), "north")
    _ = report(north, "r1", [slot(1, "<i>A", 3000, 2000, 700, 200), slot(2, "B", 0, 0)])

    html = anonymous().get("/").body
    expect html.contains("<th>&lt;i&gt;A</th><td><b>6666</b>")
    expect html.contains("<td>3,000</td><td>2,000</td><td>700</td><td>200</td><td>1</td>")
    expect html.contains("<th>B</th><td>nothing loaded</td>")
    expect not html.contains("Older lots")

    next = anonymous().get("/lots?limit=1").text_at("next")
    expect anonymous().get("/?limit=1").body.contains("/?from={next}&amp;limit=1")
    expect anonymous().get("/wall.js").header("content-type").starts_with("text/javascript")
  })
}

test "an open board is told of each report and correction, and not of a retry" {
  with_server(() => {
    admin = log_in("admin")
    (north, board) = (controller(admin, "north"), anonymous())
    events = board.stream("/events")
    expect events.next(100ms).header("event") == "changed"

    _ = report(north, "r1", [slot(1, "A", 10, 9)])
    expect events.next(100ms).header("event") == "changed"
    expect board.get("/").body.contains("<b>9000</b>")

    _ = correct(admin, "/ovens/north/runs/r1/slots/1", 1, "A", 10, 4)
    expect events.next(100ms).header("event") == "changed"
    expect board.get("/").body.contains("<b>4000</b>")

    _ = report(north, "r1", [slot(1, "A", 10, 9)])
    expect events.read_for(5s).is_empty()
  })
}
