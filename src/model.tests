// Compares the server with a plain model, written from SPEC.md and NOTES.md, that has no cache and
// no index.
import json
import server/scenarios { OpenStream, Reply, TestClient, anonymous, kill, power_loss, start }
import ./plant {
  controller, correction_of_one, inspector, log_in, lot_names, namesake, slot, with_rebake,
  with_server,
}

with scenarios

type OvenName = north | south
type LotName = a | b | c
type Person = admin | ann | bo
type Few = Int where 0 <= it <= 1
type Parts = Int where 0 <= it <= 7

// With -1, a slot has one more part counted than was loaded.
type Uncounted = Int where -1 <= it <= 3

data Place { oven: OvenName, run: Few, slot: Few }

// A request leaves `rebake` out if it's none. A record's is never none.
data Counts {
  lot: LotName,
  good: Parts,
  scrap: Parts,
  rework: Parts,
  uncounted: Uncounted,
  rebake: Bool? = none,
}

fn Counts.loaded(self) -> Int { @good + @scrap + @rework + @uncounted }

fn Counts.or_rebake(self, rebake: Bool?) -> Counts {
  Counts { ..self, rebake: @rebake else rebake }
}

fn Counts.add_rebake_to(self, object: Str) -> Text {
  if @rebake is some(value) { with_rebake(object, "{value}") } else { object }
}

// One slot of a report. With `repeats`, a slot that has a record is sent as it was the first time.
data Line { slot: Few, counts: Counts, repeats: Bool = false }
type Lines = List<Line> where it.size <= 3
data Report { oven: OvenName, run: Few, lines: Lines }

// A correction of several slots of a run.
type Numbers = List<Few> where it.size <= 3
data Several { oven: OvenName, run: Few, slots: Numbers, lot: LotName?, rebake: Bool? }

// How far a correction's version is from the record's.
type Lead = Int where -1 <= it <= 1

type Step =
  | save(Place, Counts)  // Reports a new slot, or corrects one that has a record.
  | report(Report)
  | report_with_other_key(Report)
  | retry(Parts)  // Sends an earlier report again.
  | correct_one(Person, Place, Lead, Counts)
  | correct_with_key(Place, Counts)
  | correct_several(Person, Several)
  | correct_run(Person, Parts, LotName?, Bool?)  // Lists all the records of some record's run.
  | replace_ann  // Removes her, and adds another inspector with her name.
  | restart(Bool)  // True if the power is lost.

// One of a record's corrections. Only a single one shows that its sender had seen the record.
// `by` is none once its sender has been removed.
data Past { by: Person?, name: Text, is_single: Bool, sets_lot: Bool, sets_rebake: Bool }

data Record { counts: Counts, reported: Counts, version: Int = 1, history: List<Past> = [] }

// Whether someone else's correction `sets` a value, since this person last corrected it singly.
fn Record.has_unseen(self, person: Person, sets: fn(Past) -> Bool) -> Bool {
  last_seen = @history.find_last_where(past => past.by == person and past.is_single) else 0
  @history[last_seen..].any(past => past.by != person and sets(past))
}

type Model {
  records: Map<Place, Record> = Map(),
  reports: List<Report> = [],

  // How many requests have changed something, and which of them last changed each lot.
  changes: Int = 0,
  changed_by: Map<LotName, Int> = Map(),
}

fn Model.note_change(edit self, lots: [LotName]) {
  if not lots.is_empty() { @changes += 1 }
  for lot in lots { @changed_by[lot] = @changes }
}

// Returns the status that the report should get, and how many records it adds.
fn Model.report(edit self, sent: Report, has_own_key: Bool) -> (Int, Int) {
  is_possible = sent.lines.all(line => line.counts.uncounted >= 0)
  lists_twice = Set.of(sent.lines.map(line => line.slot)).size < sent.lines.size
  if not is_possible or lists_twice { return (400, 0) }
  if not has_own_key { return (403, 0) }

  var added = List<(Place, Counts)>()
  for line in sent.lines {
    place = Place { oven: sent.oven, run: sent.run, slot: line.slot }
    counts = line.counts.or_rebake(false)
    if @records.get(place) is some(record) {
      if record.reported != counts { return (409, 0) }
    } else {
      added.push((place, counts))
    }
  }

  for (place, counts) in added { @records[place] = Record { counts, reported: counts } }
  @note_change(added.map(((_, counts)) => counts.lot))
  (if added.is_empty() { 200 } else { 201 }, added.size)
}

// Returns the status that the correction should get.
fn Model.correct_one(edit self, by: Person, place: Place, version: Int, counts: Counts) -> Int {
  if counts.uncounted < 0 or version < 1 { return 400 }
  was = copy @records.get(place) else return 404
  if version != was.version { return 409 }
  with_correction_of_one = counts.or_rebake(was.counts.rebake)
  past = Past {
    by,
    name: by.name,
    is_single: true,
    sets_lot: with_correction_of_one.lot != was.counts.lot,
    sets_rebake: with_correction_of_one.rebake != was.counts.rebake,
  }

  @records[place] = Record {
    ..was,
    counts: with_correction_of_one,
    version: version + 1,
    history: was.history + [past],
  }

  @note_change([was.counts.lot, counts.lot])
  200
}

// Returns the status that the request should get.
fn Model.correct_several(edit self, by: Person, sent: Several) -> Int {
  if sent.slots.is_empty() or Set.of(sent.slots).size < sent.slots.size { return 400 }
  if sent.lot is none and sent.rebake is none { return 400 }
  places = sent.slots.map(slot => Place { oven: sent.oven, run: sent.run, slot })
  if not places.all(place => @records.has(place)) { return 404 }

  var records = copy @records, lots = List<LotName>()
  for place in places {
    was = @records[place]
    (lot, rebake) = (sent.lot else was.counts.lot, sent.rebake else was.counts.rebake)
    if lot != was.counts.lot and was.has_unseen(by, past => past.sets_lot) { return 409 }
    if rebake != was.counts.rebake and was.has_unseen(by, past => past.sets_rebake) { return 409 }

    past = Past {
      by,
      name: by.name,
      is_single: false,
      sets_lot: sent.lot is not none,
      sets_rebake: sent.rebake is not none,
    }

    records[place] = Record {
      ..was,
      counts: Counts { ..was.counts, lot, rebake },
      version: was.version + 1,
      history: was.history + [past],
    }

    lots.extend([was.counts.lot, lot])
  }

  @records = records
  @note_change(lots)
  200
}

fn Model.remove(edit self, person: Person) {
  for _, edit record in @records {
    for edit past in record.history {
      if past.by == person { past.by = none }
    }
  }
}

fn Model.version_at(self, place: Place) -> Int { @records.get(place)?.version else 1 }

// The model, and the clients of the server that it's compared with.
type Plant {
  model: Model = Model {},
  people: List<TestClient>,
  ovens: List<TestClient>,
  events: OpenStream,

  // Each lot's summary when it was last read, since the server started.
  seen: Map<LotName, Text> = Map(),
}

fn open_events() -> OpenStream {
  events = anonymous().stream("/events")
  expect events.next(100ms).header("event") == "changed"
  events
}

fn Plant.report(edit self, sent: Report, has_own_key: Bool = true) -> Int {
  lines = sent.lines.map(line => {
    Counts { lot, good, scrap, rework, .. } = line.counts
    line.counts.add_rebake_to(slot(line.slot, lot.name, line.counts.loaded(), good, scrap, rework))
  })

  var client = copy @ovens[if has_own_key { Int(sent.oven) } else { 1 - Int(sent.oven) }]
  path = "/ovens/{sent.oven.name}/runs/{sent.run}/slots"
  reply = client.post(path, `{"slots":[` + lines.join(",") + "]}")
  (status, added) = @model.report(sent, has_own_key)
  expect reply.status() == status
  if status < 300 {
    expect reply.int_at("added") == added and reply.int_at("repeated") == lines.size - added
  }

  @model.reports.push(sent)
  status
}

fn send_correction(by: TestClient, place: Place, version: Int, counts: Counts) -> Int {
  Counts { lot, good, scrap, rework, .. } = counts
  body =
    counts.add_rebake_to(correction_of_one(version, lot.name, counts.loaded(), good, scrap, rework))
  by.put("/ovens/{place.oven.name}/runs/{place.run}/slots/{place.slot}", body).status()
}

fn Plant.correct_one(edit self, by: Person, place: Place, lead: Lead, counts: Counts) -> Int {
  version = @model.version_at(place) + lead
  status = @model.correct_one(by, place, version, counts)
  expect send_correction(@people[Int(by)], place, version, counts) == status
  status
}

fn Plant.correct_several(edit self, by: Person, sent: Several) -> Int {
  var body = json.object().put("slots", sent.slots)
  if sent.lot is some(lot) { body = body.put("lot", lot.name) }
  if sent.rebake is some(rebake) { body = body.put("rebake", rebake) }
  path = "/ovens/{sent.oven.name}/runs/{sent.run}/corrections"
  status = @model.correct_several(by, sent)
  expect @people[Int(by)].post(path, body.finish()).status() == status
  status
}

// Returns the status of the step's request, or 0 if it made none.
fn Plant.take_step(edit self, step: Step) -> Int {
  match step {
    :save(place, drawn) => {
      counts = Counts { ..drawn, uncounted: max(drawn.uncounted, 0) }
      if @model.records.has(place) { return @correct_one(:admin, place, 0, counts) }
      @report(Report {
        oven: place.oven,
        run: place.run,
        lines: [Line { slot: place.slot, counts }],
      })
    }
    :report(sent) => {
      lines = sent.lines.map(line => {
        first = @model.records.get(Place { oven: sent.oven, run: sent.run, slot: line.slot })
        if line.repeats and first is some(record) {
          Line { ..line, counts: record.reported }
        } else {
          line
        }
      })

      @report(Report { ..sent, lines })
    }
    :report_with_other_key(sent) => @report(sent, has_own_key: false)
    :retry(which) => {
      if @model.reports.is_empty() { return 0 }
      @report(@model.reports[which % @model.reports.size])
    }
    :correct_one(by, place, lead, counts) => @correct_one(by, place, lead, counts)
    :correct_with_key(place, counts) => {
      expect send_correction(@ovens[Int(place.oven)], place, @model.version_at(place), counts)
        == 401
      401
    }
    :correct_several(by, sent) => @correct_several(by, sent)
    :correct_run(by, which, lot, rebake) => {
      places = @model.records.keys()
      if places.is_empty() { return 0 }
      Place { oven, run, .. } = places[which % places.size]
      slots = places.filter(at => at.oven == oven and at.run == run).map(at => at.slot)
      @correct_several(by, Several { oven, run, slots, lot, rebake })
    }
    :replace_ann => {
      @people[Int(Person.ann)] = namesake(@people[Int(Person.admin)], "ann")
      @model.remove(:ann)
      0
    }
    :restart(loses_power) => {
      @events.close()
      if loses_power { power_loss() } else { kill() }
      start([])
      @events = open_events()
      @seen.clear()
      0
    }
  }
}

fn points_json(parts: Int, whole: Int) -> Text {
  if whole == 0 { "null" } else { "{parts * 10_000 / whole}" }
}

// The start of the lot's summary as JSON, and its row on the wall.
fn expected_figures(lot: LotName, records: Map<Place, Record>) -> (Text, Text) {
  own = records.values().map(record => record.counts)
  runs = Set.of(records.keys().map(at => (at.oven, at.run))).size
  (loaded, good) = (own.sum(counts => counts.loaded()), own.sum(counts => Int(counts.good)))
  (scrap, rework) = (own.sum(counts => Int(counts.scrap)), own.sum(counts => Int(counts.rework)))
  first_bakes = own.filter(counts => counts.rebake == false)
  started = first_bakes.sum(counts => counts.loaded())
  rebaked = own.filter(counts => counts.rebake == true).sum(counts => counts.loaded())
  (waiting, unmatched) = (max(rework - rebaked, 0), max(rebaked - rework, 0))
  first_pass = points_json(first_bakes.sum(counts => Int(counts.good)), started)
  final = if unmatched > 0 { "null" } else { points_json(good, started) }
  points = points_json(good, loaded)
  first_pass_cell = first_pass.replace("null", "nothing started")
  final_cell = if unmatched > 0 {
    "<strong class='warning'>{unmatched} unmatched</strong>"
  } else if started == 0 {
    "nothing started"
  } else {
    "<b>{final}</b> <progress max='10000' value='{final}'></progress>"
  }

  cells = [started, good, scrap, waiting, runs].map(count => "<td>{count}</td>").join("")
  (
    "\{\"lot\":\"{lot.name}\",\"yield_bp\":{points},\"loaded\":{loaded},\"good\":{good},"
      + "\"scrap\":{scrap},\"rework\":{rework},\"runs\":{runs},\"slots\":{own.size},"
      + "\"started\":{started},\"rebaked\":{rebaked},\"waiting\":{waiting},"
      + "\"unmatched\":{unmatched},\"first_pass_bp\":{first_pass},\"final_bp\":{final},",
    "<th>{lot.name}</th><td>{first_pass_cell}</td><td>{final_cell}</td>{cells}</tr>",
  )
}

fn counts_json(counts: Counts) -> Text {
  "\"lot\":\"{counts.lot.name}\",\"loaded\":{counts.loaded()},\"good\":{counts.good},"
    + "\"scrap\":{counts.scrap},\"rework\":{counts.rework},\"rebake\":{counts.rebake == true}"
}

fn Plant.expect_records(self, lot: LotName, records: Map<Place, Record>) {
  listed = @people[0].get("/lots/{lot.name}/slots")
  expect listed.int_at("slots.size") == records.size
  for i, place in records.keys().sorted_by(at => (Int(at.oven), at.run, at.slot)) {
    record = records[place]
    expect listed.json_at("slots.{i}").starts_with(
      "\{\"oven\":\"{place.oven.name}\",\"run\":\"{place.run}\",\"slot\":{place.slot},"
        + "{counts_json(record.counts)},\"version\":{record.version},"
    )

    if record.history.last() is some(past) {
      expect listed.text_at("slots.{i}.correction.by") == past.name
      expect listed.json_at("slots.{i}.correction.reported") == "\{{counts_json(record.reported)}}"
    } else {
      expect listed.json_at("slots.{i}.correction") == "null"
    }
  }
}

// `board` has every lot, and the caller compares its figures with the model's.
fn expect_rework_lists(board: Reply) {
  open = List
    .filled_by(board.int_at("lots.size"), i => "lots.{i}")
    .filter(at => board.int_at("{at}.waiting") > 0 or board.int_at("{at}.unmatched") > 0)
  summaries = open.map(at => board.json_at(at)).join(",")
  expect anonymous().get("/lots?show=rework").body == `{"lots":[` + summaries + `],"next":null}`

  wall_rows = anonymous().get("/?show=rework").body.split_text("<tr>").map(row => copy row)
  expect wall_rows.size == open.size + 2
  for i, at in open {
    expect wall_rows[i + 2].starts_with("<th>" + board.text_at("{at}.lot") + "</th>")
  }
}

// Compares everything that the server shows. `changes` is the model's before the latest step.
fn Plant.expect_same(edit self, changes: Int) {
  expect @events.read_for(50ms).is_empty() == (@model.changes == changes)

  board = anonymous().get("/lots")
  order = lot_names(board).map(name => LotName.from_name(name) else panic("an unknown lot"))
  expect order.map(lot => -@model.changed_by[lot]).is_sorted()

  // The first two pieces are the top of the page, and the table's heading.
  wall_rows = anonymous().get("/").body.split_text("<tr>").map(row => copy row)
  expect wall_rows.size == order.size + 2
  expect_rework_lists(board)

  for lot in LotName.all {
    records = @model.records.filter((_, record) => record.counts.lot == lot)
    @expect_records(lot, records)
    summary = anonymous().get("/lots/{lot.name}")
    expect order.count(listed => listed == lot) == min(records.size, 1)
    if order.find(lot) is some(at) {
      (figures, wall_row) = expected_figures(lot, records)
      expect summary.body.starts_with(figures) and board.json_at("lots.{at}") == summary.body
      expect wall_rows[at + 2].starts_with(wall_row)

      // A summary has the time that it was worked out, so only one that was kept is the same.
      if @seen.get(lot) is some(earlier) {
        expect (summary.body == earlier) == (@model.changed_by[lot] <= changes)
      }

      @seen[lot] = summary.body
    } else {
      expect summary.status() == 404
    }
  }
}

// Takes the steps and then restarts, comparing after each. Returns the steps' statuses.
fn play(steps: [Step]) -> List<Int> {
  admin = log_in("admin")
  var plant = Plant {
    people: [admin, inspector(admin, "ann"), inspector(admin, "bo")],
    ovens: OvenName.all.map(oven => controller(admin, oven.name)),
    events: open_events(),
  }

  var statuses = List<Int>()
  for step in steps + [Step.restart(false)] {
    changes = plant.model.changes
    statuses.push(plant.take_step(step))
    plant.expect_same(changes)
  }

  statuses.truncate(steps.size)
  statuses
}

test "the server matches the model after each valid change" (saves: [(Place, Counts); 16]) {
  set_time_limit(120s)
  with_server(() => {
    statuses = play(saves.map(((place, counts)) => Step.save(place, counts)))
    expect statuses.all(status => status == 200 or status == 201)
  })
}

test "the server matches the model through retries, refusals and restarts" (steps: [Step; 24]) {
  set_time_limit(120s)
  with_server(() => { _ = play(steps) })
}

type Fix = singly(Person, Few, Counts) | together(Person, LotName?, Bool?) | new_ann

test "the server matches the model while three people correct one run" (fixes: [Fix; 20]) {
  set_time_limit(120s)
  counts = Counts { lot: :a, good: 5, scrap: 1, rework: 1, uncounted: 0 }
  reported = Step.report(north_run(0, [Line { slot: 0, counts }, Line { slot: 1, counts }]))
  steps = fixes.map(fix => match fix {
    :singly(by, slot, drawn) => Step.correct_one(by, Place { oven: :north, run: 0, slot }, 0, drawn)
    :together(by, lot, rebake) => Step.correct_run(by, 0, lot, rebake)
    :new_ann => Step.replace_ann
  })

  with_server(() => { _ = play([reported] + steps) })
}

// Drawn steps may miss an outcome, and this can't.
test "the server matches the model for each outcome that a step can have" {
  in_a = Counts { lot: :a, good: 5, scrap: 1, rework: 1, uncounted: 2 }
  (in_b, empty) =
    (Counts { ..in_a, lot: :b }, Counts { lot: :c, good: 0, scrap: 0, rework: 0, uncounted: 0 })
  too_many = Counts { ..in_a, uncounted: -1 }
  (first, second) = (Line { slot: 0, counts: in_a }, Line { slot: 1, counts: in_b })
  place = Place { oven: :north, run: 0, slot: 0 }
  both = Several { oven: :north, run: 0, slots: [1, 0], lot: :c, rebake: none }
  cases: List<(Step, Int)> = [
    (:correct_one(:ann, place, 0, in_a), 404),
    (:report(north_run(0, [])), 200),
    (:report(north_run(0, [first, first])), 400),
    (:report(north_run(0, [second, Line { slot: 0, counts: too_many }])), 400),
    (:report_with_other_key(north_run(0, [first])), 403),
    (:report(north_run(0, [first])), 201),
    (:report(north_run(0, [second, Line { slot: 0, counts: in_b }])), 409),
    (:report(north_run(0, [first, second])), 201),
    (:correct_one(:ann, place, 0, too_many), 400),
    (:correct_one(:ann, place, 1, in_b), 409),
    (:correct_with_key(place, in_b), 401),
    (:correct_one(:ann, place, 0, empty), 200),
    (:correct_one(:admin, place, -1, in_a), 409),
    (:retry(4), 200),
    (:restart(true), 0),
    (:correct_one(:admin, place, 0, empty), 200),
    (:report(north_run(1, [first, Line { slot: 1, counts: in_a }])), 201),
    (:report(north_run(1, [Line { slot: 0, counts: in_a.or_rebake(false) }])), 200),
    (:report(north_run(1, [Line { slot: 0, counts: in_a.or_rebake(true) }])), 409),
    (:correct_one(:ann, place, 0, in_a.or_rebake(true)), 200),
    (:correct_one(:ann, place, 0, in_b), 200),
    (:correct_one(:ann, place, 0, in_b.or_rebake(false)), 200),
    (:correct_several(:ann, Several { ..both, slots: [] }), 400),
    (:correct_several(:ann, Several { ..both, slots: [0, 0] }), 400),
    (:correct_several(:ann, Several { ..both, lot: none }), 400),
    (:correct_several(:ann, Several { ..both, oven: :south }), 404),
    (:correct_several(:admin, both), 409),
    (:correct_several(:ann, both), 200),
    (:restart(true), 0),
    (:correct_run(:admin, 0, none, true), 409),
    (:correct_several(:admin, Several { ..both, slots: [1], rebake: true }), 200),
    (:correct_run(:ann, 0, :a, none), 409),
    (:correct_run(:ann, 2, :b, none), 200),
    (:replace_ann, 0),
    (:correct_run(:ann, 2, :c, none), 409),
  ]

  with_server(() => {
    expect play(cases.map(((step, _)) => step)) == cases.map(((_, status)) => status)
  })
}

fn north_run(run: Few, lines: Lines) -> Report { Report { oven: :north, run, lines } }
