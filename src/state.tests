// These tests break each rule in `State.rules` on purpose. The routes never do, so nothing else
// would notice if a rule were weakened or removed.
import server/members
import ./slots { LastCorrection }

// Returns the message or name of the first rule that the edit breaks. Ann makes it, or else a key.
fn broken_rule(before: State, role: Int, by_key: Bool = false, make_edit: fn(edit State)) -> Text? {
  var after = copy before, tx = saved_state.fake_tx("someone", Moment.epoch(), role)
  ann = members.add_account(edit tx, "ann", members.no_password(), database).to_member()
  if not by_key { saved_state.act_as(edit tx, ann.id) }
  make_edit(edit after)
  saved_state.run_rules(before, after, edit tx)
  (tx.broken_rule?.text()).map(line => copy Str(line))
}

fn add_oven(edit state: State) {
  state.ovens.insert("north", Oven { added_at: Moment.epoch() })
}

test "only an admin adds an oven" {
  expect broken_rule(State {}, 1, add_oven) is none
  expect broken_rule(State {}, 0, add_oven) == "only an admin adds an oven"
}

const slot_id: SlotId = ("north", "r1", 1)

fn outcome(lot: Name, good: slots.Count) -> Outcome {
  Outcome { lot, loaded: 10, good, scrap: 0, rework: 0 }
}

fn add_slot(edit state: State) {
  state.slots.insert(slot_id, SlotRecord { outcome: outcome("A", 9), reported_at: Moment.epoch() })
  state.revise("A")
}

// Moves the slot to lot B, as a correction does, but revises only these lots.
fn move_slot(edit state: State, version: Version, revised: [Str]) {
  correction = LastCorrection { by: "ann", at: Moment.epoch(), reported: outcome("A", 9) }
  state.slots.put(slot_id, SlotRecord {
    outcome: outcome("B", 9),
    reported_at: Moment.epoch(),
    version,
    correction,
  })

  for lot in revised { state.revise(lot) }
}

fn with_one_slot() -> State {
  var state = State {}
  add_slot(edit state)
  state
}

test "what a controller reported is kept" {
  expect broken_rule(State {}, 0, add_slot) is none
  expect broken_rule(with_one_slot(), 1, state => state.slots.remove(slot_id))
    == "what a controller reported is kept"

  overwritten = SlotRecord { outcome: outcome("A", 1), reported_at: Moment.epoch(), version: 2 }
  expect broken_rule(with_one_slot(), 0, state => state.slots.put(slot_id, overwritten))
    == "what a controller reported is kept"
}

test "a revision is never used again" {
  rule = "a revision is never used again"
  expect broken_rule(with_one_slot(), 0, state => state.revise("A")) is none
  expect broken_rule(with_one_slot(), 0, state => state.revision = 0) == rule
  expect broken_rule(with_one_slot(), 0, state => state.lots.put("A", Lot { revision: each(0, 2) }))
    == rule
}

test "a new record ends its lot's summary" {
  broken = broken_rule(with_one_slot(), 0, state => {
    record = SlotRecord { outcome: outcome(each("A", "B"), 9), reported_at: Moment.epoch() }
    state.slots.insert(("north", "r1", 2), record)
    state.revise("C")
  })

  expect broken == "a change to a record ends its lot's summary"
}

test "a correction ends the summaries of both its lots" {
  expect broken_rule(with_one_slot(), 0, state => move_slot(edit state, 2, ["A", "B"])) is none
  expect broken_rule(with_one_slot(), 0, state => move_slot(edit state, 2, [each("A", "B")]))
    == "a change to a record ends its lot's summary"
}

test "a corrected record gets a new version" {
  expect broken_rule(with_one_slot(), 0, state => move_slot(edit state, 1, ["A", "B"]))
    == "a corrected record gets a new version"
}

test "a correction names the inspector who made it" {
  rule = "a correction names the inspector who made it"
  expect broken_rule(State {}, 0, by_key: true, add_slot) is none
  expect broken_rule(with_one_slot(), 0, by_key: true, state => move_slot(edit state, 2, [
    "A", "B",
  ])) == rule

  signed = LastCorrection { by: "ann", at: Moment.epoch(), reported: outcome("A", 9) }
  expect broken_by_signing(signed) is none
  expect broken_by_signing(none) == rule
  expect broken_by_signing(LastCorrection { ..signed, by: "bo" }) == rule
  expect broken_by_signing(LastCorrection { ..signed, at: Moment.epoch() + 1s }) == rule
}

fn broken_by_signing(correction: LastCorrection?) -> Text? {
  record = SlotRecord {
    outcome: outcome("A", 9),
    reported_at: Moment.epoch(),
    version: 2,
    correction,
  }

  broken_rule(with_one_slot(), 0, state => {
    state.slots.put(slot_id, record)
    state.revise("A")
  })
}

test "a lot stays on the board while it has records" {
  expect broken_rule(with_one_slot(), 0, state => state.lots.remove("A"))
    == "a lot stays on the board while it has records"
}

test "a lot with no records leaves the board" {
  broken = broken_rule(with_one_slot(), 0, state => {
    move_slot(edit state, 2, ["A", "B"])
    state.lots.put("A", Lot { revision: state.revision })
  })

  expect broken == "a lot with no records leaves the board"
}

fn add_slot_to(edit state: State, run: Name, slot: Int, lot: Name) {
  record = SlotRecord { outcome: outcome(lot, 9), reported_at: Moment.epoch() }
  state.slots.insert(("north", run, slot), record)
  state.revise(lot)
}

test "a new name has visible ends, and one that's already saved goes on working" {
  rule = "a new name has visible ends"
  padded: Name = "A\u{a0}"
  oven = Oven { added_at: Moment.epoch() }
  expect broken_rule(State {}, 1, state => state.ovens.insert(padded, oven)) == rule
  expect broken_rule(State {}, 0, state => add_slot_to(edit state, padded, 1, "A")) == rule
  expect broken_rule(State {}, 0, state => add_slot_to(edit state, "r1", 1, padded)) == rule

  var saved = State {}
  add_slot_to(edit saved, padded, 1, padded)
  expect broken_rule(saved, 0, state => add_slot_to(edit state, padded, 2, padded)) is none
}

test "a new name fits in a path, and one that's already saved goes on working" {
  expect broken_rule(State {}, 0, state => add_slot_to(edit state, "r1", 1, "A/slots"))
    == "a new name fits in a path"

  var saved = State {}
  add_slot_to(edit saved, "r1", 1, "A/slots")
  expect broken_rule(saved, 0, state => add_slot_to(edit state, "r1", 2, "A/slots")) is none
}
