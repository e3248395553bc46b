// The routes for slot records.
import error
import format
import json { Json }
import server/http { Request, Response, SignedIn }
import server/verbs { Verbs }
import ./access { Controller, Inspector }
import ./names { Name }
import ./paging
import ./slots { Amendment, Labels, Outcome, SlotId, SlotNumber, SlotRecord, Version }
import ./state { State, database, revising_carries_over }

pub fn add_routes(edit router: http.Router<Text>) {
  router.read("GET /ovens/:oven/runs/:run/slots", list_run)
  router.read("GET /lots/:lot*/slots", list_lot)
  router.write("PUT /ovens/:oven/runs/:run/slots/:slot", correct)

  // This has room for the numbers of all the slots in the longest report, and time to correct them.
  router.with(
    http.Options { max_body: 128 << 10, cpu: 10s },
    group => group.write("POST /ovens/:oven/runs/:run/corrections", correct_several),
  )

  router.with(
    http.Options { caller_kinds: ["team_key"], max_body: 1 << 20, slow: :finish },
    group => group.write("POST /ovens/:oven/runs/:run/slots", add_report),
  )
}

// Whether the request is a report or a correction.
pub fn changes_records(request: Request) -> Bool {
  request.may_write() and request.route().starts_with("/ovens/:oven/runs/")
}

data SlotReport { slot: SlotNumber, outcome: format.Flat<Outcome> }
data RunReport is Json { slots: List<SlotReport> }
data Receipt is Json { added: Int, repeated: Int }

// All of the report's slots are saved, or none are.
fn add_report(
  caller: SignedIn<Text>,
  request: Request,
  oven: Str,
  run: Str,
  sent: RunReport,
) -> Response {
  // What's saved is what was sent, under the path's oven and run.
  claim before State.report(_, by, saved_run, slot, outcome, _) {
    by.oven == oven
      and saved_run == run
      and sent.slots.any(item => item.slot == slot and item.outcome.value == outcome)
  }

  claim before save_slots(_, _, _, items, _) { items == sent.slots }

  (oven_name, run_name) = (names.from_path("oven", oven), names.from_path("run", run))
  check_listed_once(sent.slots.map(item => item.slot))
  database.write(request, caller, (state, tx) => {
    by = access.controller(tx, caller, oven_name)
    check_new_names(state, oven_name, run_name, sent.slots)
    receipt = save_slots(edit state, by, run_name, sent.slots, tx.now)
    status: u16 = if receipt.added > 0 { 201 } else { 200 }
    http.json_of(status, receipt)
  })
}

fn check_listed_once(numbers: [SlotNumber]) {
  error.check(
    Set.of(numbers).size == numbers.size,
    "a slot is listed twice",
    code: "duplicate_slot",
  )
}

// Only a slot that has no record brings in a name, so a retry passes even if its lot is now empty.
fn check_new_names(state: State, oven: Name, run: Name, items: [SlotReport]) {
  claim succeeds == every item in items {
    lot = item.outcome.value.lot
    state.slots.row((oven, run, item.slot)) is not none
      or ((state.slots.count_under((oven, run)) > 0 or names.may_be_new(run))
        and (state.lots.row(lot) is not none or names.may_be_new(lot)))
  }

  if not items.is_empty() and state.slots.count_under((oven, run)) == 0 {
    names.check_new("run", run)
  }

  for index, item in items {
    lot = item.outcome.value.lot
    if not state.lots.has(lot) and not state.slots.has((oven, run, item.slot)) {
      names.check_new("slots[{index}].lot", lot)
    }
  }
}

fn save_slots(
  edit state: State,
  by: Controller,
  run: Name,
  items: [SlotReport],
  now: Moment,
) -> Receipt {
  // A receipt means that every slot is on record as it was sent.
  claim if succeeds {
    every item in items { is_saved(state, by.oven, run, item) }
  }

  claim if succeeds {
    result.added == state.slots.size() - old state.slots.size()
      and result.added + result.repeated == items.size
  }

  var added = 0
  for item in items {
    // Each report that returns true has added one record, and the others have added none.
    invariant added == state.slots.size() - old state.slots.size()

    if state.report(by, run, item.slot, item.outcome.value, now) { added += 1 }
  }

  Receipt { added, repeated: items.size - added }
}

spec fn is_saved(state: State, oven: Text, run: Text, item: SlotReport) -> Bool {
  state.slots.row((oven, run, item.slot)) is some(record)
    and record.reported() == item.outcome.value
}

// `version` is that of the record that the inspector saw.
data SlotCorrection is Json { version: Version, amendment: format.Flat<Amendment> }

fn correct(
  caller: SignedIn<Text>,
  request: Request,
  oven: Name,
  run: Name,
  slot: SlotNumber,
  sent: SlotCorrection,
) -> Response {
  // The version that's checked is the one that the inspector saw, and not just the latest.
  claim before State.correct(_, _, id, seen, amendment, _) {
    id == (oven, run, slot) and seen == sent.version and amendment == sent.amendment.value
  }

  database.write(request, caller, (state, tx) => {
    id: SlotId = (oven, run, slot)
    (by, amendment) = (access.inspector(tx), sent.amendment.value)
    if not state.lots.has(amendment.lot) { names.check_new("lot", amendment.lot) }
    record = state.correct(by, id, sent.version, amendment, tx.now)
    http.json_of(200, slot_view(id, record))
  })
}

data RunCorrection is Json { slots: List<SlotNumber>, labels: format.Flat<Labels> }
data CorrectedSlots is Json { slots: List<SlotView> }

// All of the listed slots are corrected, or none are.
fn correct_several(
  caller: SignedIn<Text>,
  request: Request,
  oven: Name,
  run: Name,
  sent: RunCorrection,
) -> Response {
  // What's corrected is what was sent, under the path's oven and run.
  claim before relabel_slots(_, _, saved_oven, saved_run, listed, given, _) {
    saved_oven == oven
      and saved_run == run
      and is_permutation(listed, sent.slots)
      and given == sent.labels.value
  }

  (numbers, labels) = (sent.slots.sorted(), sent.labels.value)
  error.check(not numbers.is_empty(), "no slot is listed")
  error.check(labels.lot is not none or labels.rebake is not none, "give lot, rebake or both")

  database.write(request, caller, (state, tx) => {
    by = access.inspector(tx)
    if labels.lot is some(lot) and not state.lots.has(lot) { names.check_new("lot", lot) }
    slots = relabel_slots(edit state, by, oven, run, numbers, labels, tx.now)
    http.json_of(200, CorrectedSlots { slots })
  })
}

fn relabel_slots(
  edit state: State,
  by: Inspector,
  oven: Name,
  run: Name,
  numbers: [SlotNumber],
  labels: Labels,
  now: Moment,
) -> List<SlotView> {
  claim succeeds
    == (numbers.all_distinct(slot => slot) and every slot in numbers {
      (old state.slots).row((oven, run, slot)) is some(was)
        and not was.is_overwritten_unseen(by.person, labels)
    })

  claim if succeeds {
    every slot in numbers {
      (old state.slots).row((oven, run, slot)) is some(was)
        and state.slots.row((oven, run, slot)) is some(record)
        and record.is_relabeling_of(was, by.person, labels, now)
    }
  }

  claim every id: SlotId {
    (id.0 == oven and id.1 == run and numbers.any(slot => slot == id.2))
      or state.slots.row(id) == (old state.slots).row(id)
  }

  claim if succeeds { state.has_revised_lots(old state) }

  check_listed_once(numbers)
  for slot in numbers {
    if not state.slots.has((oven, run, slot)) { fail error.not_found("slot {slot} has no record") }
  }

  var views = List<SlotView>()
  for done, slot in numbers {
    // The rules compare the end of the change with its start, so this has to span every slot so
    // far.
    invariant state.has_revised_lots(old state)
    invariant every i in done..numbers.size {
      state.slots.row((oven, run, numbers[i])) == (old state.slots).row((oven, run, numbers[i]))
    }

    invariant every i in 0..done {
      (old state.slots).row((oven, run, numbers[i])) is some(was)
        and not was.is_overwritten_unseen(by.person, labels)
        and state.slots.row((oven, run, numbers[i])) is some(record)
        and record.is_relabeling_of(was, by.person, labels, now)
    }

    spec earlier = state
    id: SlotId = (oven, run, slot)
    views.push(slot_view(id, state.relabel(by, id, labels, now)))
    proof revising_carries_over(old state, earlier, state)
  }

  views
}

data CorrectionView { by: Text, at: Moment, reported: Outcome }

data SlotView {
  oven: Text,
  run: Text,
  slot: Int,
  outcome: format.Flat<Outcome>,
  version: Int,
  reported_at: Moment,
  correction: CorrectionView?,
}

SlotView is Json { writes_null = true }

fn slot_view(id: SlotId, record: SlotRecord) -> SlotView {
  (oven, run, slot) = id
  SlotView {
    oven,
    run,
    slot,
    outcome: format.Flat { value: record.outcome },
    version: record.version,
    reported_at: record.reported_at,
    correction: record.correction.map(last => CorrectionView {
      by: last.by,
      at: last.at,
      reported: last.reported,
    }),
  }
}

data SlotPage { slots: List<SlotView>, next: Text? }
SlotPage is Json { writes_null = true }

fn list_run(
  _: SignedIn<Text>,
  request: Request,
  oven: Name,
  run: Name,
  wanted: paging.Wanted,
) -> SlotPage {
  database.read(request, state => {
    page = state.slots.all()
      .under((oven, run))
      .page(wanted.from, wanted.limit, (id, record) => slot_view(id, record))
    SlotPage { slots: page.items, next: page.next }
  })
}

fn list_lot(
  _: SignedIn<Text>,
  request: Request,
  lot: http.WithSlashes,
  wanted: paging.Wanted,
) -> SlotPage {
  database.read(request, state => {
    page = state.slots
      .all_with_key(it => it.lot, lot.text)
      .page(wanted.from, wanted.limit, (id, record) => slot_view(id, record))
    SlotPage { slots: page.items, next: page.next }
  })
}
