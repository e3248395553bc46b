// The route by which an oven's controller reports a run's slots.
import json { Json }
import server/http { Request, Response, SignedIn }
import server/verbs { Verbs }
import ./access
import ./names { Name }
import ./slots { SlotReport, check_listed_once }
import ./state { State, database }

pub fn add_routes(edit router: http.Router<Text>) {
  router.with(
    http.Options { caller_kinds: ["team_key"], max_body: 1 << 20, slow: :finish },
    group => group.write("POST /ovens/:oven/runs/:run/slots", add_report),
  )
}

data ReportBody is Json { slots: List<SlotReport> }

// All of the report's slots are saved, or none are.
fn add_report(
  caller: SignedIn<Text>,
  request: Request,
  oven: Str,
  run: Str,
  sent: ReportBody,
) -> Response {
  // What's saved is what was sent, under the path's oven and run.
  claim before State.report_slot(_, by, saved_run, slot, outcome, _) {
    by.oven == oven
      and saved_run == run
      and sent.slots.any(item => item.slot == slot and item.outcome.value == outcome)
  }

  claim before State.report(_, _, _, items, _) { items == sent.slots }

  (oven_name, run_name) = (names.from_path("oven", oven), names.from_path("run", run))
  check_listed_once(sent.slots.map(item => item.slot))
  database.write(request, caller, (state, tx) => {
    by = access.controller(tx, caller, oven_name)
    check_new_names(state, oven_name, run_name, sent.slots)
    receipt = state.report(by, run_name, sent.slots, tx.now)
    status: u16 = if receipt.added > 0 { 201 } else { 200 }
    http.json_of(status, receipt)
  })
}

// Only a slot that has no record brings in a name, so a retry passes even if its lot is now empty.
fn check_new_names(state: State, oven: Name, run: Name, items: [SlotReport]) {
  claim succeeds == every item in items {
    lot = item.outcome.value.lot
    state.slots.row((oven, run, item.slot)) is not none
      or ((state.slots.count_under((oven, run)) > 0 or names.may_be_new(run))
        and (state.lots.row(lot) is not none or names.may_be_new(lot)))
  }

  if not items.is_empty() and state.slots.count_under((oven, run)) == 0 {
    names.check_new("run", run)
  }

  for index, item in items {
    lot = item.outcome.value.lot
    if not state.lots.has(lot) and not state.slots.has((oven, run, item.slot)) {
      names.check_new("slots[{index}].lot", lot)
    }
  }
}
