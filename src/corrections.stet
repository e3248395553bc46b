// The routes by which an inspector corrects one slot's record, or several of a run's.
import error
import format
import json { Json }
import server/http { Request, Response, SignedIn }
import server/verbs { Verbs }
import ./access { Inspector }
import ./names { Name }
import ./records { SlotView, slot_view }
import ./slots {
  CorrectionOfOne, CorrectionOfSeveral, SlotId, SlotNumber, Version, check_listed_once,
}
import ./state { State, database, lot_rules_carry_over }

pub fn add_routes(edit router: http.Router<Text>) {
  router.write("PUT /ovens/:oven/runs/:run/slots/:slot", correct_one)

  // This has room for the numbers of all the slots in the longest report, and time to correct them.
  router.with(
    http.Options { max_body: 128 << 10, cpu: 10s },
    group => group.write("POST /ovens/:oven/runs/:run/corrections", correct_several),
  )
}

// `version` is that of the record that the inspector saw.
data CorrectOneBody is Json { version: Version, correction: format.Flat<CorrectionOfOne> }

fn correct_one(
  caller: SignedIn<Text>,
  request: Request,
  oven: Name,
  run: Name,
  slot: SlotNumber,
  sent: CorrectOneBody,
) -> Response {
  // The version that's checked is the one that the inspector saw, and not just the latest.
  claim before State.correct_one(_, _, id, seen, correction, _) {
    id == (oven, run, slot) and seen == sent.version and correction == sent.correction.value
  }

  database.write(request, caller, (state, tx) => {
    id: SlotId = (oven, run, slot)
    (by, correction) = (access.inspector(tx), sent.correction.value)
    if not state.lots.has(correction.lot) { names.check_new("lot", correction.lot) }
    record = state.correct_one(by, id, sent.version, correction, tx.now)
    http.json_of(200, slot_view(id, record))
  })
}

data CorrectSeveralBody is Json {
  slots: List<SlotNumber>,
  correction: format.Flat<CorrectionOfSeveral>,
}

data CorrectSeveralReply is Json { slots: List<SlotView> }

// All of the listed slots are corrected, or none are.
fn correct_several(
  caller: SignedIn<Text>,
  request: Request,
  oven: Name,
  run: Name,
  sent: CorrectSeveralBody,
) -> Response {
  // What's corrected is what was sent, under the path's oven and run.
  claim before correct_each_of_several(_, _, saved_oven, saved_run, listed, given, _) {
    saved_oven == oven
      and saved_run == run
      and is_permutation(listed, sent.slots)
      and given == sent.correction.value
  }

  (numbers, correction) = (sent.slots.sorted(), sent.correction.value)
  error.check(not numbers.is_empty(), "no slot is listed")
  error.check(
    correction.lot is not none or correction.rebake is not none,
    "give lot, rebake or both",
  )

  database.write(request, caller, (state, tx) => {
    by = access.inspector(tx)
    if correction.lot is some(lot) and not state.lots.has(lot) { names.check_new("lot", lot) }
    slots = correct_each_of_several(edit state, by, oven, run, numbers, correction, tx.now)
    http.json_of(200, CorrectSeveralReply { slots })
  })
}

fn correct_each_of_several(
  edit state: State,
  by: Inspector,
  oven: Name,
  run: Name,
  numbers: [SlotNumber],
  correction: CorrectionOfSeveral,
  now: Moment,
) -> List<SlotView> {
  claim succeeds
    == (numbers.all_distinct(slot => slot) and every slot in numbers {
      (old state.slots).row((oven, run, slot)) is some(was)
        and not was.is_overwritten_unseen(by.person, correction)
    })

  claim if succeeds {
    every slot in numbers {
      (old state.slots).row((oven, run, slot)) is some(was)
        and state.slots.row((oven, run, slot)) is some(record)
        and record.is_result_of_several(was, by.person, correction, now)
    }
  }

  claim every id: SlotId {
    (id.0 == oven and id.1 == run and numbers.any(slot => slot == id.2))
      or state.slots.row(id) == (old state.slots).row(id)
  }

  claim if succeeds { state.keeps_lot_rules(old state) }

  check_listed_once(numbers)
  for slot in numbers {
    if not state.slots.has((oven, run, slot)) { fail error.not_found("slot {slot} has no record") }
  }

  var views = List<SlotView>()
  for done, slot in numbers {
    // The rules compare the end of the change with its start, so this has to span every slot so
    // far.
    invariant state.keeps_lot_rules(old state)
    invariant every i in done..numbers.size {
      state.slots.row((oven, run, numbers[i])) == (old state.slots).row((oven, run, numbers[i]))
    }

    invariant every i in 0..done {
      (old state.slots).row((oven, run, numbers[i])) is some(was)
        and not was.is_overwritten_unseen(by.person, correction)
        and state.slots.row((oven, run, numbers[i])) is some(record)
        and record.is_result_of_several(was, by.person, correction, now)
    }

    spec earlier = state
    id: SlotId = (oven, run, slot)
    views.push(slot_view(id, state.correct_one_of_several(by, id, correction, now)))
    proof lot_rules_carry_over(old state, earlier, state)
  }

  views
}
