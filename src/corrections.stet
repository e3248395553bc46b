// The routes by which an inspector corrects one slot's record, or several of a run's.
import error
import format
import json { Json }
import server/http { Request, Response, SignedIn }
import server/verbs { Verbs }
import ./access
import ./names { Name }
import ./records { SlotView, slot_view }
import ./slots { CorrectionOfOne, CorrectionOfSeveral, SlotId, SlotNumber, Version }
import ./state { State, database }

pub fn add_routes(edit router: http.Router<Text>) {
  router.write("PUT /ovens/:oven/runs/:run/slots/:slot", correct_one)

  // This has room for the numbers of all the slots in the longest report, and time to correct them.
  router.with(
    http.Options { max_body: 128 << 10, cpu: 10s },
    group => group.write("POST /ovens/:oven/runs/:run/corrections", correct_several),
  )
}

// `version` is that of the record that the inspector saw.
data CorrectOneBody is Json { version: Version, correction: format.Flat<CorrectionOfOne> }

fn correct_one(
  caller: SignedIn<Text>,
  request: Request,
  oven: Name,
  run: Name,
  slot: SlotNumber,
  sent: CorrectOneBody,
) -> Response {
  // The version that's checked is the one that the inspector saw, and not just the latest.
  claim before State.correct_one(_, _, id, seen, correction, _) {
    id == (oven, run, slot) and seen == sent.version and correction == sent.correction.value
  }

  database.write(request, caller, (state, tx) => {
    id: SlotId = (oven, run, slot)
    (by, correction) = (access.inspector(tx), sent.correction.value)
    if not state.lots.has(correction.lot) { names.check_new("lot", correction.lot) }
    record = state.correct_one(by, id, sent.version, correction, tx.now)
    http.json_of(200, slot_view(id, record))
  })
}

data CorrectSeveralBody is Json {
  slots: List<SlotNumber>,
  correction: format.Flat<CorrectionOfSeveral>,
}

data CorrectSeveralReply is Json { slots: List<SlotView> }

// All of the listed slots are corrected, or none are.
fn correct_several(
  caller: SignedIn<Text>,
  request: Request,
  oven: Name,
  run: Name,
  sent: CorrectSeveralBody,
) -> Response {
  // What's corrected is what was sent, under the path's oven and run.
  claim before State.correct_several(_, _, saved_oven, saved_run, listed, given, _) {
    saved_oven == oven
      and saved_run == run
      and is_permutation(listed, sent.slots)
      and given == sent.correction.value
  }

  (numbers, correction) = (sent.slots.sorted(), sent.correction.value)
  error.check(not numbers.is_empty(), "no slot is listed")
  error.check(
    correction.lot is not none or correction.rebake is not none,
    "give lot, rebake or both",
  )

  database.write(request, caller, (state, tx) => {
    by = access.inspector(tx)
    if correction.lot is some(lot) and not state.lots.has(lot) { names.check_new("lot", lot) }
    corrected = state.correct_several(by, oven, run, numbers, correction, tx.now)

    // Each record is freed as its view is made, since the longest request has over 23,000.
    var slots = List<SlotView>()
    for i, record in take corrected { slots.push(slot_view((oven, run, numbers[i]), record)) }
    http.json_of(200, CorrectSeveralReply { slots })
  })
}
