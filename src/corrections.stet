// The routes by which an inspector corrects one slot's record, or several of a run's.
import error
import format
import json { Json }
import server/http { Request, Response, SignedIn }
import server/verbs { Verbs }
import ./access { Inspector }
import ./names { Name }
import ./records { SlotView, slot_view }
import ./slots { Amendment, Labels, SlotId, SlotNumber, Version, check_listed_once }
import ./state { State, database, revising_carries_over }

pub fn add_routes(edit router: http.Router<Text>) {
  router.write("PUT /ovens/:oven/runs/:run/slots/:slot", correct)

  // This has room for the numbers of all the slots in the longest report, and time to correct them.
  router.with(
    http.Options { max_body: 128 << 10, cpu: 10s },
    group => group.write("POST /ovens/:oven/runs/:run/corrections", correct_several),
  )
}

// `version` is that of the record that the inspector saw.
data SlotCorrection is Json { version: Version, amendment: format.Flat<Amendment> }

fn correct(
  caller: SignedIn<Text>,
  request: Request,
  oven: Name,
  run: Name,
  slot: SlotNumber,
  sent: SlotCorrection,
) -> Response {
  // The version that's checked is the one that the inspector saw, and not just the latest.
  claim before State.correct(_, _, id, seen, amendment, _) {
    id == (oven, run, slot) and seen == sent.version and amendment == sent.amendment.value
  }

  database.write(request, caller, (state, tx) => {
    id: SlotId = (oven, run, slot)
    (by, amendment) = (access.inspector(tx), sent.amendment.value)
    if not state.lots.has(amendment.lot) { names.check_new("lot", amendment.lot) }
    record = state.correct(by, id, sent.version, amendment, tx.now)
    http.json_of(200, slot_view(id, record))
  })
}

data RunCorrection is Json { slots: List<SlotNumber>, labels: format.Flat<Labels> }
data CorrectedSlots is Json { slots: List<SlotView> }

// All of the listed slots are corrected, or none are.
fn correct_several(
  caller: SignedIn<Text>,
  request: Request,
  oven: Name,
  run: Name,
  sent: RunCorrection,
) -> Response {
  // What's corrected is what was sent, under the path's oven and run.
  claim before relabel_slots(_, _, saved_oven, saved_run, listed, given, _) {
    saved_oven == oven
      and saved_run == run
      and is_permutation(listed, sent.slots)
      and given == sent.labels.value
  }

  (numbers, labels) = (sent.slots.sorted(), sent.labels.value)
  error.check(not numbers.is_empty(), "no slot is listed")
  error.check(labels.lot is not none or labels.rebake is not none, "give lot, rebake or both")

  database.write(request, caller, (state, tx) => {
    by = access.inspector(tx)
    if labels.lot is some(lot) and not state.lots.has(lot) { names.check_new("lot", lot) }
    slots = relabel_slots(edit state, by, oven, run, numbers, labels, tx.now)
    http.json_of(200, CorrectedSlots { slots })
  })
}

fn relabel_slots(
  edit state: State,
  by: Inspector,
  oven: Name,
  run: Name,
  numbers: [SlotNumber],
  labels: Labels,
  now: Moment,
) -> List<SlotView> {
  claim succeeds
    == (numbers.all_distinct(slot => slot) and every slot in numbers {
      (old state.slots).row((oven, run, slot)) is some(was)
        and not was.is_overwritten_unseen(by.person, labels)
    })

  claim if succeeds {
    every slot in numbers {
      (old state.slots).row((oven, run, slot)) is some(was)
        and state.slots.row((oven, run, slot)) is some(record)
        and record.is_relabeling_of(was, by.person, labels, now)
    }
  }

  claim every id: SlotId {
    (id.0 == oven and id.1 == run and numbers.any(slot => slot == id.2))
      or state.slots.row(id) == (old state.slots).row(id)
  }

  claim if succeeds { state.has_revised_lots(old state) }

  check_listed_once(numbers)
  for slot in numbers {
    if not state.slots.has((oven, run, slot)) { fail error.not_found("slot {slot} has no record") }
  }

  var views = List<SlotView>()
  for done, slot in numbers {
    // The rules compare the end of the change with its start, so this has to span every slot so
    // far.
    invariant state.has_revised_lots(old state)
    invariant every i in done..numbers.size {
      state.slots.row((oven, run, numbers[i])) == (old state.slots).row((oven, run, numbers[i]))
    }

    invariant every i in 0..done {
      (old state.slots).row((oven, run, numbers[i])) is some(was)
        and not was.is_overwritten_unseen(by.person, labels)
        and state.slots.row((oven, run, numbers[i])) is some(record)
        and record.is_relabeling_of(was, by.person, labels, now)
    }

    spec earlier = state
    id: SlotId = (oven, run, slot)
    views.push(slot_view(id, state.relabel(by, id, labels, now)))
    proof revising_carries_over(old state, earlier, state)
  }

  views
}
