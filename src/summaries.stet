// Each lot's summary across all its runs, which is kept until one of its records changes.
import json { Json }
import server/cached
import server/http
import ./paging
import ./slots { Outcome, SlotId, SlotRecord }
import ./state { State }
import ./yields { BasisPoints, Totals }

pub data Summary {
  lot: Text,
  yield_bp: BasisPoints?,
  loaded: Int,
  good: Int,
  scrap: Int,
  rework: Int,
  runs: Int,
  slots: Int,
  revision: Int,
  computed_at: Moment,
}

pub Summary is Json { writes_null = true }

pub data Board { lots: List<Summary>, next: Text? }
pub Board is Json { writes_null = true }

// One page of the lots, with the latest to change first. It's all from one `state`, so a record
// that a correction moves is never shown in two lots.
pub fn board(request: http.Request, state: Frozen<State>, wanted: paging.Wanted) -> Board {
  page =
    state.lots.all_by(it => it.revision).reversed().page(wanted.from, wanted.limit, (lot, _) => lot)
  lots = page.items.map(lot => current(request, state, lot) else panic("the lot is in this state"))
  Board { lots, next: page.next }
}

data Question is Json { lot: Text, revision: Int }

// Returns none if the lot has no records. An entry's key has the lot's revision, so a change ends
// it by committing, and there's no later step that a crash or a race could skip. The revision and
// the records have to come from the same `state`.
pub fn current(request: http.Request, state: Frozen<State>, lot: Str) -> Summary? {
  revision = try state.lots.get(lot)?.revision
  cached.any_answer("lot_summaries", forever, Question { lot, revision }, () => {
    now = Clock.now()
    request.compute(() => summarize(state, lot, revision, now))
  })
}

fn summarize(state: State, lot: Str, revision: Int, now: Moment) -> Summary {
  claim result.loaded == total(state.records_of(lot), outcome => outcome.loaded)
  claim result.good == total(state.records_of(lot), outcome => outcome.good)
  claim result.scrap == total(state.records_of(lot), outcome => outcome.scrap)
  claim result.rework == total(state.records_of(lot), outcome => outcome.rework)
  claim result.slots == state.records_of(lot).size()
  claim result.runs == runs_of(state.records_of(lot)).size()
  claim result.lot == lot and result.revision == revision

  // The records in those totals are all of the lot's, and no others.
  claim every id: SlotId {
    state.records_of(lot).get(id)
      == if state.slots.row(id)?.outcome.lot == lot { state.slots.row(id) } else { none }
  }

  claim (result.yield_bp is none) == (result.loaded == 0)
  claim if result.yield_bp is some(points) { points == result.good * 10_000 / result.loaded }

  // What has been added so far, and the records that are left, make up the whole.
  spec var left = state.records_of(lot)
  var totals = Totals {}, runs = Set<(Text, Text)>(), slots = 0
  for row in state.slots.all_with_key(it => it.lot, lot) {
    invariant every id: SlotId { left.get(id) == _rest.rows_left().get(id) }
    invariant totals.loaded + total(left, outcome => outcome.loaded)
      == total(state.records_of(lot), outcome => outcome.loaded)
    invariant totals.good + total(left, outcome => outcome.good)
      == total(state.records_of(lot), outcome => outcome.good)
    invariant totals.scrap + total(left, outcome => outcome.scrap)
      == total(state.records_of(lot), outcome => outcome.scrap)
    invariant totals.rework + total(left, outcome => outcome.rework)
      == total(state.records_of(lot), outcome => outcome.rework)
    invariant slots + left.size() == state.records_of(lot).size()
    invariant every id: SlotId {
      if state.records_of(lot).has(id) and not left.has(id) { runs.has((id.0, id.1)) }
    }

    invariant every run in runs { runs_of(state.records_of(lot)).has(run) }

    proof taking_one(left, row.key(), outcome => outcome.loaded)
    proof taking_one(left, row.key(), outcome => outcome.good)
    proof taking_one(left, row.key(), outcome => outcome.scrap)
    proof taking_one(left, row.key(), outcome => outcome.rework)
    spec left = left.without(row.key())
    totals = totals.plus(row.value().outcome)
    (oven, run, _) = row.key()
    runs.add((oven, run))
    slots += 1
  }

  Totals { loaded, good, scrap, rework } = totals
  Summary {
    lot,
    yield_bp: totals.yield_bp(),
    loaded,
    good,
    scrap,
    rework,
    runs: runs.size,
    slots,
    revision,
    computed_at: now,
  }
}

// The oven and the run of each record, with none listed twice.
spec fn runs_of(records: SpecMap<SlotId, SlotRecord>) -> SpecSet<(Text, Text)> {
  SpecSet.of(records.keys().map(id => (id.0, id.1)))
}

proof fn taking_one(
  records: SpecMap<SlotId, SlotRecord>,
  id: SlotId,
  count: pure fn(Outcome) -> Int,
) {
  claim if records.get(id) is some(record) {
    total(records, count) == total(records.without(id), count) + count(record.outcome)
  }
}

spec fn total(records: SpecMap<SlotId, SlotRecord>, count: pure fn(Outcome) -> Int) -> Int {
  records.entry_list().sum(entry => count(entry.value.outcome))
}
