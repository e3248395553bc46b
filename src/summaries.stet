// Each lot's summary across all its runs, which is kept until one of its records changes.
part proofs/summaries

import json { Json }
import server/cached
import server/http
import ./paging
import ./slots { Outcome, SlotId, SlotRecord }
import ./state { State, revision_fixes_records }
import ./yields { BasisPoints, Totals }

pub data Summary {
  lot: Text,
  yield_bp: BasisPoints?,
  loaded: Int,
  good: Int,
  scrap: Int,
  rework: Int,
  runs: Int,
  slots: Int,
  started: Int,
  rebaked: Int,
  waiting: Int,
  unmatched: Int,
  first_pass_bp: BasisPoints?,
  final_bp: BasisPoints?,
  revision: Int,
  computed_at: Moment,
}

pub Summary is Json { writes_null = true }

pub data Board { lots: List<Summary>, next: Text? }
pub Board is Json { writes_null = true }

pub type Show = | rework

// Which lots to list. With no `show`, it's all of them.
pub data Filter { show: Show? }
pub Filter is http.Query { null_is_none = false }

fn Filter.admits(self, state: State, lot: Str) -> Bool {
  match @show {
    none => true
    some(:rework) => state.has_open_rework(lot)
  }
}

// The summary has this state's revision of its lot, and the figures of the lot's records there.
pub spec fn Summary.is_of(self, state: State) -> Bool {
  state.lots.row(@lot)?.revision == @revision and @adds_up(state.records_of(@lot))
}

spec fn Summary.adds_up(self, records: SpecMap<SlotId, SlotRecord>) -> Bool {
  @loaded == total(records, :loaded)
    and @good == total(records, :good)
    and @scrap == total(records, :scrap)
    and @rework == total(records, :rework)
    and @slots == records.size()
    and @runs == runs_of(records).size()
    and is_yield(@yield_bp, @good, @loaded)
    and @started == total(records, :started)
    and @rebaked == total(records, :rebaked)
    and @waiting == max(@rework - @rebaked, 0)
    and @unmatched == max(@rebaked - @rework, 0)
    and is_yield(@first_pass_bp, total(records, :first_pass_good), @started)
    and if @unmatched > 0 { @final_bp is none } else { is_yield(@final_bp, @good, @started) }
}

spec fn is_yield(shown: BasisPoints?, good: Int, whole: Int) -> Bool {
  if whole == 0 { shown is none } else { shown is some(points) and points == good * 10_000 / whole }
}

// However often a part is baked, it can't make its lot look larger, or better than perfect, and
// baking it again can't make the lot look worse.
spec fn Summary.counts_parts_once(self) -> Bool {
  (@unmatched > 0 or @good + @scrap + @waiting <= @started)
    and if @final_bp is some(final) {
      @first_pass_bp is some(first_pass)
        and first_pass <= final <= 10_000
        and if final == 10_000 { @scrap == 0 and @waiting == 0 }
    }
}

// The server was in both states, at some time. Either may be first, since a slow request can get a
// summary that a later one worked out.
spec fn share_history(a: State, b: State) -> Bool {
  a.is_valid() and b.is_valid() and (a.follows(b) or b.follows(a))
}

// One page of the lots, with the latest to change first. It's all from one `state`, so a record
// that a correction moves is never shown in two lots, and the filter agrees with the figures.
pub fn board(
  request: http.Request,
  state: Frozen<State>,
  filter: Filter,
  wanted: paging.Wanted,
) -> Board {
  claim before current(_, asked_of, _) { identical(asked_of, state) }
  claim if succeeds {
    every summary in result.lots { is_current(summary, state) and is_unaltered(summary) }
  }

  // A filter may pass over every lot that there is, so other requests get their turns meanwhile.
  page = request.compute(() => {
    state.lots
      .all_by(it => it.revision)
      .reversed().page<Text>(wanted.from, wanted.limit, (lot, _) => {
        if filter.admits(state, lot) { lot } else { none }
      })
  })

  lots = page.items.map(lot => current(request, state, lot) else panic("the lot is in this state"))
  Board { lots, next: page.next }
}

// It's just what `current` returned.
pub spec fn is_unaltered(summary: Summary) -> Bool {
  any current returned found { found == summary }
}

// Whichever of the server's states the summary was worked out from, it's right for this one. That
// says nothing of figures that no state gave, so a claim about what's shown needs `is_unaltered`
// too.
pub spec fn is_current(summary: Summary, state: State) -> Bool {
  state.lots.row(summary.lot)?.revision == summary.revision and every source: State {
    if summary.is_of(source) and share_history(source, state) { summary.is_of(state) }
  }
}

data Question is Json { lot: Text, revision: Int }

// Returns none if the lot has no records. An entry's key has the lot's revision, so a change ends
// it by committing, and there's no later step that a crash or a race could skip.
pub fn current(request: http.Request, state: Frozen<State>, lot: Str) -> Summary? {
  claim if succeeds { (result is none) == (state.lots.row(lot) is none) }
  claim if succeeds and result is some(summary) {
    summary.lot == lot and is_current(summary, state)
  }

  // The cache is asked for this lot at this revision, and is only ever given that summary.
  claim before cached.any_answer<Question, Summary>(_, _, question, _) {
    question.lot == lot and question.revision == state.lots.row(lot)?.revision
  }

  claim if succeeds and result is some(summary) {
    last cached.any_answer<Question, Summary> returned kept and kept == summary
  }

  revision = try state.lots.get(lot)?.revision
  summary = cached.any_answer("lot_summaries", forever, Question { lot, revision }, () => {
    claim if succeeds {
      result.lot == lot and result.revision == revision and result.adds_up(state.records_of(lot))
    }

    claim if succeeds { result.counts_parts_once() }

    now = Clock.now()
    request.compute(() => summarize(state, lot, revision, now))
  })

  if summary.lot != lot or summary.revision != revision { panic("the cache gave another answer") }
  prove every source: State {
    if summary.is_of(source) and share_history(source, state) { summary.is_of(state) }
  } by {
    carries_over(summary, source, state)
  }

  summary
}

fn summarize(state: State, lot: Str, revision: Int, now: Moment) -> Summary {
  claim result.lot == lot and result.revision == revision
  claim result.adds_up(state.records_of(lot))
  claim result.counts_parts_once()

  Tally { totals, runs, slots } = tally(state, lot)
  Totals { loaded, good, scrap, rework, started, .. } = totals
  Summary {
    lot,
    yield_bp: totals.yield_bp(),
    loaded,
    good,
    scrap,
    rework,
    runs,
    slots,
    started,
    rebaked: totals.rebaked(),
    waiting: totals.waiting(),
    unmatched: totals.unmatched(),
    first_pass_bp: totals.first_pass_bp(),
    final_bp: totals.final_bp(),
    revision,
    computed_at: now,
  }
}

data Tally { totals: Totals, runs: Int, slots: Int }

fn tally(state: State, lot: Str) -> Tally {
  spec records = state.records_of(lot)
  claim every sum: Sum { held_in(result.totals, sum) == total(records, sum) }
  claim result.runs == runs_of(records).size() and result.slots == records.size()

  // The records in those totals are all of the lot's, and no others.
  claim every id: SlotId { records.get(id) == state.record_in(lot, id) }

  spec var left = records
  var totals = Totals {}, runs = Set<(Text, Text)>(), slots = 0
  for row in state.slots.all_with_key(it => it.lot, lot) {
    invariant every id: SlotId { left.get(id) == _rest.rows_left().get(id) }
    invariant is_tally_so_far(totals, runs, slots, records, left)

    proof taking_one(left, row.key())
    spec left = left.without(row.key())

    totals = totals.plus(row.value().outcome)
    (oven, run, _) = row.key()
    runs.add((oven, run))
    slots += 1
  }

  prove left.size() == 0
  Tally { totals, runs: runs.size, slots }
}
