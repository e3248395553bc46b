// The terms and lemmas behind the claims in summaries.stet.
part of summaries

// The sums over a lot's records. The proofs speak of every Sum at once, so a new one needs its line
// in `amount_in` and in `held_in`, and no invariant or step of its own.
type Sum = loaded | good | scrap | rework | started | rebaked | first_pass_good

// What one record should add to a sum. This is kept apart from `Totals.plus`, which it checks.
spec fn amount_in(outcome: Outcome, sum: Sum) -> Int {
  match sum {
    :loaded => outcome.loaded
    :good => outcome.good
    :scrap => outcome.scrap
    :rework => outcome.rework
    :started => if outcome.rebake { 0 } else { outcome.loaded }
    :rebaked => if outcome.rebake { outcome.loaded } else { 0 }
    :first_pass_good => if outcome.rebake { 0 } else { outcome.good }
  }
}

// Where the code keeps a sum.
spec fn held_in(totals: Totals, sum: Sum) -> Int {
  match sum {
    :loaded => totals.loaded
    :good => totals.good
    :scrap => totals.scrap
    :rework => totals.rework
    :started => totals.started
    :rebaked => totals.loaded - totals.started
    :first_pass_good => totals.first_pass_good
  }
}

spec fn total(records: SpecMap<SlotId, SlotRecord>, sum: Sum) -> Int {
  records.entry_list().sum(entry => amount_in(entry.value.outcome, sum))
}

// The oven and the run of each record, with none listed twice.
spec fn runs_of(records: SpecMap<SlotId, SlotRecord>) -> SpecSet<(Text, Text)> {
  SpecSet.of(records.keys().map(id => (id.0, id.1)))
}

// What has been added so far, and the records that are left, make up the whole.
spec fn is_tally_so_far(
  totals: Totals,
  runs: Set<(Text, Text)>,
  slots: Int,
  records: SpecMap<SlotId, SlotRecord>,
  left: SpecMap<SlotId, SlotRecord>,
) -> Bool {
  sums_add_up = every sum: Sum {
    held_in(totals, sum) + total(left, sum) == total(records, sum)
  }

  has_every_run = every id: SlotId {
    if records.has(id) and not left.has(id) { runs.has((id.0, id.1)) }
  }

  has_no_other_run = every run in runs { runs_of(records).has(run) }
  sums_add_up and has_every_run and has_no_other_run and slots + left.size() == records.size()
}

proof fn taking_one(records: SpecMap<SlotId, SlotRecord>, id: SlotId) {
  claim every sum: Sum {
    if records.get(id) is some(record) {
      total(records, sum) == total(records.without(id), sum) + amount_in(record.outcome, sum)
    }
  }
}

// A summary stays right for as long as its lot has the same revision.
proof fn carries_over(summary: Summary, source: State, state: State) {
  spec applies = summary.is_of(source)
    and share_history(source, state)
    and state.lots.row(summary.lot)?.revision == summary.revision
  claim if applies { summary.is_of(state) }

  if not applies { return }
  if state.follows(source) {
    revision_fixes_records(source, state, summary.lot)
  } else {
    revision_fixes_records(state, source, summary.lot)
  }

  (was, now) = (source.records_of(summary.lot), state.records_of(summary.lot))
  same_totals(was, now)
  prove was.size() == now.size()
  same_runs(was, now)
}

// These don't depend on the order of the records.
proof fn same_totals(a: SpecMap<SlotId, SlotRecord>, b: SpecMap<SlotId, SlotRecord>) {
  require every id: SlotId { a.get(id) == b.get(id) }
  claim every sum: Sum { total(a, sum) == total(b, sum) }
  decreases a.size()

  if a.keys().first() is some(id) { same_totals(a.without(id), b.without(id)) }
}

proof fn same_runs(a: SpecMap<SlotId, SlotRecord>, b: SpecMap<SlotId, SlotRecord>) {
  require every id: SlotId { a.get(id) == b.get(id) }
  claim runs_of(a).size() == runs_of(b).size()

  prove every id in a.keys() { b.has(id) and runs_of(b).has((id.0, id.1)) }
  prove every id in b.keys() { a.has(id) and runs_of(a).has((id.0, id.1)) }
  prove every run: (Text, Text) { runs_of(a).has(run) == runs_of(b).has(run) }
}
