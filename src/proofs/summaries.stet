// The lemmas behind the claims in summaries.stet.
part of summaries

proof fn taking_one(
  records: SpecMap<SlotId, SlotRecord>,
  id: SlotId,
  count: pure fn(Outcome) -> Int,
) {
  claim if records.get(id) is some(record) {
    total(records, count) == total(records.without(id), count) + count(record.outcome)
  }
}

// A summary stays right for as long as its lot has the same revision.
proof fn carries_over(summary: Summary, source: State, state: State) {
  spec applies = summary.is_of(source)
    and share_history(source, state)
    and state.lots.row(summary.lot)?.revision == summary.revision
  claim if applies { summary.is_of(state) }

  if not applies { return }
  if state.follows(source) {
    revision_fixes_records(source, state, summary.lot)
  } else {
    revision_fixes_records(state, source, summary.lot)
  }

  (was, now) = (source.records_of(summary.lot), state.records_of(summary.lot))
  same_totals(was, now, outcome => outcome.loaded)
  same_totals(was, now, outcome => outcome.good)
  same_totals(was, now, outcome => outcome.scrap)
  same_totals(was, now, outcome => outcome.rework)
  same_totals(was, now, outcome => started_in(outcome))
  same_totals(was, now, outcome => rebaked_in(outcome))
  same_totals(was, now, outcome => first_pass_in(outcome))
  prove was.size() == now.size()
  same_runs(was, now)
}

// These don't depend on the order of the records.
proof fn same_totals(
  a: SpecMap<SlotId, SlotRecord>,
  b: SpecMap<SlotId, SlotRecord>,
  count: pure fn(Outcome) -> Int,
) {
  require every id: SlotId { a.get(id) == b.get(id) }
  claim total(a, count) == total(b, count)
  decreases a.size()

  if a.keys().first() is some(id) { same_totals(a.without(id), b.without(id), count) }
}

proof fn same_runs(a: SpecMap<SlotId, SlotRecord>, b: SpecMap<SlotId, SlotRecord>) {
  require every id: SlotId { a.get(id) == b.get(id) }
  claim runs_of(a).size() == runs_of(b).size()

  prove every id in a.keys() { b.has(id) and runs_of(b).has((id.0, id.1)) }
  prove every id in b.keys() { a.has(id) and runs_of(a).has((id.0, id.1)) }
  prove every run: (Text, Text) { runs_of(a).has(run) == runs_of(b).has(run) }
}
