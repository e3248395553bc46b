// Each lot's summary across all its runs.
import json { Json }
import ./state { State }
import ./yields { BasisPoints, Totals }

pub data Summary {
  lot: Text,
  yield_bp: BasisPoints?,
  loaded: Int,
  good: Int,
  scrap: Int,
  rework: Int,
  runs: Int,
  slots: Int,
}

pub Summary is Json { writes_null = true }

pub fn summarize(state: State, lot: Str) -> Summary {
  var totals = Totals {}, runs = Set<(Text, Text)>(), slots = 0
  for row in state.slots.all_with_key(it => it.lot, lot) {
    totals = totals.plus(row.value().outcome)
    (oven, run, _) = row.key()
    runs.add((oven, run))
    slots += 1
  }

  Totals { loaded, good, scrap, rework } = totals
  Summary { lot, yield_bp: totals.yield_bp(), loaded, good, scrap, rework, runs: runs.size, slots }
}
