// The terms that claims about the State use, and the lemmas about them. None of this runs.
//
// Two of them say that a lot's revision moves on whenever its records change: `follows` across the
// server's whole history, and `keeps_lot_rules` inside one change. What's tested as each change is
// saved is `has_ended_summary`, which is code, and is kept apart from both.
part of state

pub spec fn State.records_of(self, lot: Str) -> SpecMap<SlotId, SlotRecord> {
  @slots.rows_with(it => it.lot, lot)
}

// The record at `id`, if it's one of this lot's.
pub spec fn State.record_in(self, lot: Text, id: SlotId) -> SlotRecord? {
  if @slots.row(id)?.outcome.lot == lot { @slots.row(id) } else { none }
}

// The slot is on record, as having been reported like this.
spec fn State.has_report(self, oven: Text, run: Text, item: SlotReport) -> Bool {
  @slots.row((oven, run, item.slot)) is some(record) and record.reported() == item.outcome.value
}

// Every record's lot is listed, and no lot has a revision that's still to be given out.
pub spec fn State.is_valid(self) -> Bool {
  is_listed = every id: SlotId {
    if @slots.row(id) is some(record) { @lots.row(record.outcome.lot) is not none }
  }

  is_listed and every lot: Text {
    if @lots.row(lot) is some(row) { row.revision <= @revision }
  }
}

// For any two saved states, however many changes apart: each lot either has a revision that was
// given out after `earlier`, or is just as it was then. The cache of summaries needs this.
pub spec fn State.follows(self, earlier: State) -> Bool {
  @revision >= earlier.revision and every lot: Text {
    if @lots.row(lot) is some(row) and row.revision <= earlier.revision {
      earlier.lots.row(lot) == row
        and every id: SlotId { @record_in(lot, id) == earlier.record_in(lot, id) }
    }
  }
}

// With the last lines of `rules`, these two show that every state that the server is ever in is
// valid, and follows all the ones before it.
pub proof fn new_state_is_valid() { claim State {}.is_valid() }

pub proof fn follows_through(first: State, second: State, third: State) {
  require second.follows(first), third.follows(second)
  claim first.follows(first) and third.follows(first)
}

// A lot and a revision stand for one set of records for good, even if the lot has left the board
// and come back. The cache of summaries relies on that.
pub proof fn revision_fixes_records(earlier: State, later: State, lot: Text) {
  require earlier.is_valid(), later.follows(earlier)
  require earlier.lots.row(lot) is not none, later.lots.row(lot) == earlier.lots.row(lot)
  claim every id: SlotId { later.record_in(lot, id) == earlier.record_in(lot, id) }
}

// For the middle of one change, which began at `before`: what `rules` will ask of the lots when it
// ends, in a form that carries over from one edit to the next. A loop of corrections needs this. It
// says more than `follows`, such as that a lot with no records has gone.
spec fn State.keeps_lot_rules(self, before: State) -> Bool {
  lots_are_right = every lot: Text {
    @was_revised(before.revision, lot)
      or (@lots.row(lot) == before.lots.row(lot)
        and @records_of(lot).size() == before.records_of(lot).size())
  }

  @revision >= before.revision and lots_are_right and every id: SlotId {
    @slots.row(id) == before.slots.row(id)
      or (before.slots.row(id) is some(was)
        and @slots.row(id) is some(now)
        and @was_revised(before.revision, was.outcome.lot)
        and @was_revised(before.revision, now.outcome.lot))
  }
}

// One lot is as `revise` leaves it, if that was called after revision `since`.
spec fn State.was_revised(self, since: Int, lot: Text) -> Bool {
  if @lots.row(lot) is some(row) {
    since < row.revision <= @revision and @records_of(lot).size() > 0
  } else {
    @records_of(lot).size() == 0
  }
}

proof fn lot_rules_carry_over(first: State, second: State, third: State) {
  require second.keeps_lot_rules(first), third.keeps_lot_rules(second)
  claim third.keeps_lot_rules(first)
}
