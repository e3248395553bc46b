// How a record saves who has seen its corrections, in today's format and two older ones. The rule
// in seen.stet gets a SeenBy from any of them, and doesn't need to know which it was.
part of slots

// An inspector who has seen a correction. The older formats have only a name, which stands for
// whoever has that name now. It's saved again in today's format, until a correction sets the value.
pub type Witness = account(id: Text) | named(Text)

fn Witness.of(person: Person) -> Witness { :account(person.id) }

fn Witness.stands_for(self, person: Person) -> Bool {
  match self {
    :account(id) => id == person.id
    :named(name) => name == person.name
  }
}

pub fn SlotRecord.seen_by(self) -> SeenBy {
  last = @correction else return SeenBy {}
  if last.seen_by is some(seen_by) { return seen_by }
  if last.known_to is some(known_to) { return known_to.to_seen_by() }
  @infer_seen_by(last)
}

// What was saved before inspectors were told apart by account.
pub data KnownTo { lot: List<Text> = [], rebake: List<Text> = [] }

fn KnownTo.to_seen_by(self) -> SeenBy {
  SeenBy { lot: named_witnesses(@lot), rebake: named_witnesses(@rebake) }
}

// That format had no way to say "seen by nobody", and an empty list meant "never set".
fn named_witnesses(names: [Text]) -> List<Witness>? {
  if names.is_empty() { none } else { names.map(name => Witness.named(name)) }
}

// Before several slots could be corrected, nothing was saved about this, but the last inspector had
// seen the whole record. If there were others before them, a value that matches the report may have
// been changed and put back.
fn SlotRecord.infer_seen_by(self, last: LastCorrection) -> SeenBy {
  had_others = @version > 2
  SeenBy {
    lot: if had_others or @outcome.lot != last.reported.lot { [:named(last.by)] } else { none },
    rebake: if had_others or @outcome.rebake != last.reported.rebake {
      [:named(last.by)]
    } else {
      none
    },
  }
}
