const first_report = Outcome { lot: "A", loaded: 10, good: 9, scrap: 1, rework: 0 }

fn as_reported() -> SlotRecord {
  SlotRecord { outcome: first_report, reported_at: Moment.epoch() }
}

fn SlotRecord.put(self, by: Text, lot: Name, rebake: Bool? = none) -> SlotRecord {
  @amended(by, Amendment { lot, loaded: 10, good: 5, scrap: 5, rework: 0, rebake }, Moment.epoch())
}

test "a record knows who set its lot and its rebake, and who has seen them since" {
  expect as_reported().known_to() == KnownTo {}
  recounted = as_reported().put("ann", "A", false).put("bo", "A")
  expect recounted.known_to() == KnownTo {}

  moved = recounted.put("bo", "B")
  expect moved.known_to() == KnownTo { lot: ["bo"] }
  marked = moved.put("ann", "B", true).put("ann", "B")
  expect marked.known_to() == KnownTo { lot: ["bo", "ann"], rebake: ["ann"] }
  expect marked.put("cy", "A", false).known_to() == KnownTo { lot: ["cy"], rebake: ["cy"] }
}

fn from_older_data(outcome: Outcome, version: Version) -> SlotRecord {
  correction = Correction { by: "bo", at: Moment.epoch(), reported: first_report }
  SlotRecord { ..as_reported(), outcome, version, correction }
}

test "in older data, the last inspector set whatever may have been corrected" {
  expect from_older_data(Outcome { ..first_report, good: 5 }, 2).known_to() == KnownTo {}
  expect from_older_data(Outcome { ..first_report, lot: "B" }, 2).known_to()
    == KnownTo { lot: ["bo"] }
  expect from_older_data(Outcome { ..first_report, rebake: true }, 2).known_to()
    == KnownTo { rebake: ["bo"] }
  expect from_older_data(first_report, 3).known_to() == KnownTo { lot: ["bo"], rebake: ["bo"] }
}
