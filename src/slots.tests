const first_report = Outcome { lot: "A", loaded: 10, good: 9, scrap: 1, rework: 0 }

fn as_reported() -> SlotRecord {
  SlotRecord { outcome: first_report, reported_at: Moment.epoch() }
}

fn SlotRecord.put(self, by: Text, lot: Name, rebake: Bool? = none) -> SlotRecord {
  @with_correction_of_one(
    Person { id: by, name: "{by}'s name" },
    CorrectionOfOne { lot, loaded: 10, good: 5, scrap: 5, rework: 0, rebake },
    Moment.epoch(),
  )
}

test "a record knows who set its lot and its rebake, and who has seen them since" {
  expect as_reported().seen_by() == SeenBy {}
  recounted = as_reported().put("ann", "A", false).put("bo", "A")
  expect recounted.seen_by() == SeenBy {}

  moved = recounted.put("bo", "B")
  expect moved.seen_by() == SeenBy { lot: [:account("bo")] }
  marked = moved.put("ann", "B", true).put("ann", "B")
  expect marked.seen_by()
    == SeenBy { lot: [:account("bo"), :account("ann")], rebake: [:account("ann")] }
  expect marked.put("cy", "A", false).seen_by()
    == SeenBy { lot: [:account("cy")], rebake: [:account("cy")] }
}

fn from_older_data(outcome: Outcome, version: Version) -> SlotRecord {
  correction = LastCorrection { by: "bo", at: Moment.epoch(), reported: first_report }
  SlotRecord { ..as_reported(), outcome, version, correction }
}

test "in the oldest data, the last inspector set whatever may have been corrected" {
  expect from_older_data(Outcome { ..first_report, good: 5 }, 2).seen_by() == SeenBy {}
  expect from_older_data(Outcome { ..first_report, lot: "B" }, 2).seen_by()
    == SeenBy { lot: [:named("bo")] }
  expect from_older_data(Outcome { ..first_report, rebake: true }, 2).seen_by()
    == SeenBy { rebake: [:named("bo")] }
  expect from_older_data(first_report, 3).seen_by()
    == SeenBy { lot: [:named("bo")], rebake: [:named("bo")] }
}

test "in older data, a value that was known to nobody hadn't been set" {
  known_to = KnownTo { rebake: ["ann", "bo"] }
  correction = LastCorrection { by: "bo", at: Moment.epoch(), reported: first_report, known_to }
  record = SlotRecord { ..as_reported(), version: 3, correction }
  expect record.seen_by() == SeenBy { rebake: [:named("ann"), :named("bo")] }
}
