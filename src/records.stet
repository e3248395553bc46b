// The routes that list slot records, and a record's JSON.
import format
import json { Json }
import server/http { Request, SignedIn }
import server/verbs { Verbs }
import ./names { Name }
import ./paging
import ./slots { Outcome, SlotId, SlotRecord }
import ./state { database }

pub fn add_routes(edit router: http.Router<Text>) {
  router.read("GET /ovens/:oven/runs/:run/slots", list_run)
  router.read("GET /lots/:lot*/slots", list_lot)
}

pub data CorrectionView { by: Text, at: Moment, reported: Outcome }

pub data SlotView {
  oven: Text,
  run: Text,
  slot: Int,
  outcome: format.Flat<Outcome>,
  version: Int,
  reported_at: Moment,
  correction: CorrectionView?,
}

pub SlotView is Json { writes_null = true }

pub fn slot_view(id: SlotId, record: SlotRecord) -> SlotView {
  (oven, run, slot) = id
  SlotView {
    oven,
    run,
    slot,
    outcome: format.Flat { value: record.outcome },
    version: record.version,
    reported_at: record.reported_at,
    correction: record.correction.map(last => CorrectionView {
      by: last.by,
      at: last.at,
      reported: last.reported,
    }),
  }
}

data SlotPage { slots: List<SlotView>, next: Text? }
SlotPage is Json { writes_null = true }

fn list_run(
  _: SignedIn<Text>,
  request: Request,
  oven: Name,
  run: Name,
  wanted: paging.Wanted,
) -> SlotPage {
  database.read(request, state => {
    page = state.slots.all()
      .under((oven, run))
      .page(wanted.from, wanted.limit, (id, record) => slot_view(id, record))
    SlotPage { slots: page.items, next: page.next }
  })
}

fn list_lot(
  _: SignedIn<Text>,
  request: Request,
  lot: http.WithSlashes,
  wanted: paging.Wanted,
) -> SlotPage {
  database.read(request, state => {
    page = state.slots
      .all_with_key(it => it.lot, lot.text)
      .page(wanted.from, wanted.limit, (id, record) => slot_view(id, record))
    SlotPage { slots: page.items, next: page.next }
  })
}
