// Compares the server with a plain model, written from SPEC.md, that has no cache and no index.
import json
import server/scenarios { anonymous, kill, start }
import ./plant { controller, log_in, report, slot, with_server }

with scenarios

type OvenName = north | south
type LotName = a | b | c
type Few = Int where 0 <= it <= 1
type Parts = Int where 0 <= it <= 7

data Place { oven: OvenName, run: Few, slot: Few }
data Counts { lot: LotName, good: Parts, scrap: Parts, rework: Parts, uncounted: Few }

// The first step at a place reports it, and later ones correct it.
data Step { place: Place, counts: Counts }

fn Counts.loaded(self) -> Int { @good + @scrap + @rework + @uncounted }

fn expect_board(records: Map<Place, Counts>) {
  board = anonymous().get("/lots")
  expect board.int_at("lots.size") == Set.of(records.values().map(counts => counts.lot)).size
  for lot in LotName.all {
    own = records.values().filter(counts => counts.lot == lot)
    if own.is_empty() { continue }
    runs =
      Set.of(records.filter((_, counts) => counts.lot == lot).keys().map(at => (at.oven, at.run)))
    (loaded, good) = (own.sum(counts => counts.loaded()), own.sum(counts => Int(counts.good)))
    (scrap, rework) = (own.sum(counts => Int(counts.scrap)), own.sum(counts => Int(counts.rework)))
    points = if loaded == 0 { "null" } else { "{good * 10_000 / loaded}" }
    expect board.contains(
      "\"lot\":\"{lot.name}\",\"yield_bp\":{points},\"loaded\":{loaded},\"good\":{good},"
        + "\"scrap\":{scrap},\"rework\":{rework},\"runs\":{runs.size},\"slots\":{own.size},"
    )
  }
}

test "the board matches the model after every step, and after a restart" (steps: [Step; 16]) {
  with_server(() => {
    admin = log_in("admin")
    ovens = OvenName.all.map(oven => controller(admin, oven.name))
    var records = Map<Place, Counts>(), versions = Map<Place, Int>()
    for step in steps {
      Step { place, counts } = step
      Counts { lot, good, scrap, rework, .. } = counts
      if versions.get(place) is some(version) {
        body = json.object()
          .put("version", version)
          .put("lot", lot.name)
          .put("loaded", counts.loaded())
          .put("good", good)
          .put("scrap", scrap)
          .put("rework", rework)
        path = "/ovens/{place.oven.name}/runs/{place.run}/slots/{place.slot}"
        expect admin.put(path, body.finish()).status() == 200
      } else {
        sent = slot(place.slot, lot.name, counts.loaded(), good, scrap, rework)
        expect report(ovens[Int(place.oven)], "{place.run}", [sent]).status() == 201
      }

      records[place] = counts
      versions.increment(place)
      expect_board(records)
    }

    kill()
    start([])
    expect_board(records)
  })
}
