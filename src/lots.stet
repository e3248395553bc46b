// The routes for lots' summaries, which anyone may see.
import error
import server/http { Anyone, Request, WithSlashes }
import server/verbs { Verbs }
import ./paging
import ./state { database }
import ./summaries { Board, Summary }

pub fn add_routes(edit router: http.Router<Text>) {
  router.read("GET /lots", list)
  router.read("GET /lots/:lot*", show)
}

fn list(_: Anyone, request: Request, wanted: paging.Wanted) -> Board {
  summaries.board(request, database.state(), wanted)
}

fn show(_: Anyone, request: Request, lot: WithSlashes) -> Summary {
  error.found(summaries.current(request, database.state(), lot.text))
}
