// The routes for lots' summaries, which anyone may see.
import error
import server/http { Anyone, Request, WithSlashes }
import server/verbs { Verbs }
import ./state { database }
import ./summaries { Summary }

pub fn add_routes(edit router: http.Router<Text>) { router.read("GET /lots/:lot*", show) }

fn show(_: Anyone, request: Request, lot: WithSlashes) -> Summary {
  error.found(summaries.current(request, database.state(), lot.text))
}
