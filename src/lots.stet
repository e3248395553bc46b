// The routes for lots' summaries, which anyone may see.
import error
import server/http { Anyone, Request, WithSlashes }
import server/saved_state
import server/verbs { Verbs }
import ./paging
import ./state { State, database }
import ./summaries { Board, Filter, Summary }

pub fn add_routes(edit router: http.Router<Text>) {
  router.read("GET /lots", list)
  router.read("GET /lots/:lot*", show)
}

fn list(_: Anyone, request: Request, filter: Filter, wanted: paging.Wanted) -> Board {
  claim if succeeds {
    last saved_state.Database<State>.state returned state and every summary in result.lots {
      summaries.is_current(summary, state) and summaries.is_unaltered(summary)
    }
  }

  summaries.board(request, database.state(), filter, wanted)
}

fn show(_: Anyone, request: Request, lot: WithSlashes) -> Summary {
  claim if succeeds {
    last saved_state.Database<State>.state returned state
      and result.lot == lot.text
      and summaries.is_current(result, state)
      and summaries.is_unaltered(result)
  }

  error.found(summaries.current(request, database.state(), lot.text))
}
