// The wall board, which is a page that reads itself again whenever it's told of a change.
import markup
import server/http { Anyone, Request, Response }
import server/page
import server/saved_state
import server/updates
import server/verbs { Verbs }
import ./paging
import ./saving
import ./state { State, database }
import ./summaries { Filter, Summary }

const style: Html = embed "wall_style.html"
const script: Literal = embed "wall.js"

pub fn add_routes(edit router: http.Router<Text>) {
  router.read("GET /", show)
  router.read("GET /wall.js", (_: Anyone) => http.asset("text/javascript; charset=utf-8", script))
  router.stream("GET /events", watch)
}

// An event has no figures in it, so one that's delayed can't bring back an earlier summary.
fn watch(_: Anyone, edit out: http.Stream, request: Request) {
  updates.notify_on_change(request, "", edit out, () => some(database.state().revision))
}

// This goes in <main>, which is the part that an open wall replaces. A wall keeps the style that it
// was opened with, so the class is what makes this stand out on one from before an upgrade.
const not_saving: Html = "<p id='unsaved' class='warning'>Reports aren't being saved, so these figures may be out of date.</p>"

fn show(_: Anyone, request: Request, filter: Filter, wanted: paging.Wanted) -> Response {
  claim before row(summary) {
    last saved_state.Database<State>.state returned state
      and summaries.is_current(summary, state)
      and summaries.is_unaltered(summary)
  }

  state = database.state()
  board = summaries.board(request, state, filter, wanted)
  alarm: Html = if saving.has_stopped(state) { not_saving } else { "" }
  rows = board.lots.map(summary => row(summary))
  title = if filter.show is some(:rework) { "Lots with rework" } else { "Lot yields" }
  footer: Html = if board.next is some(next) {
    older_lots(filter, next, wanted.limit)
  } else if rows.is_empty() {
    "<p>There are no lots to show.</p>"
  } else {
    ""
  }

  page.html(200, """
    <!doctype html>
    <html lang="en">
    <meta charset="utf-8">
    <meta name="viewport" content="width=device-width, initial-scale=1">
    <title>{title}</title>
    {style}
    <script src="/wall.js" defer></script>
    <h1>{title}</h1>
    <p id="offline" role="alert" hidden>The server can't be reached, so the figures are hidden.</p>
    <main>
      {alarm}
      <table>
        <caption>Yields are in basis points.</caption>
        <tr><th>Lot<th>First pass<th>Final<th>Started<th>Good<th>Scrap<th>Rework waiting<th>Runs</tr>
        {rows}
      </table>
      {footer}
    </main>
    </html>
    """)
}

fn older_lots(filter: Filter, from: Str, limit: Int) -> Html {
  match filter.show {
    none => "<p><a href='/?from={from}&amp;limit={limit}'>Older lots</a></p>"
    some(:rework) =>
      "<p><a href='/?from={from}&amp;limit={limit}&amp;show=rework'>Older lots</a></p>"
  }
}

fn row(summary: Summary) -> Html {
  counts = [summary.started, summary.good, summary.scrap, summary.waiting, summary.runs]
  var cells = List<Html>()
  for count in counts { cells.push("<td>{count.with_commas()}</td>") }
  "<tr><th>{summary.lot}</th><td>{first_pass(summary)}</td><td>{final(summary)}</td>{cells}</tr>"
}

const no_yield: Html = "nothing started"

fn first_pass(summary: Summary) -> Html {
  points = summary.first_pass_bp else return no_yield
  "{points}"
}

fn final(summary: Summary) -> Html {
  if summary.unmatched > 0 {
    return "<strong class='warning'>{summary.unmatched.with_commas()} unmatched</strong>"
  }

  points = summary.final_bp else return no_yield
  "<b>{points}</b> <progress max='10000' value='{points}'></progress>"
}
