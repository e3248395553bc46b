// A server that shows each lot's yield across its oven runs. NOTES.md lists the rules that must
// always hold, and README.md says what keeps each of them.
import cores
import error
import settings
import system
import server/auth
import server/config
import server/http
import server/members
import server/saved_state
import ./access
import ./accounts
import ./corrections
import ./lots
import ./ovens
import ./records
import ./reports
import ./saving
import ./state { State, database }
import ./wall
import ./summaries

// Every route takes its summaries from a state that it read after the request arrived.
claim before summaries.current(_, state, _) inside http.run_route {
  last saved_state.Database<State>.state returned read and identical(read, state)
}

fn add_routes(edit router: http.Router<Text>) {
  accounts.add_routes(edit router)
  ovens.add_routes(edit router)
  records.add_routes(edit router)
  corrections.add_routes(edit router)
  reports.add_routes(edit router)
  lots.add_routes(edit router)
  wall.add_routes(edit router)
  router.health("/healthz", () => not saving.has_stopped(database.state()))
}

fn sign_in(request: http.SignInRequest) -> auth.SignIn<Text> {
  members.identify_caller(request, database.members())
}

fn respond_to_failure(request: http.Request, failure: error.Error) -> http.Response {
  saving.note_failure(request, failure)
  http.coded_errors(request, failure)
}

pub fn main() {
  system.private_file_modes()  // so that this machine's other users can't read what it saves
  host = settings.host("HOST") else "127.0.0.1"
  port = settings.port("PORT") else 8080
  http_config = http.Config {
    max_body: 65_536,
    staff_role: access.admin_role,
    logged_params: ["oven", "run", "slot", "id"],
    // A browser or a proxy mustn't show a summary again after it has changed.
    response_headers: [("cache-control", "no-store")],
  }

  // Check the settings first, since opening the data may upgrade it, and that can't be undone.
  http_config.validate(host)
  with saved_state.Store = database.open(), saving.Alarm = saving.LastFailure.new() {
    accounts.add_admin_from_settings()
    cores.each(config.core_count(port), _ => {
      http.serve(
        host,
        port,
        http_config,
        sign_in,
        respond_to_failure,
        add_routes,
        store: database.upkeep(),
      )
    })
  }
}
