// The alarm that says that reports and corrections aren't being saved. It's kept only in memory,
// since it's needed just when nothing can be saved.
import error
import server/http
import ./state { State, database }

// `revision` is the State's when a report or a correction last couldn't be saved. Each one that's
// saved raises the State's, and a retry that adds nothing doesn't, so nothing has to end the alarm.
pub type LastFailure { revision: Int? = none }

pub fn LastFailure.new() -> LastFailure { LastFailure {} }

pub locked port Alarm = LastFailure { raise, is_on_at }

// Two cores may get here in either order.
fn LastFailure.raise(edit self, revision: Int) {
  claim every at: Int { @is_on_at(at) == (at <= revision or (old self).is_on_at(at)) }

  @revision = max(@revision else revision, revision)
}

fn LastFailure.is_on_at(self, revision: Int) -> Bool {
  @revision is some(failed_at) and revision <= failed_at
}

pub fn has_stopped(state: State) -> Bool { Alarm.is_on_at(state.revision) }

// The server calls this for every failure. A `catch` in the handlers wouldn't do, since a request
// that runs out of memory is stopped without reaching it.
pub fn note_failure(request: http.Request, failure: error.Error) {
  if is_report_or_correction(request) and is_failure_to_save(failure) {
    Alarm.raise(database.state().revision)
  }
}

// A failure comes with its request, and not its handler, so the route's pattern is all there is to
// go by. A record belongs to a run, so the routes that write under a run's path are just those that
// change records. A new one has to go there too, or nobody is warned when it can't save.
fn is_report_or_correction(request: http.Request) -> Bool {
  request.may_write() and request.route().starts_with("/ovens/:oven/runs/")
}

// Anyone can get a 5xx from the server's checks, by sending odd HTTP or too many requests, and a
// request that was dropped or canceled says nothing about the store. But no report or correction is
// long enough to need much memory, so one that's stopped for that found it full.
fn is_failure_to_save(failure: error.Error) -> Bool {
  failure.server_kind() is :over_memory
    or (failure.status >= 500 and failure.cause is not :request_check | :not_started | :stopped)
}
