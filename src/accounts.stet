// The accounts of inspectors and admins. Nobody signs up by themselves: an admin adds inspectors.
import json { Json }
import logging
import settings
import server/account
import server/http { Anyone, NoLimit, Request, Response, SignedIn, Staff }
import server/members
import server/verbs { Verbs }
import ./access
import ./paging
import ./state { database }

pub fn add_routes(edit router: http.Router<Text>) {
  router.write("POST /logout", log_out)
  router.read("GET /inspectors", list)
  router.write("DELETE /inspectors/:id", remove)

  // These hash a password, so they get a longer time limit.
  router.with(members.slow, group => {
    group.write("POST /login", log_in)
    group.write("POST /password", change_password)
    group.write("POST /inspectors", add)
  })
}

const password_not_applied: LogLine = "ADMIN_PASSWORD isn't applied, since ADMIN_NAME is already an admin. To replace an admin, restart with a new ADMIN_NAME and password, log in with those, and remove the old admin by DELETE /inspectors/:id"

// Adds the admin whom the settings name, unless that name has been used before. Call it before
// serving, while nothing else can change the accounts.
pub fn add_admin_from_settings() {
  everyone = database.members()
  if settings.text("ADMIN_NAME") is some(name)
      and everyone.by_name(name) is some(member)
      and member.role >= access.admin_role {
    if settings.has("ADMIN_PASSWORD") { logging.warn(password_not_applied) }

    // server/members would log that there's no such admin, since they don't have the next role.
    return
  }

  role = access.role_for_new_admin(everyone.list().items)
  members.add_admin_from_env("ADMIN_NAME", "ADMIN_PASSWORD", database, role)
}

// server/members limits guessing itself.
fn log_in(_: Anyone<NoLimit>, request: Request) -> Response {
  members.log_in_by_name(request, database)
}

fn log_out(caller: SignedIn<Text>, request: Request) -> Response {
  members.log_out(request, caller, database)
}

data PasswordChange is Json { password: account.Password, new_password: account.Password }

fn change_password(caller: SignedIn<Text>, request: Request, change: PasswordChange) -> Response {
  members.new_password(
    request,
    caller,
    change.password,
    change.new_password,
    database,
    (_, member) => member.to_response(),
  )
}

data NewInspector is Json { name: Text, password: Text }

fn add(admin: Staff<Text>, request: Request, new: NewInspector) -> Response {
  password = members.hash_password(new.password, database)
  database.write(request, admin, (_, tx) => {
    members.add_account(edit tx, new.name, password, database).to_member().to_response(201)
  })
}

data InspectorPage { inspectors: List<members.Member>, next: Text? }
InspectorPage is Json { writes_null = true }

fn list(_: Staff<Text>, wanted: paging.Wanted) -> InspectorPage {
  page = database.members().list(wanted.from, wanted.limit)
  InspectorPage { inspectors: page.items, next: page.next }
}

fn remove(admin: Staff<Text>, request: Request, id: Str) -> Response {
  database.write(request, admin, (_, tx) => {
    members.remove_account(edit tx, id, members.as_staff(admin), database)
    http.empty(204)
  })
}
