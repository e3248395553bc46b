// An admin's routes for the keys that oven controllers post with. To server/api_keys, each oven is
// a team, so its keys go on working whatever happens to the admin who made them.
import json { Json }
import server/account
import server/api_keys
import server/http { Request, Response, Staff }
import server/members
import server/verbs { Verbs }
import ./names { Name }
import ./state { database, Oven }

pub fn add_routes(edit router: http.Router<Text>) {
  router.with(members.slow, group => group.write("POST /ovens/:oven/keys", add_key))
}

// A key outlasts the session that makes it, so this takes the admin's password.
data NewKey is Json { password: account.Password, label: Text = "" }

fn add_key(admin: Staff<Text>, request: Request, oven: Name, new: NewKey) -> Response {
  api_keys.create(
    request,
    http.caller_of_staff(admin),
    new.password,
    new.label,
    database,
    password_grace: 0s,
    (state, tx, key) => {
      if not state.ovens.has(oven) { state.ovens.insert(oven, Oven { added_at: tx.now }) }
      http.json_of(201, key)
    },
    rights: :team(oven),
    prefix: "oven_",
  )
}
