// An admin's routes for the keys that oven controllers post with. To server/api_keys, each oven is
// a team, so its keys go on working whatever happens to the admin who made them.
import json { Json }
import server/account
import server/api_keys
import server/http { Request, Response, Staff }
import server/members
import server/verbs { Verbs }
import ./names { Name }
import ./state { database, Oven }

pub fn add_routes(edit router: http.Router<Text>) {
  router.read("GET /ovens", list)
  router.write("DELETE /ovens/:oven/keys/:id", revoke_key)
  router.with(members.slow, group => group.write("POST /ovens/:oven/keys", add_key))
}

data OvenView { oven: Text, keys: List<api_keys.Key> }
data OvenList is Json { ovens: List<OvenView> }

fn list(_: Staff<Text>, request: Request) -> OvenList {
  ovens = database.read(request, state => state.ovens.all().keys())
  everyone = database.members()
  OvenList {
    ovens: ovens.map(oven => OvenView { oven, keys: api_keys.list(everyone, :team(oven)) }),
  }
}

// A key outlasts the session that makes it, so this takes the admin's password.
data NewKey is Json { password: account.Password, label: Text = "" }

fn add_key(admin: Staff<Text>, request: Request, oven: Str, new: NewKey) -> Response {
  name = names.from_path("oven", oven)
  api_keys.create(
    request,
    http.caller_of_staff(admin),
    new.password,
    new.label,
    database,
    password_grace: 0s,
    (state, tx, key) => {
      if not state.ovens.has(name) {
        names.check_new("oven", name)
        state.ovens.insert(name, Oven { added_at: tx.now })
      }

      http.json_of(201, key)
    },
    rights: :team(name),
    prefix: "oven_",
  )
}

fn revoke_key(admin: Staff<Text>, request: Request, oven: Name, id: Str) -> Response {
  database.write(request, admin, (_, tx) => {
    api_keys.revoke(edit tx, :team(oven), id)
    http.empty(204)
  })
}
