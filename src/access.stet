// Who may do what.
import error
import server/api_keys
import server/http
import server/members
import server/saved_state { Tx }
import ./names { Name }

// The lowest role that an admin has. An inspector's is 0.
pub const admin_role = 1

// server/members lets an admin remove only those whose role is lower, so each new admin gets a role
// above everyone's. The latest admin can't be removed, so no role is given out twice.
pub fn role_for_new_admin(everyone: [members.Member]) -> Int {
  claim result >= admin_role
  claim every member in everyone { member.role < result }

  var role = admin_role
  for member in everyone { role = max(role, member.role + 1) }
  role
}

// The caller used a key of this oven's.
pub check Controller { pub readonly oven: Name }

pub fn controller(tx: Tx, caller: http.SignedIn<Text>, oven: Name) -> Controller {
  claim succeeds == (api_keys.team_of(tx.members, caller) == oven)
  claim if succeeds { result.oven == oven }

  if api_keys.team_of(tx.members, caller) != oven {
    fail error.forbidden("this key belongs to another oven", code: "wrong_oven")
  }

  Controller { oven }
}

// Someone who has an account. A later account may have the same name, but never the same id.
pub data Person { id: Text, name: Text }

// The caller is a person, and not a key. Everyone who has an account may inspect, even an admin.
pub check Inspector { pub readonly person: Person }

pub fn inspector(tx: Tx) -> Inspector {
  claim succeeds == (tx.members.get(tx.user_id) is not none)
  claim if succeeds { result.person.id == tx.user_id }
  claim if succeeds { result.person.name == tx.members.get(tx.user_id)?.name }

  member = tx.members.get(tx.user_id) else fail error.forbidden()
  Inspector { person: Person { id: tx.user_id, name: member.name } }
}
