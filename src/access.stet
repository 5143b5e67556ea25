// Who may see and do what. Queries and mutations get their rows from these functions, and don't
// test the user themselves.
import calls
import server/backend { User }
import ./invite_codes
import ./state { Outing, State }

// ## Outings

// The ids of the outings that the user is in, newest first.
pub fn outing_ids(db: State, user: User) -> List<Text> {
  db.friends.all_with_key(it => it.person, user.id).keys().map(key => key.0).sorted().reversed()
}

// To a stranger, an outing is the same as one that doesn't exist.
pub fn outing(db: State, user: User, id: Str) -> Outing {
  claim if succeeds { db.friends.has((id, user.id)) }

  if db.friends.has((id, user.id)) and db.outings.get(id) is some(found) { return found }
  fail calls.not_found("This outing has been deleted, or you aren't in it.")
}

pub fn is_host(user: User, found: Outing) -> Bool { found.host_id == user.id }

pub fn hosted_outing(db: State, user: User, id: Str) -> Outing {
  claim if succeeds { result.host_id == user.id }

  found = outing(db, user, id)
  if not is_host(user, found) { fail calls.forbidden("Only the host can do that.") }
  found
}

// The outing that the user is about to leave.
pub fn outing_to_leave(db: State, user: User, id: Str) -> Outing {
  found = outing(db, user, id)
  if is_host(user, found) {
    fail calls.forbidden("The host can't leave, but can delete the outing.")
  }

  found
}

// The host decides who is invited, so nobody else is shown the code.
pub fn invite_code(user: User, found: Outing) -> Text? {
  if is_host(user, found) { found.code } else { none }
}

// Anyone who has an outing's code may see what it's called, and join it.
pub fn outing_by_code(db: State, code: Str) -> (Text, Outing) {
  db.outings.find(it => it.code, invite_codes.key_of(code)) else fail calls.invalid(
    "That code doesn't open any outing. Ask your host for the latest one.",
    field: "code",
  )
}
