// Going from an outing, and what it calls someone afterward.
import ./account
import ./state { State }

// The name by which an outing's rides show this person. It only follows their account's while
// they're in it.
pub fn name_in(db: State, outing_id: Str, person_id: Str) -> Text {
  key = (outing_id, person_id)
  if db.friends.has(key) { return account.name_of(db, person_id) }

  // No name was kept for those who went before this table was added.
  db.parting_names.get(key) else "Former friend"
}

// This does nothing if they've already gone, since they may have changed their name since.
pub fn take_out(edit db: State, outing_id: Str, person_id: Str) {
  key = (outing_id, person_id)
  if not db.friends.has(key) { return }
  if db.has_ridden(outing_id, person_id) {
    db.parting_names.put(key, account.name_of(db, person_id))
  }

  db.friends.remove(key)
}
