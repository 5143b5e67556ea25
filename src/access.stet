// Who may see and do what. Queries and mutations get their rows from these functions, and don't
// test the user themselves.
import server/backend { User }
import ./state { State }

// The ids of the user's outings, newest first.
pub fn outing_ids(db: State, user: User) -> List<Text> {
  db.outings.all().reversed().keys().filter(id => db.outings.get(id)?.host_id == user.id)
}
