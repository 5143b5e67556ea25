// Outings, which are the groups of friends that a host pairs up.
import server/backend { Tx, User }
import ./access
import ./state { Outing, State }

pub type OutingName = state.OutingName

pub data OutingCard { key id: Text, name: Text }

export query mine(user: User, db: State) -> List<OutingCard> {
  access.outing_ids(db, user)
    .filter_map(id => OutingCard { id, name: (try db.outings.get(id)).name })
}

export mutation start(user: User, edit db: State, edit tx: Tx, name: OutingName) -> Text {
  id = tx.new_id()
  db.outings.insert(id, Outing { name, host_id: user.id })
  id
}
