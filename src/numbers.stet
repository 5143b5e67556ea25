// The number that each friend has in an outing. Names are free, so two may look alike.
import server/rules
import ./state { database, Membership, State }

spec fn is_taken(db: State, outing_id: Str, number: Int) -> Bool {
  any person_id: Text { db.friends.row((outing_id, person_id))?.number == number }
}

pub spec fn is_lowest_free(db: State, outing_id: Str, number: Int) -> Bool {
  number >= 1
    and not is_taken(db, outing_id, number)
    and every lower in 1..number { is_taken(db, outing_id, lower) }
}

pub fn lowest_free(db: State, outing_id: Str) -> Int {
  claim is_lowest_free(db, outing_id, result)

  var number = 1
  while db.friends.find(it => it.number, (outing_id, number)) is not none { number += 1 }
  number
}

// ## Outings that were saved before there were numbers

// The server does this before it serves. An outing is numbered whole or not at all, so a start
// that's cut short leaves the rest to the next.
pub fn give_out_missing() {
  outing_ids = unnumbered_outings(database.state())
  for batch in outing_ids.chunks(500) {
    database.change(rules.no_caller(), (db, tx) => {
      tx.allow_when_full()  // or a full server couldn't start, even to have something deleted
      for id in batch { number_by_arrival(edit db, id) }
    })
  }
}

fn unnumbered_outings(db: State) -> List<Text> {
  db.outings.all().keys().filter(id => {
    db.friends.all().under(id).values().any(membership => membership.number is none)
  })
}

// The host is first, even if the clock was put back before a friend joined.
fn number_by_arrival(edit db: State, outing_id: Str) {
  if not db.outings.has(outing_id) { return }
  in_order = db.friends.all().under(outing_id).to_list().sorted_by(((key, membership)) => {
    (not db.is_hosted_by(outing_id, key.1), membership.joined)
  })

  for place, (key, _) in in_order {
    _ = db.friends.update(key, membership => {
      if membership.number is none { membership.number = place + 1 }
    })
  }
}
