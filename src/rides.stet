// Listing rides, starting them, saving their progress, which may finish a tour, and calling them
// off.
import calls
import server/backend { After, Tx, User }
import server/private_rows { Private }
import ../share/itinerary { tour_length }
import ../share/names
import ../share/paths { Path }
import ../share/riding { Ending }
import ./access
import ./account
import ./courses
import ./game { Course, Game }
import ./outlook { Outlook }
import ./parting
import ./quotas
import ./sight { Seat }
import ./stars
import ./state { Ride, State, Tour }

// ## Cards and lists

pub data Rider { id: Text, name: Text }

pub fn rider(db: State, outing_id: Str, id: Str) -> Rider {
  Rider { id, name: parting.name_in(db, outing_id, id) }
}

// `seat` is that of the person who asked, and `is_my_turn` says that the ride is waiting for them.
pub data RideCard {
  key id: Text,
  outing_id: Text,
  outing_name: Text,
  parent: Rider,
  child: Rider,
  path: Path,
  started: Moment,
  ridden: Int,
  ending: Ending?,
  stars: Int?,        // once it's over
  outlook: Outlook?,  // until then
  seat: Seat,
  is_my_turn: Bool,
}

pub fn card(db: State, user: User, id: Str) -> RideCard {
  claim succeeds == db.may_watch(user.id, id)
  claim if succeeds { result.id == id and result.is_true_for(db, user.id) }

  ride = access.ride(db, user, id)
  seen = access.sight_of(user, ride)
  proof stars.every_seat_sees_what_is_due(ride.true_game(), ride.true_seat(user.id))
  proof outlook.every_seat_sees_what_is_due(ride.true_game(), ride.true_seat(user.id))
  RideCard {
    id,
    outing_id: ride.outing_id,
    outing_name: access.outing(db, user, ride.outing_id).name,
    parent: rider(db, ride.outing_id, ride.parent_id),
    child: rider(db, ride.outing_id, ride.child_id),
    path: ride.path,
    started: ride.started,
    ridden: seen.steps.size,
    ending: seen.ending,
    stars: stars.of(seen),
    outlook: outlook.of(seen),
    seat: access.seat(user, ride),
    is_my_turn: seen.ending is none and match seen.own {
      :parent(own) => own.choice is none
      :child(own) => own.choice is none
      :onlooker => false
    },
  }
}

// Whether this is their current name while they're in the outing, and otherwise the one that they
// left, if they left one.
pub spec fn Rider.is_well_named(self, db: State, outing_id: Str) -> Bool {
  key = (outing_id, @id)
  name = if db.friends.row(key) is none { db.parting_names.row(key) } else { db.names.row(@id) }
  name is none or name == @name
}

// Whether this person may watch the card's ride, and the card tells them the truth about it.
spec fn RideCard.is_true_for(self, db: State, user_id: Str) -> Bool {
  ride = db.rides.row(@id) else return false
  (game, seat) = (ride.true_game(), ride.true_seat(user_id))
  is_waited_for = match seat {
    :parent => game.sealed is not :grip(_)
    :child => game.sealed is not :move(_)
    :onlooker => false
  }

  db.may_watch(user_id, @id)
    and @outing_id == ride.outing_id
    and @parent.id == ride.parent_id
    and @child.id == ride.child_id
    and @parent.is_well_named(db, @outing_id)
    and @child.is_well_named(db, @outing_id)
    and @path == ride.path
    and @seat == seat
    and @ridden == game.turns.size
    and @ending == game.ending()
    and @stars == stars.due(game)
    and outlook.is_due(@outlook, game, seat)
    and @is_my_turn == (is_waited_for and not game.is_over())
}

// All of an outing's rides, newest first.
export query in_outing(user: User, db: State, outing_id: Text) -> List<RideCard> {
  claim succeeds == db.is_in(user.id, outing_id)
  claim if fails { access.sight_of never called }
  claim if succeeds {
    (every listed in result { listed == card(db, user, listed.id) })
      and (every id: Text {
        result.any(listed => listed.id == id) == (db.rides.row(id)?.outing_id == outing_id)
      })
      and every i in 1..result.size { result[i - 1].id > result[i].id }
  }

  access.ride_ids(db, user, outing_id).map(id => card(db, user, id))
}

// The rides that the user is on now, in any outing.
export query mine(user: User, db: State) -> List<RideCard> {
  claim if succeeds {
    every listed in result {
      listed == card(db, user, listed.id) and db.is_riding(user.id, listed.outing_id, listed.id)
    }
  }

  claim if succeeds {
    every id: Text {
      if db.rides.row(id) is some(ride)
          and db.is_in(user.id, ride.outing_id)
          and db.is_riding(user.id, ride.outing_id, id) {
        result.any(listed => listed.id == id)
      }
    }
  }

  ids = access.outing_ids(db, user).filter_map(outing_id => db.current_ride(outing_id, user.id))
  ids.map(id => card(db, user, id))
}

// ## Starting

// Returns the new ride's id.
export mutation pair(
  _: User,
  outing_id: Text,
  parent_id: Text,
  child_id: Text,
  path: Path,
) -> After<Pairing, Text> {
  After(Pairing { outing_id, parent_id, child_id, path, course: courses.draw(path) })
}

data Pairing { outing_id: Text, parent_id: Text, child_id: Text, path: Path, course: Course }

Pairing is backend.Change {
  fn save(self, user: User, edit db: State, edit tx: Tx) -> Text {
    // The ride is the one that the host asked for, on the course that was drawn for it.
    claim if succeeds {
      db.rides.row(result) is some(ride)
        and ride.outing_id == @outing_id
        and ride.parent_id == @parent_id
        and ride.child_id == @child_id
        and ride.path == @path
        and ride.true_game().course == @course
    }

    Pairing { outing_id, parent_id, child_id, path, course } = self
    check_may_pair(db, user, outing_id, parent_id, child_id)
    id = tx.new_id()
    game = Private(outing_id, Game(course))
    begin(edit db, user, id, Ride { outing_id, parent_id, child_id, path, started: tx.now, game })
    id
  }
}

// For a single ride or for a tour.
pub fn check_may_pair(db: State, user: User, outing_id: Str, parent_id: Str, child_id: Str) {
  _ = access.hosted_outing(db, user, outing_id)
  check_free(db, outing_id, parent_id)
  check_free(db, outing_id, child_id)
  if parent_id == child_id {
    fail calls.invalid("The parent and the child have to be two different people.")
  }
}

fn check_free(db: State, outing_id: Str, person_id: Str) {
  if not db.friends.has((outing_id, person_id)) {
    fail calls.invalid("One of those two isn't in this outing. Choose again.")
  }

  if db.current_tour(outing_id, person_id) is not none {
    fail calls.invalid("{names.shown(account.name_of(db, person_id))} is already on a tour.")
  }

  if db.current_ride(outing_id, person_id) is not none {
    fail calls.invalid("{names.shown(account.name_of(db, person_id))} is already on a ride.")
  }
}

// Saves a new ride, if its host has room for it.
pub fn begin(edit db: State, user: User, id: Str, ride: Ride) {
  db.rides.insert(id, ride)

  // The count includes the new ride, which a refusal undoes.
  outing = access.outing(db, user, ride.outing_id)
  if db.hosted_ride_count(outing.host_id) <= quotas.max_hosted_rides { return }
  limit = quotas.max_hosted_rides.with_commas()
  if access.is_host(user, outing) {
    fail calls.invalid("Your outings can keep up to {limit} rides. Delete an outing to make room.")
  }

  fail calls.invalid(
    "Your host's outings can keep up to {limit} rides. Ask them to delete an outing, and try again."
  )
}

// ## Going on, and calling off

// Saves what has happened on a ride. If that ends a tour's sixth, the tour is finished.
pub fn save_progress(edit db: State, id: Str, ride: Ride) {
  db.rides.put(id, ride)
  key = (ride.outing_id[..], ride.tour_id else return)
  tour = db.tours.get(key) else panic("a tour is only deleted with its rides")
  if not tour.has_riders_of(ride) { panic("a tour's rides have its riders") }
  if tour.ending is none and tour.ride_ids.get(tour_length - 1) == id and not db.is_under_way(id) {
    order = db.finished_tour_count(ride.outing_id) + 1
    db.tours.put(key, Tour { ..tour, ending: :finished(order) })
  }
}

export mutation call_off(user: User, edit db: State, id: Text) {
  claim succeeds
    == ((old db).rides.row(id) is some(ride)
      and (old db).friends.row((ride.outing_id, user.id)) is not none
      and (ride.true_seat(user.id) is not :onlooker
        or (old db).outings.row(ride.outing_id)?.host_id == user.id)
      and not ride.true_game().is_over())
  claim if succeeds { db.rides.row(id)?.true_game().is_called_off == true }

  end_early(edit db, user, id)
}

// Calls off the ride, if any, of someone who is going from an outing.
pub fn call_off_for(edit db: State, user: User, outing_id: Str, person_id: Str) {
  claim if succeeds {
    db.rides.count_by(it => it.under_way, (outing_id, person_id)) == 0
  }

  id = db.current_ride(outing_id, person_id) else return

  // That's their only ride in the index, and it drops out once it's over.
  prove db.rides.count_by(it => it.under_way, (outing_id, person_id)) == 1
  prove db.rides.rows_with(it => it.under_way, (outing_id, person_id)).get(id) is not none
  end_early(edit db, user, id)
  prove db.rides.row(id) is some(ended) and ended.true_game().is_over()
  prove db.rides.rows_with(it => it.under_way, (outing_id, person_id)).get(id) is none
}

fn end_early(edit db: State, user: User, id: Str) {
  save_progress(edit db, id, access.called_off(db, user, access.ride(db, user, id)))
}
