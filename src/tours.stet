// Tours, on which a pair ride six times without waiting for the host.
import calls
import server/backend { After, Tx, User }
import server/private_rows { Private }
import ../share/itinerary { LaterRide, path_of }
import ./access
import ./courses
import ./game { Course, Game }
import ./rides
import ./state { Ride, State, Tour }

// Returns the tour's id. `parent_id` and `child_id` have those seats on its first ride.
export mutation start(
  _: User,
  outing_id: Text,
  parent_id: Text,
  child_id: Text,
) -> After<NewTour, Text> {
  After(NewTour { outing_id, parent_id, child_id, course: courses.draw(path_of(1)) })
}

data NewTour { outing_id: Text, parent_id: Text, child_id: Text, course: Course }

NewTour is backend.Change {
  fn save(self, user: User, edit db: State, edit tx: Tx) -> Text {
    // The tour is the one that the host asked for, and begins on the course that was drawn for it.
    claim if succeeds {
      db.tours.row((@outing_id, result)) is some(saved)
        and saved.first_id == @parent_id
        and saved.second_id == @child_id
        and db.rides.row(saved.ride_ids[0])?.true_game().course == @course
    }

    rides.check_may_pair(db, user, @outing_id, @parent_id, @child_id)
    id = tx.new_id()
    tour = Tour { first_id: @parent_id, second_id: @child_id, ride_ids: [tx.new_id()] }
    db.tours.insert((@outing_id, id), tour)
    begin_latest_ride(edit db, user, (@outing_id, id), tour, @course, tx.now)
    id
  }
}

// `number` is the ride that the user is ready for, so a Ready that arrives late, or from an old
// screen, can't be spent on a later one. The course is thrown away unless the ride starts.
export mutation ready(_: User, outing_id: Text, id: Text, number: LaterRide) -> After<Ready, ()> {
  After(Ready { outing_id, id, number, course: courses.draw(path_of(number)) })
}

data Ready { outing_id: Text, id: Text, number: LaterRide, course: Course }

Ready is backend.Change {
  fn save(self, user: User, edit db: State, edit tx: Tx) {
    // Only its riders are heard. One Ready is only noted, and the other rider's starts the ride,
    // unless that's refused for the host's limit.
    spec key = (@outing_id, @id)
    spec was = (old db).tours.row(key)
    spec is_on_it =
      (old db).is_in(user.id, @outing_id) and (old db).is_touring(user.id, @outing_id, @id)
    claim if succeeds { is_on_it }
    claim if is_on_it and was is some(tour) {
      if @number <= tour.ride_ids.size {
        succeeds and identical(db, old db)
      } else if @number > tour.ride_ids.size + 1 or (old db).is_under_way(tour.latest_ride_id()) {
        fails
      } else if tour.ready_id == user.id {
        succeeds and identical(db, old db)
      } else if tour.ready_id is none {
        succeeds
          and db.tours.row(key) == Tour { ..tour, ready_id: user.id }
          and identical(db.rides, (old db).rides)
      } else {
        fails
          or (db.tours.row(key) is some(now)
            and now.ride_ids.size == @number
            and db.rides.row(now.latest_ride_id())?.true_game().course == @course)
      }
    }

    tour = access.own_tour(db, user, @outing_id, @id)
    check_under_way(tour)
    if @number <= tour.ride_ids.size { return }
    if @number > tour.ride_ids.size + 1 or db.is_under_way(tour.latest_ride_id()) {
      fail calls.invalid("You can be ready for ride {@number} once ride {@number - 1} is over.")
    }

    if tour.ready_id is none {
      db.tours.put((@outing_id, @id), Tour { ..tour, ready_id: user.id })
    } else if not access.is_ready(user, tour) {
      if not db.friends.has((@outing_id, tour.partner_of(user.id))) { panic("going stops a tour") }
      longer = Tour { ..tour, ride_ids: tour.ride_ids + [tx.new_id()], ready_id: none }
      db.tours.put((@outing_id, @id), longer)
      begin_latest_ride(edit db, user, (@outing_id, @id), longer, @course, tx.now)
    }
  }
}

export mutation stop(user: User, edit db: State, outing_id: Text, id: Text) {
  claim succeeds
    == ((old db).is_in(user.id, outing_id)
      and (old db).tours.row((outing_id, id)) is some(was)
      and was.ending is none
      and (user.id == was.first_id
        or user.id == was.second_id
        or (old db).outings.row(outing_id)?.host_id == user.id))
  claim if succeeds {
    db.tours.row((outing_id, id))?.ending == some(:stopped)
      and db.tours.differs_only_at((old db).tours, (outing_id, id))
  }

  tour = access.tour_to_stop(db, user, outing_id, id)
  check_under_way(tour)

  // This comes first, or calling off its sixth ride would finish it.
  db.tours.put((outing_id, id), Tour { ..tour, ready_id: none, ending: :stopped })
  ride_id = tour.latest_ride_id()

  // The store's rules see to this, but a proof starts from any rows at all.
  is_its_own = db.rides.get(ride_id) is some(ride)
    and ride.outing_id == outing_id
    and ride.tour_id == id
    and tour.has_riders_of(ride)
  if not is_its_own { panic("a tour's rides were made for it") }
  if db.is_under_way(ride_id) { rides.call_off(user, edit db, ride_id) }
}

// Stops the tour, if any, of someone who is going from an outing.
pub fn stop_for(edit db: State, user: User, outing_id: Str, person_id: Str) {
  if db.current_tour(outing_id, person_id) is some(id) { stop(user, edit db, outing_id, id) }
}

fn check_under_way(tour: Tour) {
  if tour.ending is not none { fail calls.invalid("This tour is over.") }
}

// Saves the ride whose id this tour has just gained.
fn begin_latest_ride(
  edit db: State,
  user: User,
  key: (Text, Text),
  tour: Tour,
  course: Course,
  started: Moment,
) {
  (outing_id, tour_id) = key
  number = tour.ride_ids.size
  (parent_id, child_id) = tour.seats(number)
  game = Private(outing_id, Game(course))
  ride = Ride { outing_id, parent_id, child_id, path: path_of(number), started, game, tour_id }
  prove ride.true_game() == Game(course)
  rides.begin(edit db, user, tour.latest_ride_id(), ride)
}
