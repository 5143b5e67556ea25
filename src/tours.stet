// Tours, on which a pair ride six times without waiting for the host.
import calls
import server/backend { After, Tx, User }
import server/private_rows { Private }
import ../share/itinerary { LaterRide, path_of }
import ./access
import ./courses
import ./game { Course, Game }
import ./rides
import ./state { Ride, State, Tour }

// Returns the tour's id. `parent_id` and `child_id` have those seats on its first ride.
export mutation start(
  _: User,
  outing_id: Text,
  parent_id: Text,
  child_id: Text,
) -> After<NewTour, Text> {
  After(NewTour { outing_id, parent_id, child_id, course: courses.draw(path_of(1)) })
}

data NewTour { outing_id: Text, parent_id: Text, child_id: Text, course: Course }

NewTour is backend.Change {
  fn save(self, user: User, edit db: State, edit tx: Tx) -> Text {
    rides.check_may_pair(db, user, @outing_id, @parent_id, @child_id)
    id = tx.new_id()
    tour = Tour { first_id: @parent_id, second_id: @child_id, ride_ids: [tx.new_id()] }
    begin_latest_ride(edit db, user, (@outing_id, id), tour, @course, tx.now)
    id
  }
}

// `number` is the ride that the user is ready for, so a Ready that arrives late, or from an old
// screen, can't be spent on a later one. The course is thrown away unless the ride starts.
export mutation ready(_: User, outing_id: Text, id: Text, number: LaterRide) -> After<Ready, ()> {
  After(Ready { outing_id, id, number, course: courses.draw(path_of(number)) })
}

data Ready { outing_id: Text, id: Text, number: LaterRide, course: Course }

Ready is backend.Change {
  fn save(self, user: User, edit db: State, edit tx: Tx) {
    tour = access.own_tour(db, user, @outing_id, @id)
    check_under_way(tour)
    if @number <= tour.ride_ids.size { return }
    if @number > tour.ride_ids.size + 1 or db.is_under_way(tour.latest_ride_id()) {
      fail calls.invalid("You can be ready for ride {@number} once ride {@number - 1} is over.")
    }

    if tour.ready_id is none {
      db.tours.put((@outing_id, @id), Tour { ..tour, ready_id: user.id })
    } else if not access.is_ready(user, tour) {
      longer = Tour { ..tour, ride_ids: tour.ride_ids + [tx.new_id()], ready_id: none }
      begin_latest_ride(edit db, user, (@outing_id, @id), longer, @course, tx.now)
    }
  }
}

export mutation stop(user: User, edit db: State, outing_id: Text, id: Text) {
  tour = access.tour_to_stop(db, user, outing_id, id)
  check_under_way(tour)

  // This comes first, or calling off its sixth ride would finish it.
  db.tours.put((outing_id, id), Tour { ..tour, ready_id: none, ending: :stopped })
  if db.is_under_way(tour.latest_ride_id()) { rides.call_off(user, edit db, tour.latest_ride_id()) }
}

// Stops the tour, if any, of someone who is going from an outing.
pub fn stop_for(edit db: State, user: User, outing_id: Str, person_id: Str) {
  if db.current_tour(outing_id, person_id) is some(id) { stop(user, edit db, outing_id, id) }
}

fn check_under_way(tour: Tour) {
  if tour.ending is not none { fail calls.invalid("This tour is over.") }
}

// Saves a tour that has just gained a ride's id, and that ride.
fn begin_latest_ride(
  edit db: State,
  user: User,
  key: (Text, Text),
  tour: Tour,
  course: Course,
  started: Moment,
) {
  (outing_id, tour_id) = key
  number = tour.ride_ids.size
  (parent_id, child_id) = tour.seats(number)
  game = Private(outing_id, Game(course))
  ride = Ride { outing_id, parent_id, child_id, path: path_of(number), started, game, tour_id }
  db.tours.put(key, tour)
  rides.begin(edit db, user, tour.latest_ride_id(), ride)
}
