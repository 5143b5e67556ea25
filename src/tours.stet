// Tours, on which a pair ride six times without waiting for the host.
import server/backend { After, Tx, User }
import server/private_rows { Private }
import ../share/itinerary { path_of }
import ./access
import ./courses
import ./game { Course, Game }
import ./rides
import ./state { Ride, State, Tour }

// Returns the tour's id. `parent_id` and `child_id` have those seats on its first ride.
export mutation start(
  _: User,
  outing_id: Text,
  parent_id: Text,
  child_id: Text,
) -> After<NewTour, Text> {
  After(NewTour { outing_id, parent_id, child_id, course: courses.draw(path_of(1)) })
}

data NewTour { outing_id: Text, parent_id: Text, child_id: Text, course: Course }

NewTour is backend.Change {
  fn save(self, user: User, edit db: State, edit tx: Tx) -> Text {
    rides.check_may_pair(db, user, @outing_id, @parent_id, @child_id)
    id = tx.new_id()
    tour = Tour { first_id: @parent_id, second_id: @child_id, ride_ids: [tx.new_id()] }
    db.tours.insert((@outing_id, id), tour)
    rides.begin(
      edit db,
      user,
      tour.latest_ride_id(),
      latest_ride(@outing_id, id, tour, @course, tx.now),
    )
    id
  }
}

fn latest_ride(outing_id: Str, tour_id: Str, tour: Tour, course: Course, started: Moment) -> Ride {
  number = tour.ride_ids.size
  (parent_id, child_id) = tour.seats(number)
  game = Private(outing_id, Game(course))
  Ride { outing_id, parent_id, child_id, path: path_of(number), started, game, tour_id }
}
