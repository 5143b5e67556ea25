// How a saved tour may change, for state_rules.stet. These only compare the saved data before and
// after, so they hold whichever mutation made the change.
import ../share/itinerary { path_of, tour_length }
import ./state { Ride, State, Tour }

// Whether a new ride is on no tour, or else is the one ride that its tour has just gained, with the
// seats and the path that come next.
pub fn follows_itinerary(before: State, after: State, id: Str, ride: Ride) -> Bool {
  tour_id = ride.tour_id else return true
  tour = after.tours.get((ride.outing_id, tour_id)) else return false
  number = (before.tours.get((ride.outing_id, tour_id))?.ride_ids.size else 0) + 1
  tour.ride_ids.size == number
    and tour.latest_ride_id() == id
    and tour.seats(number) == (ride.parent_id, ride.child_id)
    and ride.path == path_of(number)
}

// Whether this ride's tour has ended, if the ride is its sixth and is over.
pub fn ends_with_last_ride(after: State, id: Str, ride: Ride) -> Bool {
  tour = after.tours.get((ride.outing_id, ride.tour_id else return true)) else return true
  tour.ride_ids.get(tour_length - 1) != id or after.is_under_way(id) or tour.ending is not none
}

// Whether neither rider of a new ride is on any tour but its own.
pub fn is_on_no_other_tour(after: State, ride: Ride) -> Bool {
  after.current_tour(ride.outing_id, ride.parent_id) == ride.tour_id
    and after.current_tour(ride.outing_id, ride.child_id) == ride.tour_id
}

// Whether both riders of a new tour were free.
pub fn were_free(before: State, outing_id: Str, tour: Tour) -> Bool {
  [tour.first_id[..], tour.second_id[..]].all(id => {
    before.current_tour(outing_id, id) is none and before.current_ride(outing_id, id) is none
  })
}

// A tour is none before it's started, and after it's deleted.
pub fn may_change(
  before: State,
  after: State,
  user_id: Str,
  key: (Text, Text),
  old_tour: Tour?,
  new_tour: Tour?,
) -> Bool {
  now = new_tour else return not after.outings.has(key.0)
  was = old_tour else return is_start(before, after, user_id, key, now)
  was.ending is none and match now.ending {
    none => is_saying_ready(before, after, user_id, key, was, now)
    some(:finished(order)) => now == Tour { ..was, ending: now.ending }
      and now.ride_ids.size == tour_length
      and not after.is_under_way(now.latest_ride_id())
      and order == before.finished_tour_count(key.0) + 1
    some(:stopped) => now == Tour { ..was, ready_id: none, ending: now.ending }
      and (was.has_rider(user_id) or before.is_hosted_by(key.0, user_id))
      and not after.is_under_way(now.latest_ride_id())
  }
}

fn is_start(before: State, after: State, user_id: Str, key: (Text, Text), now: Tour) -> Bool {
  before.is_hosted_by(key.0, user_id)
    and now.ride_ids.size == 1
    and now.ready_id is none
    and now.ending is none
    and has_new_ride(before, after, key, now)
}

// Between rides, a rider is the first to be ready, or else the second, which adds one ride.
fn is_saying_ready(
  before: State,
  after: State,
  user_id: Str,
  key: (Text, Text),
  was: Tour,
  now: Tour,
) -> Bool {
  if not was.has_rider(user_id) or before.is_under_way(was.latest_ride_id()) { return false }
  if now.ride_ids == was.ride_ids {
    return was.ready_id is none and now.ready_id == user_id and has_same_riders(was, now)
  }

  was.ready_id == was.partner_of(user_id)
    and now.ready_id is none
    and has_same_riders(was, now)
    and now.ride_ids[..now.ride_ids.size - 1] == was.ride_ids
    and has_new_ride(before, after, key, now)
}

fn has_same_riders(was: Tour, now: Tour) -> Bool {
  now.first_id == was.first_id and now.second_id == was.second_id
}

// Whether the tour's latest ride was made for it by this change.
fn has_new_ride(before: State, after: State, key: (Text, Text), tour: Tour) -> Bool {
  not before.rides.has(tour.latest_ride_id())
    and after.rides.get(tour.latest_ride_id()) is some(ride)
    and ride.outing_id == key.0
    and ride.tour_id == key.1
}
