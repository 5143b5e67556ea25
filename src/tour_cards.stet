// A tour, as it's shown to the friends in its outing.
import server/backend { User }
import ./access
import ./rides { Rider }
import ./state { State }

pub type TourEnding = state.TourEnding

// `stars` is none while the ride is under way.
pub data TourRide { key id: Text, stars: Int? }

// `first` was the parent on its first ride. The last three fields are about the person who
// asked.
pub data TourCard {
  key id: Text,
  outing_id: Text,
  outing_name: Text,
  first: Rider,
  second: Rider,
  rides: List<TourRide>,
  stars: Int,
  ending: TourEnding?,
  ready: Rider?,  // for the next ride
  is_mine: Bool,
  is_ready: Bool,
  may_stop: Bool,
}

pub fn card(db: State, user: User, outing_id: Str, id: Str) -> TourCard {
  tour = access.tour(db, user, outing_id, id)
  ridden = tour.ride_ids.map(ride_id => TourRide {
    id: ride_id,
    stars: rides.card(db, user, ride_id).stars,
  })

  TourCard {
    id,
    outing_id,
    outing_name: access.outing(db, user, outing_id).name,
    first: rides.rider(db, outing_id, tour.first_id),
    second: rides.rider(db, outing_id, tour.second_id),
    stars: ridden.sum(ride => ride.stars else 0),
    rides: ridden,
    ending: tour.ending,
    ready: tour.ready_id.map(ready_id => rides.rider(db, outing_id, ready_id)),
    is_mine: access.is_on(user, tour),
    is_ready: access.is_ready(user, tour),
    may_stop: tour.ending is none and access.may_stop(db, user, outing_id, tour),
  }
}

// The tours that the user is on now, in any outing.
export query mine(user: User, db: State) -> List<TourCard> {
  access.outing_ids(db, user).filter_map(outing_id => {
    card(db, user, outing_id, try db.current_tour(outing_id, user.id))
  })
}
