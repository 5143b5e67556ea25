// A tour, as it's shown to the friends in its outing.
import server/backend { User }
import ./access
import ./rides { Rider }
import ./stars
import ./state { Ride, State }

pub type TourEnding = state.TourEnding

// `stars` is none while the ride is under way.
pub data TourRide { key id: Text, stars: Int? }

// `first` was the parent on its first ride. The last three fields are about the person who
// asked.
pub data TourCard {
  key id: Text,
  outing_id: Text,
  outing_name: Text,
  first: Rider,
  second: Rider,
  rides: List<TourRide>,
  stars: Int,
  ending: TourEnding?,
  ready: Rider?,  // for the next ride
  is_mine: Bool,
  is_ready: Bool,
  may_stop: Bool,
}

pub fn card(db: State, user: User, outing_id: Str, id: Str) -> TourCard {
  claim succeeds == (db.is_in(user.id, outing_id) and db.tours.row((outing_id, id)) is not none)
  claim if succeeds {
    result.id == id and result.outing_id == outing_id and result.is_true_for(db, user.id)
  }

  tour = access.tour(db, user, outing_id, id)
  ridden = tour_rides(db, user, tour.ride_ids)
  TourCard {
    id,
    outing_id,
    outing_name: access.outing(db, user, outing_id).name,
    first: rides.rider(db, outing_id, tour.first_id),
    second: rides.rider(db, outing_id, tour.second_id),
    stars: ridden.sum(ride => ride.stars else 0),
    rides: ridden,
    ending: tour.ending,
    ready: tour.ready_id.map(ready_id => rides.rider(db, outing_id, ready_id)),
    is_mine: access.is_on(user, tour),
    is_ready: access.is_ready(user, tour),
    may_stop: tour.ending is none and access.may_stop(db, user, outing_id, tour),
  }
}

pub fn tour_rides(db: State, user: User, ids: [Text]) -> List<TourRide> {
  claim result.size == ids.size
    and every i, ride in result { ride.id == ids[i] and ride.is_true_for(db, user.id) }

  ids.map(id => {
    shown = rides.card(db, user, id) catch _ { panic("a tour's rides are in its outing") }
    TourRide { id, stars: shown.stars }
  })
}

// The tour, if any, of a ride that the user may watch.
pub fn of_ride(db: State, user: User, ride: Ride) -> TourCard? {
  card(db, user, ride.outing_id, try ride.tour_id) catch _ {
    panic("a tour is only deleted with its rides")
  }
}

// Whether this person is in the card's outing, and the card tells them the truth about its tour.
pub spec fn TourCard.is_true_for(self, db: State, user_id: Str) -> Bool {
  tour = db.tours.row((@outing_id, @id)) else return false
  is_rider = user_id == tour.first_id or user_id == tour.second_id
  db.is_in(user_id, @outing_id)
    and @first.id == tour.first_id
    and @second.id == tour.second_id
    and @first.is_well_named(db, @outing_id)
    and @second.is_well_named(db, @outing_id)
    and @rides.size == tour.ride_ids.size
    and (every i, ride in @rides {
      ride.id == tour.ride_ids[i] and ride.is_true_for(db, user_id)
    })
    and @stars == @rides.sum(ride => ride.stars else 0)
    and @ending == tour.ending
    and @ready?.id == tour.ready_id
    and @is_mine == is_rider
    and @is_ready == (tour.ready_id == user_id)
}

spec fn TourRide.is_true_for(self, db: State, user_id: Str) -> Bool {
  db.may_watch(user_id, @id)
    and db.rides.row(@id) is some(ride)
    and @stars == stars.due(ride.true_game())
}

// The tours that the user is on now, in any outing.
export query mine(user: User, db: State) -> List<TourCard> {
  claim if succeeds {
    every listed in result {
      listed == card(db, user, listed.outing_id, listed.id)
        and db.is_touring(user.id, listed.outing_id, listed.id)
    }
  }

  claim if succeeds {
    every key: (Text, Text) {
      if db.is_in(user.id, key.0) and db.is_touring(user.id, key.0, key.1) {
        result.any(listed => listed.outing_id == key.0 and listed.id == key.1)
      }
    }
  }

  keys = access.outing_ids(db, user)
    .filter_map(outing_id => { (outing_id, try db.current_tour(outing_id, user.id)) })

  keys.map(key => card(db, user, key.0, key.1))
}
