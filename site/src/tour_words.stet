// Puts a tour into words.
import ../../share/itinerary { tour_length }
import ../../share/names
import ../../src/tour_cards { TourCard, TourRide }
import ./ride_stars

pub fn latest_ride(tour: TourCard) -> TourRide { tour.rides[tour.rides.size - 1] }

pub fn is_between_rides(tour: TourCard) -> Bool {
  tour.ending is none and latest_ride(tour).stars is not none
}

pub fn riders(tour: TourCard) -> Text {
  "{names.shown(tour.first.name)} and {names.shown(tour.second.name)}"
}

// As in "Ride 3 of 6 · 9 stars so far".
pub fn progress(tour: TourCard, ride_id: Str) -> Text {
  at = tour.rides.find_where(ride => ride.id == ride_id) else panic("that ride is on this tour")
  how_far = if tour.ending is none { "so far" } else { "in all" }
  "Ride {at + 1} of {tour_length} · {ride_stars.in_words(tour.stars)} {how_far}"
}

pub fn who_is_ready(tour: TourCard) -> Text {
  ready = tour.ready else return "Nobody is ready for ride {tour.rides.size + 1} yet."
  other = names.shown(if ready.id == tour.first.id { tour.second.name } else { tour.first.name })
  if tour.is_ready { return "You're ready. Waiting for {other}…" }
  "{names.shown(ready.name)} is ready. Waiting for {if tour.is_mine { "you" } else { other }}…"
}
