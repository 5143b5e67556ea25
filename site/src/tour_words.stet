// Puts a tour into words.
import ../../share/itinerary { tour_length }
import ../../src/tour_cards { TourCard }
import ./pairs
import ./ride_stars

// As in "Ride 3 of 6 · 9 stars so far".
pub fn progress(tour: TourCard, ride_id: Str) -> Text {
  at = tour.rides.find_where(ride => ride.id == ride_id) else panic("that ride is on this tour")
  how_far = if tour.ending is none { "so far" } else { "in all" }
  "Ride {at + 1} of {tour_length} · {ride_stars.in_words(tour.stars)} {how_far}"
}

pub fn who_is_ready(tour: TourCard) -> Text {
  ready = tour.ready else return "Nobody is ready for ride {tour.rides.size + 1} yet."
  pair = pairs.of_tour(tour)
  (waiting, other) = if ready.id == tour.first.id {
    (pair.parent, pair.child)
  } else {
    (pair.child, pair.parent)
  }

  if tour.is_ready { return "You're ready. Waiting for {other}…" }
  "{waiting} is ready. Waiting for {if tour.is_mine { "you" } else { other }}…"
}
