// How far a tour has got.
import ../../src/tour_cards { TourCard, TourRide }

pub fn latest_ride(tour: TourCard) -> TourRide { tour.rides[tour.rides.size - 1] }

pub fn is_between_rides(tour: TourCard) -> Bool {
  tour.ending is none and latest_ride(tour).stars is not none
}
