// Two riders' names, ready to go among other words.
import ../../share/names
import ../../src/rides { RideCard }
import ../../src/tour_cards { TourCard }

// Only `Pair(…)` can make one, so both names have been through `names.shown`.
pub type Pair { pub readonly parent: Text, pub readonly child: Text }

pub fn Pair.new(parent: Str, child: Str) -> Pair {
  Pair { parent: names.shown(parent), child: names.shown(child) }
}

pub fn of_ride(card: RideCard) -> Pair { Pair(card.parent.name, card.child.name) }

// As they were seated on its first ride.
pub fn of_tour(tour: TourCard) -> Pair { Pair(tour.first.name, tour.second.name) }

pub fn Pair.both(self) -> Text { "{@parent} and {@child}" }
pub fn Pair.teaching(self) -> Text { "{@parent} is teaching {@child}" }
