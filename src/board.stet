// An outing's board, which has all of its tours.
import server/backend { User }
import ./access
import ./state { State }
import ./tour_cards { TourCard }

// Only a finished tour has a place.
pub data Standing { place: Int?, tour: TourCard }

export query in_outing(user: User, db: State, outing_id: Text) -> List<Standing> {
  ids = access.tour_ids(db, user, outing_id)
  standings(ids.map(id => tour_cards.card(db, user, outing_id, id)))
}

fn standings(oldest_first: [TourCard]) -> List<Standing> {
  under_way = oldest_first.filter(tour => tour.ending is none)
  finished = oldest_first
    .filter(tour => finishing_order(tour) is not none)
    .sorted_by(tour => (-tour.stars, finishing_order(tour) else never))
  stopped = oldest_first.filter(tour => tour.ending == some(:stopped)).reversed()

  under_way.map(tour => Standing { place: none, tour })
    + finished.map(tour => Standing { place: place_among(finished, tour), tour })
    + stopped.map(tour => Standing { place: none, tour })
}

fn finishing_order(tour: TourCard) -> Int? {
  if tour.ending is some(:finished(order)) { order } else { none }
}

// Equal totals share a place, as in 1, 2, 2, 4.
fn place_among(finished: [TourCard], tour: TourCard) -> Int {
  1 + finished.count(other => other.stars > tour.stars)
}
