// An outing's board, which has all of its tours.
import server/backend { User }
import ./access
import ./state { State }
import ./tour_cards { TourCard }

// Only a finished tour has a place.
pub data Standing { place: Int?, tour: TourCard }

export query in_outing(user: User, db: State, outing_id: Text) -> List<Standing> {
  claim succeeds == db.is_in(user.id, outing_id)
  claim if succeeds {
    (every listed in result {
      listed.tour == tour_cards.card(db, user, outing_id, listed.tour.id)
    })
      and every id: Text {
        result.any(listed => listed.tour.id == id) == (db.tours.row((outing_id, id)) is not none)
      }
  }

  claim if succeeds {
    shown = result.map(listed => listed.tour)
    shown.size == db.tours.count_under(outing_id)
      and is_in_order(shown)
      and every listed in result { is_place_of(listed.place, listed.tour, shown) }
  }

  ids = access.tour_ids(db, user, outing_id)
  tours = in_order(ids.map(id => tour_cards.card(db, user, outing_id, id)))
  standings = tours.map(tour => Standing { place: place_among(tours, tour), tour })
  prove standings.map(listed => listed.tour) == tours
  standings
}

fn in_order(oldest_first: [TourCard]) -> List<TourCard> {
  proved require every i, tour in oldest_first {
    every later in i + 1..oldest_first.size { tour.id < oldest_first[later].id }
  }

  claim every tour in result { oldest_first.has(tour) }
  claim every tour in oldest_first { result.has(tour) }
  claim result.size == oldest_first.size and is_in_order(result)

  under_way = oldest_first.filter(tour => tour.ending is none)
  finished = oldest_first
    .filter(tour => finishing_order(tour) is not none)
    .sorted_by(tour => (-tour.stars, finishing_order(tour) else never))
  stopped = oldest_first.filter(tour => tour.ending == some(:stopped)).reversed()
  proof each_is_of_one_kind(oldest_first)
  prove is_in_order(under_way)
  prove is_in_order(finished)
  prove is_in_order(stopped)
  under_way + finished + stopped
}

fn finishing_order(tour: TourCard) -> Int? {
  if tour.ending is some(:finished(order)) { order } else { none }
}

fn place_among(tours: [TourCard], tour: TourCard) -> Int? {
  claim is_place_of(result, tour, tours)

  if finishing_order(tour) is none { return none }
  1 + tours.count(other => finishing_order(other) is not none and other.stars > tour.stars)
}

// ## The order

spec fn is_in_order(tours: [TourCard]) -> Bool {
  every i, tour in tours {
    every later in i + 1..tours.size { comes_before(tour, tours[later]) }
  }
}

proof fn each_is_of_one_kind(tours: [TourCard]) {
  claim tours.size
    == tours.count(tour => tour.ending is none)
      + tours.count(tour => finishing_order(tour) is not none)
      + tours.count(tour => tour.ending == some(:stopped))

  if tours.size > 0 { each_is_of_one_kind(tours[1..]) }
}

// A tour's id sorts after those of the tours that were started before it.
spec fn comes_before(a: TourCard, b: TourCard) -> Bool {
  match (a.ending, b.ending) {
    (none, none) => a.id < b.id
    (some(:finished(first)), some(:finished(second))) =>
      a.stars > b.stars or (a.stars == b.stars and first <= second)
    (some(:stopped), some(:stopped)) => a.id > b.id
    (none, _) | (_, some(:stopped)) => true
    else => false
  }
}

// Equal totals share a place, as in 1, 2, 2, 4.
spec fn is_place_of(place: Int?, tour: TourCard, tours: [TourCard]) -> Bool {
  if tour.ending is not some(:finished(_)) { return place is none }
  ahead = tours.count(other => other.ending is some(:finished(_)) and other.stars > tour.stars)
  place is some(number) and number == ahead + 1
}
