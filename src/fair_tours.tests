// These tests break each of the store's rules about tours on purpose, as state.tests does the rest.
import ./game { flat, played }
import ./state { broken_by, numbered, ride_with, sample_state }

const forward = "only the host starts a tour, and it only goes forward"
const next_one = "a tour's new ride is its next one"
const apart = "nobody is on a tour and on another tour or a ride outside it"

const key: (Text, Text) = ("park", "tour")

// Ann hosts, and Bo and Cy are on a single ride. The tour is Di's and Ed's.
fn with_di() -> State {
  var saved = sample_state()
  saved.friends.insert(("park", "di"), numbered(5))
  saved
}

fn tour_with(ride_count: Int) -> Tour {
  Tour {
    first_id: "di",
    second_id: "ed",
    ride_ids: List.filled_by(ride_count, at => "ride {at + 1}"),
  }
}

fn tour_ride(number: Int) -> Ride {
  (parent_id, child_id) = tour_with(1).seats(number)
  Ride {
    ..ride_with(played(flat, "", "")),
    parent_id,
    child_id,
    path: path_of(number),
    tour_id: "tour",
  }
}

fn called_off(number: Int) -> Ride {
  Ride { ..tour_ride(number), game: ride_with(played(flat, "", "").called_off()).game }
}

// The tour has had this many rides, and they're all over.
fn after_rides(count: Int) -> State {
  var saved = with_di()
  saved.tours.insert(key, tour_with(count))
  for number in 1..=count { saved.rides.insert("ride {number}", called_off(number)) }
  saved
}

fn broken_by_starting(user_id: Str, tour: Tour, ride: Ride?, before: State = with_di()) -> Text? {
  broken_by(user_id, before: before, current => {
    current.tours.put(key, tour)
    if ride is some(first) { current.rides.put(tour.latest_ride_id(), first) }
  })
}

test "only the host starts a tour, at its start and with a ride of its own" {
  fresh = tour_with(1)
  expect broken_by_starting("ann", fresh, tour_ride(1)) is none
  expect broken_by_starting("di", fresh, tour_ride(1)) is not none
  expect broken_by_starting("ann", fresh, none) == forward
  expect broken_by_starting("ann", Tour { ..fresh, ride_ids: ["first"] }, none) == forward
  expect broken_by_starting("ann", fresh, Ride { ..tour_ride(1), tour_id: none }) == forward
  expect broken_by_starting("ann", tour_with(2), tour_ride(2)) == forward
  expect broken_by_starting("ann", Tour { ..fresh, ready_id: "di" }, tour_ride(1)) == forward
  expect broken_by_starting("ann", Tour { ..fresh, ending: :stopped }, tour_ride(1)) == forward
}

test "a tour's new ride has the seats and the path that come next, and is the only one" {
  wrong = each(tour_ride(2), tour_ride(3), Ride { ..tour_ride(1), child_id: "ann" })
  expect broken_by_starting("ann", tour_with(1), wrong) == next_one
  extra = tour_ride(each(1, 2))
  before = each(with_di(), after_rides(1))
  expect broken_by("ann", before: before, current => current.rides.put("extra", extra)) == next_one
}

test "nobody is on a tour and on a ride outside it" {
  single = Ride { ..tour_ride(1), tour_id: none }
  outside = each(Ride { ..single, parent_id: "ann" }, Ride { ..single, child_id: "ann" })
  expect broken_by("ann", before: after_rides(1), current => current.rides.put("single", outside))
    == apart

  var before = with_di()
  before.rides.insert("single", outside)
  expect broken_by_starting("ann", tour_with(1), tour_ride(1), before: before) == apart
}

test "nobody can be saved on two tours under way in one outing" {
  tours = after_rides(1).tours
  other = each(Tour { ..tour_with(1), first_id: "ann" }, Tour { ..tour_with(1), second_id: "ann" })
  expect tours.has_conflict(("park", "other"), other)
  expect not tours.has_conflict(("pier", "other"), other)
  expect not tours.has_conflict(("park", "other"), Tour { ..other, ending: :stopped })
}

test "a tour is deleted with its outing, and only then" {
  expect broken_by("ann", before: after_rides(1), current => current.tours.remove(key)) == forward
  is_forgotten = each(false, true)
  broken = broken_by("ann", before: after_rides(1), current => {
    current.outings.remove("park")
    _ = current.friends.remove_range(:under("park"))
    for id in ["first", "ride 1"] { current.rides.remove(id) }
    if not is_forgotten { current.tours.remove(key) }
  })

  expect broken == if is_forgotten { some("what's deleted leaves no rows behind") } else { none }
}
