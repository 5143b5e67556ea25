// These tests break each of the store's rules about tours on purpose, as state_rules.tests does the
// rest.
import ./game { flat, played }
import ./state_rules { broken_by, numbered, ride_with, sample_state }

const forward = "only the host starts a tour, and it only goes on when both are ready"
const next_one = "a tour's new ride is its next one"
const apart = "nobody is on a tour and on another tour or a ride outside it"

const key: (Text, Text) = ("park", "tour")

// Ann hosts, and Bo and Cy are on a single ride. The tour is Di's and Ed's.
fn with_di() -> State {
  var saved = sample_state()
  saved.friends.insert(("park", "di"), numbered(5))
  saved
}

fn tour_with(ride_count: Int) -> Tour {
  Tour {
    first_id: "di",
    second_id: "ed",
    ride_ids: List.filled_by(ride_count, at => "ride {at + 1}"),
  }
}

fn tour_ride(number: Int) -> Ride {
  (parent_id, child_id) = tour_with(1).seats(number)
  Ride {
    ..ride_with(played(flat, "", "")),
    parent_id,
    child_id,
    path: path_of(number),
    tour_id: "tour",
  }
}

fn called_off(number: Int) -> Ride {
  Ride { ..tour_ride(number), game: ride_with(played(flat, "", "").called_off()).game }
}

// The tour has had this many rides, and they're all over.
fn after_rides(count: Int) -> State {
  var saved = with_di()
  saved.tours.insert(key, tour_with(count))
  for number in 1..=count { saved.rides.insert("ride {number}", called_off(number)) }
  saved
}

fn on_ride(number: Int) -> State {
  var saved = after_rides(number)
  saved.rides.put("ride {number}", tour_ride(number))
  saved
}

fn broken_by_saving(user_id: Str, tour: Tour, ride: Ride?, before: State = with_di()) -> Text? {
  broken_by(user_id, before: before, current => {
    current.tours.put(key, tour)
    if ride is some(latest) { current.rides.put(tour.latest_ride_id(), latest) }
  })
}

test "only the host starts a tour, at its start and with a ride of its own" {
  fresh = tour_with(1)
  expect broken_by_saving("ann", fresh, tour_ride(1)) is none
  expect broken_by_saving("di", fresh, tour_ride(1)) is not none
  expect broken_by_saving("ann", fresh, none) == forward
  expect broken_by_saving("ann", Tour { ..fresh, ride_ids: ["first"] }, none) == forward
  expect broken_by_saving("ann", fresh, Ride { ..tour_ride(1), tour_id: none }) == forward
  expect broken_by_saving("ann", tour_with(2), tour_ride(2)) == forward
  expect broken_by_saving("ann", Tour { ..fresh, ready_id: "di" }, tour_ride(1)) == forward
  expect broken_by_saving("ann", Tour { ..fresh, ending: :stopped }, tour_ride(1)) == forward
}

test "a tour's new ride has the seats and the path that come next, and is the only one" {
  wrong = each(tour_ride(2), tour_ride(3), Ride { ..tour_ride(1), child_id: "ann" })
  expect broken_by_saving("ann", tour_with(1), wrong) == next_one
  extra = tour_ride(each(1, 2))
  before = each(with_di(), after_rides(1))
  expect broken_by("ann", before: before, current => current.rides.put("extra", extra)) == next_one
}

fn with_tour(take saved: State, tour: Tour) -> State {
  saved.tours.put(key, tour)
  saved
}

// Returns who the rules would let save the tour like this, with this ride as its latest.
fn who_may_save(before: State, tour: Tour, ride: Ride? = none) -> List<Str> {
  ["ann", "bo", "di", "ed"].filter(
    user_id => broken_by_saving(user_id, tour, ride, before: before) is none
  )
}

fn with_ready(ride_count: Int, ready_id: Str) -> Tour { Tour { ..tour_with(ride_count), ready_id } }

test "a rider is ready only for themselves, between rides, and for good" {
  expect who_may_save(after_rides(2), with_ready(2, "di")) == ["di"]
  expect who_may_save(after_rides(2), Tour { ..with_ready(2, "di"), second_id: "bo" }).is_empty()
  expect who_may_save(on_ride(2), with_ready(2, "di")).is_empty()
  waiting = with_tour(after_rides(2), with_ready(2, "di"))
  expect who_may_save(waiting, each(tour_with(2), with_ready(2, "ed"))).is_empty()
}

test "only the second rider to be ready starts a ride, and just the next one" {
  waiting = with_tour(after_rides(2), with_ready(2, "di"))
  expect who_may_save(waiting, tour_with(3), tour_ride(3)) == ["ed"]
  expect who_may_save(after_rides(2), tour_with(3), tour_ride(3)).is_empty()
  expect who_may_save(waiting, tour_with(3)).is_empty()
  expect who_may_save(waiting, tour_with(4), tour_ride(4)).is_empty()
  expect who_may_save(waiting, with_ready(3, "di"), tour_ride(3)).is_empty()

  // Nor can a ride that went badly be swapped for another.
  for ride_ids in [
    ["ride 1", "again"].map(id => Text(id)),
    ["ride 1", "first", "again"].map(id => Text(id)),
  ] {
    expect who_may_save(waiting, Tour { ..tour_with(2), ride_ids }, tour_ride(ride_ids.size))
      .is_empty()
  }
}

test "a tour is finished when its sixth ride is over, in its turn, and stays so" {
  finished = Tour { ..tour_with(6), ending: :finished(1) }
  expect who_may_save(on_ride(6), finished, called_off(6)) == ["ann", "di", "ed"]
  expect who_may_save(on_ride(6), finished).is_empty()
  expect who_may_save(on_ride(6), Tour { ..finished, ending: :finished(2) }, called_off(6))
    .is_empty()
  expect who_may_save(after_rides(5), Tour { ..tour_with(5), ending: :finished(1) }).is_empty()
  expect who_may_save(with_tour(after_rides(6), finished), tour_with(6)).is_empty()
  expect broken_by_saving("di", tour_with(6), called_off(6), before: on_ride(6))
    == "a tour ends when its sixth ride does"
}

test "its riders or the host stop a tour, with its ride, and it never resumes" {
  number = each(2, 6)
  stopped = Tour { ..tour_with(number), ending: :stopped }
  expect who_may_save(on_ride(number), stopped, called_off(number)) == ["ann", "di", "ed"]
  expect who_may_save(after_rides(number), stopped) == ["ann", "di", "ed"]
  expect who_may_save(on_ride(number), stopped).is_empty()
  expect who_may_save(after_rides(number), Tour { ..tour_with(1), ending: :stopped }).is_empty()
  for later in [tour_with(number), Tour { ..stopped, ending: :finished(1) }] {
    expect who_may_save(with_tour(after_rides(number), stopped), later).is_empty()
  }
}

test "nobody goes from an outing with a tour under way" {
  (rider, is_stopped) = (each("di", "ed"), each(false, true))
  var before = after_rides(1)
  before.names.put("di", "DI")
  broken = broken_by(each(copy rider, "ann"), before: before, current => {
    current.friends.remove(("park", rider))
    current.parting_names.put(("park", rider), rider.upper_ascii())
    if is_stopped {
      current.tours.put(key, Tour { ..tour_with(1), ending: :stopped })
    }
  })

  expect broken
    == if is_stopped { none } else { some("nobody goes from an outing with a tour under way") }
}

test "a ride that a rider starts counts toward the host's limit" {
  (count, is_full) = each((4_997, false), (4_998, true))
  var before = with_tour(after_rides(1), with_ready(1, "di"))
  for i in 0..count {
    before.rides.insert("old {i}", Ride { ..called_off(1), tour_id: none })
  }

  expect broken_by_saving("ed", tour_with(2), tour_ride(2), before: before)
    == if is_full { some("no host keeps too many rides") } else { none }
}

test "nobody is on a tour and on a ride outside it" {
  single = Ride { ..tour_ride(1), tour_id: none }
  outside = each(Ride { ..single, parent_id: "ann" }, Ride { ..single, child_id: "ann" })
  expect broken_by("ann", before: after_rides(1), current => current.rides.put("single", outside))
    == apart

  var before = with_di()
  before.rides.insert("single", outside)
  expect broken_by_saving("ann", tour_with(1), tour_ride(1), before: before) == apart
}

test "nobody can be saved on two tours under way in one outing" {
  tours = after_rides(1).tours
  other = each(Tour { ..tour_with(1), first_id: "ann" }, Tour { ..tour_with(1), second_id: "ann" })
  expect tours.has_conflict(("park", "other"), other)
  expect not tours.has_conflict(("pier", "other"), other)
  expect not tours.has_conflict(("park", "other"), Tour { ..other, ending: :stopped })
}

test "a tour is deleted with its outing, and only then" {
  expect broken_by("ann", before: after_rides(1), current => current.tours.remove(key)) == forward
  is_forgotten = each(false, true)
  broken = broken_by("ann", before: after_rides(1), current => {
    current.outings.remove("park")
    _ = current.friends.remove_range(:under("park"))
    for id in ["first", "ride 1"] { current.rides.remove(id) }
    if not is_forgotten { current.tours.remove(key) }
  })

  expect broken == if is_forgotten { some("what's deleted leaves no rows behind") } else { none }
}
