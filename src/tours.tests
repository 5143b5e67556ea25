import calls { ExportCall }
import tasks
import server/scenarios { TestClient, kill }
import ../share/riding { Bump }
import ./account { change_name, joined, signed_in }
import ./courses { QueuedRolls, Rolls }
import ./game { course_of }
import ./main { play, play_with_loaded_dice }
import ./outings { Party, party }
import ./playing { ride_on, ride_to_a_fall, sight_of }
import ./rides { all_rides, ride_of, start_ride }
import ./tour_cards { TourCard }

with scenarios, Rolls = QueuedRolls {}

// The call that sends the friends with these names on a tour.
pub fn tour_of(park: Party, parent: Str, child: Str) -> ExportCall<Text> {
  Server.tours.start(park.id, park.id_of(parent), park.id_of(child))
}

// A tour in a scene. `first` is the parent on its first ride.
pub data Touring {
  park: Party,
  id: Text,
  first_ride_id: Text,
  first: TestClient,
  second: TestClient,
}

// Its riders are Pat and Kit, or else Hana and Oli.
pub fn start_tour(park: Party, is_hanas: Bool = false) -> Touring {
  call = if is_hanas { tour_of(park, "Hana", "Oli") } else { tour_of(park, "Pat", "Kit") }
  (first, second) = if is_hanas {
    (copy park.hana, copy park.oli)
  } else {
    (copy park.pat, copy park.kit)
  }

  load_course(1)
  id = park.hana.send(call)
  Touring {
    park,
    id,
    first_ride_id: first.send(Server.rides.in_outing(park.id))[0].id,
    first,
    second,
  }
}

// Under `play_with_loaded_dice`, a tour's rides have their worst bumps first, and no wobbles.
fn load_course(number: Int) {
  bumps = ["322211100000", "333222211000", "333322221100"][(number - 1) / 2]
  Rolls.load(path_of(number), course_of(bumps))
}

// As Hana sees it.
pub fn Touring.card(self) -> TourCard {
  @park.hana.send(Server.playing.ride(@first_ride_id)).tour else panic("that ride is on a tour")
}

pub fn Touring.stars(self) -> List<Int?> { @card().rides.map(ride => ride.stars) }

// The id of its latest ride.
pub fn Touring.ride_id(self) -> Text { @card().rides.last()?.id else never }

pub fn Touring.call_off(self) { @second.send(Server.rides.call_off(@ride_id())) }

pub fn Touring.ready_for(self, number: LaterRide) -> ExportCall<()> {
  Server.tours.ready(@park.id, @id, number)
}

pub fn Touring.stopping(self) -> ExportCall<()> { Server.tours.stop(@park.id, @id) }

// Both are ready, so the next ride starts.
pub fn Touring.go_on(self) {
  number = LaterRide.of(@card().rides.size + 1) else panic("there's no seventh ride")
  for rider in [copy @first, copy @second] {
    load_course(number)  // If one of them is ready already, either Ready may start it.
    rider.send(@ready_for(number))
  }
}

// Has the pair earn these stars on a ride each, going on whenever a ride is over. The digit 0 is a
// fall, x is a ride that's called off, and ? leaves a ride under way. Wins need loaded dice.
pub fn Touring.earn(self, digits: Str) {
  for digit in digits.bytes {
    if @stars().last() != some(none) { @go_on() }
    id = @ride_id()
    match digit {
      '5' => ride_on(@seated_for(id), id, "HHHHH-------", "bssssbpppppp")
      '4' => ride_on(@seated_for(id), id, "HHHHH-------", "bssssppppppp")
      '3' => ride_on(@seated_for(id), id, "HHHHH-------", "sssssppppppp")
      '0' => _ = ride_to_a_fall(@seated_for(id), id)
      'x' => @call_off()
      else => {}
    }
  }
}

// The helpers for a single ride have Pat as the parent and Kit as the child, so this ride's take
// their places in the party.
fn Touring.seated_for(self, ride_id: Str) -> Party {
  if sight_of(@first, ride_id).own is :parent(_) {
    Party { ..@park, pat: @first, kit: @second }
  } else {
    Party { ..@park, pat: @second, kit: @first }
  }
}

// The host goes on a short tour with the friend who joined last, and stops it. That shows
// `two_worlds` and `access_test` arguments that work for each of a tour's mutations, so that they
// try those too.
pub fn try_a_tour(host: TestClient, outing_id: Str) {
  friends = host.send(Server.outings.one(outing_id)).friends
  id = host.send(Server.tours.start(outing_id, friends[0].id, friends[friends.size - 1].id))
  host.send(Server.rides.call_off(host.send(Server.rides.in_outing(outing_id))[0].id))
  host.send(Server.tours.ready(outing_id, id, 2))
  host.send(Server.tours.stop(outing_id, id))
}

test "the host starts a tour, and its first ride begins at once" {
  play(() => {
    park = party()
    tour = start_tour(park)
    [ride] = park.pat.send(Server.rides.mine()) else panic("Pat is on one ride")
    expect ride.id == tour.ride_id() and ride.seat is :parent and ride.child.name == "Kit"
    expect ride.path is :duck_pond and ride.ending is none

    tour.call_off()
    for rider in [copy park.pat, copy park.kit] {
      expect rider.send(Server.tour_cards.mine()) == [TourCard { ..tour.card(), is_mine: true }]
    }

    expect park.hana.send(Server.tour_cards.mine()).is_empty()
    park.hana.send(Server.outings.delete(park.id))
    expect park.pat.send(Server.tour_cards.mine()).is_empty()
  })
}

test "only the host starts a tour, for two different friends who are here and on no ride" {
  play(() => {
    park = party()
    expect park.pat.send(tour_of(park, "Pat", "Kit")) fails e and e.kind is :forbidden
    expect park.hana.send(tour_of(park, "Pat", "Pat")) fails e and e.message.contains("different")

    with_oli = tour_of(park, "Hana", "Oli")
    single = park.hana.send(ride_of(park, "Oli", "Kit"))
    expect park.hana.send(with_oli) fails e and e.message == "Oli is already on a ride."
    expect park.oli.send(Server.playing.ride(single)).tour is none
    park.oli.send(Server.outings.leave(park.id))
    expect park.hana.send(with_oli) fails e and e.message.contains("isn't in this outing")
  })
}

test "a tour's riders are busy in its outing, between rides too, and only there" {
  play(() => {
    park = party()
    tour = start_tour(park)
    if each(false, true) { tour.call_off() }
    for (parent, child, busy) in [("Pat", "Oli", "Pat"), ("Oli", "Kit", "Kit")] {
      for call in [ride_of(park, parent, child), tour_of(park, parent, child)] {
        expect park.hana.send(call) fails e and e.message == "{busy} is already on a tour."
      }
    }

    _ = park.hana.send(tour_of(park, "Hana", "Oli"))

    // Oli hosts the same friends, and so takes the host's place in the party.
    _ = start_ride(Party { ..park, hana: park.oli, oli: park.hana }.in_another_outing())
  })
}

test "of two tours and a ride for the same friend at once, just one is made" {
  play(() => {
    park = party()
    calls = [tour_of(park, "Pat", "Kit"), tour_of(park, "Oli", "Pat"), ride_of(park, "Pat", "Hana")]
    simulate(only: [], () => {
      replies = tasks.map_index(3, i => park.hana.post_call(calls[i]))
      expect replies.count(reply => reply.status() == 200) == 1
      expect replies.count(reply => reply.contains("Pat is already on a")) == 2
      expect all_rides(park).size == 1
    })
  })
}

// ## Going on

test "a pair ride a whole tour without the host, swapping seats, and can then be paired again" {
  set_time_limit(3m)
  play_with_loaded_dice(() => {
    park = party()
    tour = start_tour(park)
    tour.earn("5304x?")
    expect tour.card().stars == 12 and tour.card().ending is none
    tour.earn("3")
    expect tour.stars() == [some(5), some(3), some(0), some(4), some(0), some(3)]
    expect tour.card().stars == 15 and tour.card().ending == some(:finished(1))
    expect all_rides(park).map(ride => "{ride.parent.name} {ride.child.name} {ride.path.label}")
      == [
        "Pat Kit Duck Pond Loop",
        "Kit Pat Duck Pond Loop",
        "Pat Kit Orchard Lane",
        "Kit Pat Orchard Lane",
        "Pat Kit Old Quarry Road",
        "Kit Pat Old Quarry Road",
      ]

    seventh = `{"outing_id": "` + park.id + `", "id": "` + tour.id + `", "number": 7}`
    for rider in [copy park.pat, copy park.kit] {
      expect rider.send(tour.ready_for(6)) fails e and e.message == "This tour is over."
      keyed = rider.with_header("idempotency-key", "seventh")
      expect keyed.post("/_calls/tours/ready", seventh).status() == 400
      expect rider.send(Server.tour_cards.mine()).is_empty()
      expect all_rides(park).count(it => rider.send(Server.playing.ride(it.id)).replay is not none)
        == 6
    }

    _ = start_ride(park)
  })
}

test "each ride of a tour has a new course, with its own path's bumps" {
  play(() => {
    park = party()
    start_tour(park).earn("xxxxxx")
    bumps = all_rides(park)
      .map(ride => park.pat.send(Server.playing.ride(ride.id)).replay?.bumps else never)
    expect bumps.map(course => Bump.all.map(bump => course.count(it => it == bump)))
      == [[5, 3, 3, 1], [5, 3, 3, 1], [3, 2, 4, 3], [3, 2, 4, 3], [2, 2, 4, 4], [2, 2, 4, 4]]
    expect Set.of(bumps).size == 6
  })
}

test "a tour is finished however its sixth ride ends, and whoever chose last" {
  play_with_loaded_dice(() => {
    park = party()
    tour = start_tour(park)
    tour.earn("xxxxx?")
    id = tour.ride_id()
    match each("child", "parent", "host") {
      "child" => tour.earn("0")
      "parent" => for stretch in 1..=3 {
        expect tour.card().ending is none
        park.pat.send(Server.playing.choose_move(id, stretch, :look_back))
        park.kit.send(Server.playing.choose_grip(id, stretch, :let_go))
      }
      else => park.hana.send(Server.rides.call_off(id))
    }

    expect tour.card().ending == some(:finished(1))
  })
}

test "the next ride starts once its last is over and both riders are ready, and not before" {
  play(() => {
    park = party()
    tour = start_tour(park)
    expect park.pat.send(tour.ready_for(2)) fails e
      and e.message == "You can be ready for ride 2 once ride 1 is over."
    tour.call_off()
    expect park.pat.send(tour.ready_for(3)) fails e and e.kind is :invalid
    for _ in 0..2 { park.pat.send(tour.ready_for(2)) }
    kill()
    scenarios.start([])
    for other in [copy park.hana, copy park.oli] {
      expect other.send(tour.ready_for(2)) fails e and e.kind is :forbidden
    }

    [pats, kits] =
      [copy park.pat, copy park.kit].map(it => it.send(Server.tour_cards.mine())[0]) else never
    expect kits.ready?.name == "Pat" and pats.is_ready and not kits.is_ready
    expect all_rides(park).size == 1

    park.kit.send(tour.ready_for(2))
    expect tour.stars() == [some(0), none] and tour.card().ready is none
  })
}

test "a Ready for a ride that has already begun changes nothing" {
  play(() => {
    park = party()
    tour = start_tour(park)
    tour.earn(each("x?", "xx"))
    was = tour.card()
    for rider in [copy park.pat, copy park.kit] { rider.send(tour.ready_for(2)) }
    expect tour.card() == was and was.ready is none and all_rides(park).size == 2
  })
}

test "when both are ready at once, from two devices each, just one ride starts" {
  play(() => {
    park = party()
    tour = start_tour(park)
    tour.earn("xx")
    simulate(only: [], () => {
      riders = [copy park.pat, copy park.kit]
      replies = tasks.map_index(4, i => riders[i % 2].post_call(tour.ready_for(3)))
      expect replies.all(reply => reply.status() == 200)
      expect all_rides(park).size == 3 and tour.stars().size == 3 and tour.card().ready is none
    })
  })
}

test "the second Ready starts one ride, even if the server crashes or its disk fails" {
  play(() => {
    park = party()
    tour = start_tour(park)
    tour.call_off()
    park.pat.send(tour.ready_for(2))
    _ = simulate(() => park.kit.post_call(tour.ready_for(2)))
    park.kit.send(tour.ready_for(2))
    expect all_rides(park).size == 2 and tour.stars() == [some(0), none]
  })
}

// ## Stopping

test "a rider or the host stops a tour, which calls off its ride and keeps its stars" {
  play_with_loaded_dice(() => {
    park = party()
    tour = start_tour(park)
    tour.earn("45?")
    expect park.oli.send(tour.stopping()) fails e and e.kind is :forbidden
    expect tour.card().ending is none and tour.stars()[2] is none

    stopper = [copy park.pat, copy park.kit, copy park.hana][each(0..3)]
    stopper.send(tour.stopping())
    expect all_rides(park)[2].ending == some(:called_off)
    for rider in [copy park.pat, copy park.kit] {
      expect rider.send(tour.ready_for(4)) fails e and e.message == "This tour is over."
      expect rider.send(tour.stopping()) fails e and e.message == "This tour is over."
    }

    expect tour.card().ending == some(:stopped) and tour.card().stars == 9
    expect all_rides(park).size == 3
    _ = start_ride(park)
  })
}

test "a tour that ends early on its sixth ride is stopped, and a finished one can't be" {
  play(() => {
    park = party()
    (tour, finished) = (start_tour(park), start_tour(park, is_hanas: true))
    tour.earn("xxxxx?")
    match each("stop", "leave", "remove") {
      "stop" => park.kit.send(tour.stopping())
      "leave" => park.kit.send(Server.outings.leave(park.id))
      else => park.hana.send(Server.outings.remove_friend(park.id, park.id_of("Pat")))
    }

    expect tour.card().ending == some(:stopped) and tour.stars()[5] == 0

    finished.earn("xxxxxx")
    expect park.hana.send(finished.stopping()) fails e and e.message == "This tour is over."
    park.oli.send(Server.outings.leave(park.id))
    expect finished.card().ending == some(:finished(1))
  })
}

test "a rider who leaves between rides stops the tour, and coming back doesn't resume it" {
  play(() => {
    park = party()
    tour = start_tour(park)
    tour.call_off()
    park.pat.send(tour.ready_for(2))
    park.pat.send(Server.outings.leave(park.id))
    change_name(park.pat, "Patty")
    expect tour.card().ending == some(:stopped) and tour.card().ready is none
    expect tour.card().first.name == "Pat"
    park.hana.send(Server.rides.call_off(park.hana.send(ride_of(park, "Kit", "Oli"))))

    _ = park.pat.send(Server.outings.join(park.code()))
    expect park.kit.send(tour.ready_for(2)) fails e and e.message == "This tour is over."
    expect tour.card().ending == some(:stopped) and tour.card().first.name == "Patty"
    expect tour.stars().size == 1 and park.kit.send(Server.rides.mine()).is_empty()
  })
}

test "a removal in the middle of a ride calls it off and stops that tour, and no other" {
  play(() => {
    park = party()
    (tour, other) = (start_tour(park), start_tour(park.in_another_outing()))
    hanas = start_tour(park, is_hanas: true)
    park.hana.send(Server.outings.remove_friend(park.id, park.id_of("Kit")))
    expect all_rides(park).map(ride => ride.ending) == [some(:called_off), none]
    expect [tour, other, hanas].map(it => it.card().ending) == [some(:stopped), none, none]
  })
}

test "a tour that's stopped just as its next ride starts is never left with a ride under way" {
  play(() => {
    park = party()
    tour = start_tour(park)
    tour.call_off()
    park.pat.send(tour.ready_for(2))
    ending = if each(false, true) { Server.outings.leave(park.id) } else { tour.stopping() }
    simulate(only: [], () => {
      replies = tasks.map_index(2, i => match i {
        0 => park.kit.post_call(tour.ready_for(2))
        else => park.pat.post_call(ending)
      })

      has_started = replies[0].status() == 200
      expect (has_started or replies[0].contains("This tour is over"))
        and replies[1].status() == 200
      expect tour.card().ending == some(:stopped)
      expect all_rides(park).map(ride => ride.ending)
        == List.filled(1 + Int(has_started), some(riding.Ending.called_off))
    })
  })
}

test "to a stranger or an admin, a tour is the same as one that doesn't exist" {
  play(() => {
    park = party()
    tour = start_tour(park)
    tour.call_off()
    missing = Touring {
      ..tour,
      park: Party { ..park, id: "none" },
      id: "none",
      first_ride_id: "none",
    }

    for outsider in [joined("Zed"), signed_in("admin")] {
      refusals = [copy tour, copy missing].map(
        it => [
          outsider.post_call(Server.playing.ride(it.first_ride_id)),
          outsider.post_call(it.stopping()),
          outsider.post_call(it.ready_for(2)),
        ].map(reply => (reply.status(), copy reply.body))
      )

      expect refusals[0] == refusals[1] and refusals[0].all(it => it.0 == 404)
    }

    expect tour.card().ending is none and tour.card().ready is none
  })
}
