// Each test plays a scene twice, changing only a secret, and fails if any route then sends an
// outsider something different.
import server/scenarios { Reply, TestClient }
import server/two_worlds { Worlds }
import ./account { change_name, joined }
import ./courses { QueuedRolls, Rolls }
import ./game { Course, course_of }
import ./main { play, play_with_loaded_dice }
import ./outings { Party, party }
import ./people { invited }
import ./playing { parent_sight, ride_on }
import ./rides { ride_of, start_ride, start_ride_on }
import ./tours { start_tour, try_a_tour }

with scenarios, Rolls = QueuedRolls {}

// This shows `two_worlds` how to set a password, change a name and go on a tour, so that it tries
// those routes too.
fn gathered() -> Party {
  _ = invited("ivy")
  park = party()
  change_name(park.oli, "Oli")
  try_a_tour(park.hana, park.id)
  park
}

// ## Choices

fn secretly_grip(edit worlds: Worlds, park: Party, id: Str, stretch: Int, outsiders: [TestClient]) {
  _ = worlds.secretly_either(
    owner: park.pat,
    outsiders: outsiders,
    () => park.pat.post_call(Server.playing.choose_grip(id, stretch, :hold)),
    () => park.pat.post_call(Server.playing.choose_grip(id, stretch, :let_go)),
  )
}

// Rides alone up to the stretch at this index, where Kit then chooses to pedal.
fn pedal_up_to(park: Party, id: Str, at: Int) {
  ride_on(park, id, "-".repeat(at), "p".repeat(at))
  park.kit.send(Server.playing.choose_move(id, at + 1, :pedal))
}

// The child's choice is left out, since it's meant to break the seal.
test "nobody else can tell which grip is sealed" {
  set_time_limit(5m)
  two_worlds.run(
    play,
    worlds => {
      park = gathered()
      outsiders = [copy park.kit, copy park.hana, copy park.oli]
      secretly_grip(edit worlds, park, start_ride(park), 1, outsiders)
    },
    except: ["POST /_calls/playing/choose_move"],
  )
}

// The parent's choice is left out, since it's meant to break the seal.
test "nobody else can tell which move is sealed" {
  set_time_limit(5m)
  two_worlds.run(
    play,
    worlds => {
      park = gathered()
      id = start_ride(park)
      _ = worlds.secretly_either(
        owner: park.kit,
        outsiders: [copy park.pat, copy park.hana, copy park.oli],
        () => park.kit.post_call(Server.playing.choose_move(id, 1, :pedal)),
        () => park.kit.post_call(Server.playing.choose_move(id, 1, :look_back)),
      )
    },
    except: ["POST /_calls/playing/choose_grip"],
  )
}

// Calling the ride off is left out, since the child then gets the replay.
test "a child who pedals over smooth ground can't tell whether they were held" {
  set_time_limit(5m)
  two_worlds.run(
    play,
    worlds => {
      park = gathered()
      id = start_ride(park)
      smooth = parent_sight(park, id).bumps.find(:smooth) else never
      pedal_up_to(park, id, smooth)
      secretly_grip(edit worlds, park, id, smooth + 1, [copy park.kit])
    },
    except: ["POST /_calls/rides/call_off"],
  )
}

test "the host and friends can't tell a hold, or the balance that it saved, even after the ride" {
  set_time_limit(5m)
  two_worlds.run(play, worlds => {
    park = gathered()
    id = start_ride(park)
    bumpy = parent_sight(park, id).bumps.find_where(bump => bump is not :smooth) else never
    pedal_up_to(park, id, bumpy)
    secretly_grip(edit worlds, park, id, bumpy + 1, [copy park.hana, copy park.oli])
    _ = park.hana.send(Server.playing.ride(id))
    park.hana.send(Server.rides.call_off(id))
  })
}

// Five holds on smooth ground feel the same as none. Calling the ride off is left out, as above.
test "nobody else can tell that the parent is out of breath" {
  set_time_limit(5m)
  two_worlds.run(
    play_with_loaded_dice,
    worlds => {
      park = gathered()
      id = start_ride_on(park, course_of("000001112223"))
      _ = worlds.secretly_either(
        owner: park.pat,
        outsiders: [copy park.kit],
        () => ride_and_look(park, id, "HHHHH"),
        () => ride_and_look(park, id, "-----"),
      )
      park.pat.send(Server.playing.choose_grip(id, 6, :let_go))
    },
    except: ["POST /_calls/rides/call_off"],
  )
}

fn ride_and_look(park: Party, id: Str, grips: Str) -> Reply {
  ride_on(park, id, grips, "p".repeat(grips.size))
  park.pat.post_call(Server.playing.ride(id))
}

// ## Courses

const bumps = "321000112200"
const other_bumps = "102022100013"

fn pair_on(park: Party, course: Course) -> Reply {
  Rolls.load(:duck_pond, course)
  park.hana.post_call(ride_of(park, "Pat", "Kit"))
}

// Starts Pat and Kit's ride on one course or the other, and returns its id.
fn secretly_pair(
  edit worlds: Worlds,
  park: Party,
  owner: TestClient,
  outsiders: [TestClient],
  one: Course,
  other: Course,
) -> Text {
  _ = worlds.secretly_either(
    owner: owner,
    outsiders: outsiders,
    () => pair_on(park, one),
    () => pair_on(park, other),
  )
  park.hana.send(Server.rides.in_outing(park.id))[0].id
}

// Calling the ride off is left out, since the child then gets the replay.
test "the child can't tell the bumps ahead, or those that they were held over" {
  set_time_limit(5m)
  two_worlds.run(
    play_with_loaded_dice,
    worlds => {
      park = gathered()
      id = secretly_pair(
        edit worlds,
        park,
        park.pat,
        [copy park.kit],
        course_of(bumps),
        course_of(other_bumps),
      )
      ride_on(park, id, "HHH-", "pbsp")
    },
    except: ["POST /_calls/rides/call_off"],
  )
}

test "the host and friends can't tell the bumps, the wobbles or the balance, during a ride or after it" {
  set_time_limit(5m)
  is_finished = each(false, true)
  two_worlds.run(play_with_loaded_dice, worlds => {
    park = gathered()
    (one, other) = (course_of(bumps), course_of(other_bumps, wobbles: "010000000100"))
    id = secretly_pair(edit worlds, park, park.pat, [copy park.hana, copy park.oli], one, other)
    ride_on(park, id, "-HH-", "pbsp")
    if is_finished {
      ride_on(park, id, "H--HH---", "spppsppp")
      expect park.oli.send(Server.playing.ride(id)).sight.ending == some(:won)
    }
  })
}

// The wobbles leave the child with 8 balance or with 1. They have 5 on a ride in another outing, so
// that the order of a list would tell too. Calling a ride off is left out, since the parent then
// gets the replay.
test "the parent can't tell the child's balance, or the wobbles that cost it" {
  set_time_limit(5m)
  two_worlds.run(
    play_with_loaded_dice,
    worlds => {
      park = gathered()
      pier = park.in_another_outing()
      ride_on(pier, start_ride_on(pier, course_of(bumps)), "--", "pp")
      (one, other) = (course_of(bumps), course_of(bumps, wobbles: "330100000000"))
      id = secretly_pair(edit worlds, park, park.kit, [copy park.pat], one, other)
      ride_on(park, id, "HH--", "pppb")
      park.pat.send(Server.playing.call_out(id, 5, :got_you))
    },
    except: ["POST /_calls/rides/call_off"],
  )
}

// Nobody in the outing can tell the two worlds apart, but `two_worlds` needs someone who can. So
// Zed starts an outing whose name differs too.
test "nobody can tell the wobbles that are still to come, even from a replay" {
  set_time_limit(5m)
  two_worlds.run(play_with_loaded_dice, worlds => {
    (park, zed) = (gathered(), joined("Zed"))
    _ = worlds.secretly_either(
      owner: zed,
      outsiders: [copy park.pat, copy park.kit, copy park.hana, copy park.oli],
      () => pair_and_tell(park, zed, "100000000000"),
      () => pair_and_tell(park, zed, "103010010101"),
    )
    ride_on(park, park.hana.send(Server.rides.in_outing(park.id))[0].id, "HH", "pb")
  })
}

fn pair_and_tell(park: Party, witness: TestClient, wobbles: Str) -> Reply {
  _ = start_ride_on(park, course_of(bumps, wobbles: wobbles))
  witness.post_call(Server.outings.start("Wobbles {wobbles}"))
}

// ## Stars

// Both rides are won with the same looks back, and differ in a hold that Kit didn't see.
test "a tour's stars and the board tell the host and friends nothing that the child didn't see" {
  set_time_limit(5m)
  two_worlds.run(play_with_loaded_dice, worlds => {
    park = gathered()
    tour = start_tour(park)
    id = tour.ride_id()
    ride_on(park, id, "HHH-", "bssb")
    park.kit.send(Server.playing.choose_move(id, 5, :pedal))
    secretly_grip(edit worlds, park, id, 5, [copy park.hana, copy park.oli])
    ride_on(park, id, "-------", "ppppppp")
    expect tour.stars() == [some(5)]
    park.pat.send(tour.ready_for(2))
  })
}

// Calling the ride off and stopping the tour are left out, since the child then gets the replay.
test "a tour tells the child nothing of the holds on the ride that they're on" {
  set_time_limit(5m)
  two_worlds.run(
    play_with_loaded_dice,
    worlds => {
      park = gathered()
      id = start_tour(park).ride_id()
      ride_on(park, id, "HHH----", "sssppps")
      park.kit.send(Server.playing.choose_move(id, 8, :pedal))
      secretly_grip(edit worlds, park, id, 8, [copy park.kit])
    },
    except: ["POST /_calls/rides/call_off", "POST /_calls/tours/stop"],
  )
}

// A hold there would leave the ride no stars. Calling it off is left out, as above.
test "nobody else can tell a hold on stretch 10 from the stars that the ride can still earn" {
  set_time_limit(5m)
  two_worlds.run(
    play_with_loaded_dice,
    worlds => {
      park = gathered()
      id = start_ride_on(park, course_of("111222300000"))
      ride_on(park, id, "--HHHH---", "pppbppppp")
      park.kit.send(Server.playing.choose_move(id, 10, :pedal))
      secretly_grip(edit worlds, park, id, 10, [copy park.kit, copy park.hana, copy park.oli])
    },
    except: ["POST /_calls/rides/call_off"],
  )
}
