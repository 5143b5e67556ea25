// Each test plays a scene twice, changing only one secret choice, and fails if any route then sends
// an outsider something different.
import server/scenarios { TestClient }
import server/two_worlds { Worlds }
import ./main { play }
import ./outings { Party, party }
import ./playing { parent_sight, ride_on }
import ./rides { start_ride }

with scenarios

fn secretly_grip(edit worlds: Worlds, park: Party, id: Str, stretch: Int, outsiders: [TestClient]) {
  _ = worlds.secretly_either(
    owner: park.pat,
    outsiders: outsiders,
    () => park.pat.post_call(Server.playing.choose_grip(id, stretch, :hold)),
    () => park.pat.post_call(Server.playing.choose_grip(id, stretch, :let_go)),
  )
}

// Rides alone up to the stretch at this index, where Kit then chooses to pedal.
fn pedal_up_to(park: Party, id: Str, at: Int) {
  ride_on(park, id, "-".repeat(at), "p".repeat(at))
  park.kit.send(Server.playing.choose_move(id, at + 1, :pedal))
}

// The child's choice is left out, since it's meant to break the seal.
test "nobody else can tell which grip is sealed" {
  set_time_limit(5m)
  two_worlds.run(
    play,
    worlds => {
      park = party()
      outsiders = [copy park.kit, copy park.hana, copy park.oli]
      secretly_grip(edit worlds, park, start_ride(park), 1, outsiders)
    },
    except: ["POST /_calls/playing/choose_move"],
  )
}

// The parent's choice is left out, since it's meant to break the seal.
test "nobody else can tell which move is sealed" {
  set_time_limit(5m)
  two_worlds.run(
    play,
    worlds => {
      park = party()
      id = start_ride(park)
      _ = worlds.secretly_either(
        owner: park.kit,
        outsiders: [copy park.pat, copy park.hana, copy park.oli],
        () => park.kit.post_call(Server.playing.choose_move(id, 1, :pedal)),
        () => park.kit.post_call(Server.playing.choose_move(id, 1, :look_back)),
      )
    },
    except: ["POST /_calls/playing/choose_grip"],
  )
}

// Calling the ride off is left out, since the child then gets the replay.
test "a child who pedals over smooth ground can't tell whether they were held" {
  set_time_limit(5m)
  two_worlds.run(
    play,
    worlds => {
      park = party()
      id = start_ride(park)
      smooth = parent_sight(park, id).bumps.find(:smooth) else never
      pedal_up_to(park, id, smooth)
      secretly_grip(edit worlds, park, id, smooth + 1, [copy park.kit])
    },
    except: ["POST /_calls/rides/call_off"],
  )
}

test "the host and friends can't tell a hold, or the balance that it saved, even after the ride" {
  set_time_limit(5m)
  two_worlds.run(play, worlds => {
    park = party()
    id = start_ride(park)
    bumpy = parent_sight(park, id).bumps.find_where(bump => bump is not :smooth) else never
    pedal_up_to(park, id, bumpy)
    secretly_grip(edit worlds, park, id, bumpy + 1, [copy park.hana, copy park.oli])
    _ = park.hana.send(Server.playing.ride(id))
    park.hana.send(Server.rides.call_off(id))
  })
}
