// What an outing calls someone who has gone from it.
import calls { Edit }
import test_tabs { css }
import server/scenarios { TestClient, kill, start }
import server/two_worlds
import ./account { change_name }
import ./courses { QueuedRolls, Rolls }
import ./main { play }
import ./outings { Party, party }
import ./people { invited }
import ./playing { ride_to_a_fall }
import ./rides { start_ride }
import ./tours { start_tour, try_a_tour }

with scenarios, test_tabs, Rolls = QueuedRolls {}

// Pat is the parent, and Kit the child.
fn finished_ride(park: Party) -> Text {
  id = start_ride(park)
  _ = ride_to_a_fall(park, id)
  id
}

// Returns the parent and the child of the newest past ride, as the outing's page has them.
fn past_riders(viewer: TestClient, outing_id: Str) -> List<Text> {
  tab = viewer.open_tab("/outings/{outing_id}")
  riders: List<Text> = tab.texts(css("tbody td"))[1..3]
  tab.close()
  riders
}

fn expect_pat_is_called(name: Str, park: Party, ride_id: Str) {
  expect past_riders(park.hana, park.id) == [name, "Kit"]
  kit = park.kit.open_tab("/rides/{ride_id}")
  expect kit.texts(css("h1")) == ["{name} and Kit's ride"]
  kit.click("Watch the replay")
  kit.click("Next stretch")
  expect kit.title() == "Replay · {name} and Kit"
  expect kit.texts(css(".story"))[0].starts_with("{name} let go")
  kit.close()
}

test "someone who is removed keeps the name that they had there, and only there" {
  set_time_limit(3m)
  play(() => {
    park = party()

    // Oli hosts the same friends, and so takes the host's place in the party.
    pier = Party { ..park, hana: park.oli, oli: park.hana }.in_another_outing()
    (park_ride, pier_ride) = (finished_ride(park), finished_ride(pier))
    park.hana.send(Server.outings.remove_friend(park.id, park.id_of("Pat")))
    change_name(park.pat, "Patty")
    if each(false, true) {
      kill()
      start([])
    }

    expect_pat_is_called("Pat", park, park_ride)
    expect_pat_is_called("Patty", pier, pier_ride)
  })
}

test "someone who comes back has their current name, and keeps that one if they go again" {
  play(() => {
    park = party()
    _ = finished_ride(park)
    park.kit.send(Server.outings.leave(park.id))
    change_name(park.kit, "Kitty")
    expect past_riders(park.hana, park.id) == ["Pat", "Kit"]

    _ = park.kit.send(Server.outings.join(park.code()))
    expect past_riders(park.hana, park.id) == ["Pat", "Kitty"]

    park.kit.send(Server.outings.leave(park.id))
    change_name(park.kit, "Kat")
    expect past_riders(park.hana, park.id) == ["Pat", "Kitty"]
  })
}

test "removing someone who has already left doesn't bring in their new name" {
  play(() => {
    park = party()
    (_, removal) = (start_ride(park), Server.outings.remove_friend(park.id, park.id_of("Pat")))
    park.pat.send(Server.outings.leave(park.id))
    change_name(park.pat, "Hana is a rotten host")
    park.hana.send(removal)
    expect past_riders(park.hana, park.id) == ["Pat", "Kit"]
  })
}

// This tries every route, including one that's added later.
test "no route tells an outing's friends what someone who has gone now calls themselves" {
  set_time_limit(5m)
  (is_removed, is_touring) = each((false, false), (true, false), (false, true))
  two_worlds.run(play, worlds => {
    _ = invited("ivy")  // so that it can try the route that sets a password
    park = party()
    try_a_tour(park.hana, park.id)
    ride_id = start_ride(park)
    park.pat.send(Server.playing.call_out(ride_id, 1, :got_you))
    if is_touring {
      park.hana.send(Server.rides.call_off(ride_id))
      tour = start_tour(park)
      tour.call_off()
      park.pat.send(tour.ready_for(2))
    }

    if is_removed {
      park.hana.send(Server.outings.remove_friend(park.id, park.id_of("Pat")))
    } else {
      park.pat.send(Server.outings.leave(park.id))
    }

    _ = worlds.secretly_either(
      owner: park.pat,
      outsiders: [copy park.hana, copy park.kit, copy park.oli],
      () => park.pat.post_call(Server.account.rename(Edit.of("Pat", "Patty"))),
      () => park.pat.post_call(Server.account.rename(Edit.of("Pat", "Rotten"))),
    )
  })
}
