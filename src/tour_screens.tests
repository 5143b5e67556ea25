// Tours played through the page, with a tab for each person.
import test_tabs { BrowserTab, css }
import server/scenarios { kill, start, wait }
import ./account { joined, signed_in }
import ./courses { QueuedRolls, Rolls }
import ./main { play, play_with_loaded_dice }
import ./outings { party }
import ./ride_screens { open_ride }
import ./rides { all_rides }
import ./tours { start_tour }
import ./people

with scenarios, test_tabs, Rolls = QueuedRolls {}

const ready = "Ready for the next ride"

// The heading of the tour's panel, and the line under it.
fn panel(tab: BrowserTab) -> Text { tab.texts(css(".tour hgroup > *")).join(" ").trim() }

test "a rider's home screen and outing lead to their tour, between rides too" {
  play_with_loaded_dice(() => {
    park = party()
    tour = start_tour(park)
    tour.earn("45")
    park.pat.send(tour.ready_for(3))
    (address, outing) = each((Text("/"), "Sunday in the park · "), ("/outings/{park.id}", ""))
    kit = park.kit.open_tab(address)
    expect kit.texts(css(".who > *")) == [
      "Pat and Kit are on a tour",
      "{outing}Ride 2 of 6 · 9 stars so far",
      "Pat is ready. Waiting for you…",
    ]
    expect not kit.screen().contains("as soon as the host pairs you")
    expect not park.oli.open_tab(address).is_visible("Go to your tour")

    kit.click("Go to your tour")
    kit.click(ready)
    wait(2s)
    kit.visit(address)
    expect kit.is_visible("Ride 3 of 6 · 9 stars so far") and not kit.is_visible("Go to your tour")
    kit.click("Ride as the child")
    expect kit.address() == "/rides/{tour.ride_id()}"
  })
}

test "each rider says that they're ready, and the second takes both to the next ride" {
  play_with_loaded_dice(() => {
    park = party()
    tour = start_tour(park)
    id = tour.ride_id()
    (pat, kit, oli) = open_ride(park, id)
    hana = park.hana.open_tab("/rides/{id}")
    expect panel(pat) == "Ride 1 of 6 · 0 stars so far" and not pat.is_visible(ready)

    tour.earn("4")
    wait(2s)
    expect panel(kit) == "Ride 1 of 6 · 4 stars so far Nobody is ready for ride 2 yet."
    expect not oli.is_visible(ready) and not hana.is_visible(ready)
    expect not hana.is_visible("Swap places and ride again")
    (is_pat_replaying, is_kit_replaying) = each((false, true), (true, false))
    if is_pat_replaying { pat.click("Watch the replay") }
    if is_kit_replaying { kit.click("Watch the replay") }
    pat.click(ready)
    expect pat.is_disabled(ready) and pat.is_visible("You're ready. Waiting for Kit…")

    kill()
    start([])
    wait(10s)
    expect kit.is_visible("Pat is ready. Waiting for you…")
    expect oli.is_visible("Pat is ready. Waiting for Kit…")
    kit.click(ready)
    wait(2s)
    for tab in [copy pat, copy kit] {
      expect tab.address() == "/rides/{tour.ride_id()}" and tab.is_visible("Kit is teaching Pat")
      expect panel(tab) == "Ride 2 of 6 · 4 stars so far"
    }

    expect oli.address() == "/rides/{id}" and hana.address() == "/rides/{id}"
    oli.click("Go to ride 2")
    expect oli.is_visible("Kit is teaching Pat")
  })
}

test "a watcher is told which rider is ready, and which is waited for" {
  play(() => {
    park = party()
    tour = start_tour(park)
    tour.call_off()
    (rider, words) = each(
      (copy park.pat, "Pat is ready. Waiting for Kit…"),
      (copy park.kit, "Kit is ready. Waiting for Pat…"),
    )
    rider.send(tour.ready_for(2))
    expect park.oli.open_tab("/rides/{tour.ride_id()}").is_visible(words)
  })
}

test "a rider who goes back to an earlier ride is left there, and isn't offered its Ready" {
  play(() => {
    park = party()
    tour = start_tour(park)
    id = tour.ride_id()
    pat = park.pat.open_tab("/rides/{id}")
    tour.earn("x?")
    wait(2s)
    expect pat.address() == "/rides/{tour.ride_id()}"
    pat.back()
    tour.call_off()
    wait(2s)
    expect pat.address() == "/rides/{id}" and not pat.is_visible(ready)
    tour.go_on()
    wait(2s)
    expect pat.address() == "/rides/{id}" and pat.is_visible("Go to ride 3")
  })
}

test "a Ready from an old page isn't spent on a later ride" {
  play(() => {
    park = party()
    tour = start_tour(park)
    tour.call_off()
    (pat, kit, _) = open_ride(park, tour.ride_id())
    for tab in [copy pat, copy kit] {
      tab.set_network(:late_request(5s))
      tab.click(ready)
    }

    tour.earn("x")
    wait(30s)
    expect all_rides(park).size == 2 and tour.card().ready is none
    expect pat.is_visible("Nobody is ready for ride 3 yet.") and kit.is_enabled(ready)
  })
}

test "a rider who is waiting in another tab is told by its title when the next ride begins" {
  play(() => {
    park = party()
    tour = start_tour(park)
    tour.call_off()
    pat = park.pat.open_tab("/rides/{tour.ride_id()}{each("", "/replay")}")
    pat.click(ready)
    pat.hide()
    wait(2m)
    park.kit.send(tour.ready_for(2))
    wait(15s)
    expect pat.title() == "Your turn · Kit is teaching Pat"
  })
}

test "a finished tour offers no seventh ride" {
  play_with_loaded_dice(() => {
    park = party()
    tour = start_tour(park)
    tour.earn("5304x3")
    kit = park.kit.open_tab("/rides/{tour.ride_id()}{each("", "/replay")}")
    expect panel(kit) == "Ride 6 of 6 · 15 stars in all The tour is finished."
    expect not kit.is_visible(ready) and not kit.is_visible("Stop the tour")
    kit.click("See the board")
    expect kit.is_visible("4 of 5 rides won.")
  })
}

test "stopping a tour asks first, and is offered to its riders and the host" {
  play_with_loaded_dice(() => {
    park = party()
    tour = start_tour(park)
    tour.earn("45?")
    (pat, kit, oli) = open_ride(park, tour.ride_id())
    expect park.hana.open_tab(pat.address()).is_visible("Stop the tour")
    expect not oli.is_visible("Stop the tour")
    was = tour.card()
    kit.click("Stop the tour")
    kit.click("Keep going")
    wait(2s)
    expect tour.card() == was and kit.is_enabled("Pedal")

    kit.click("Stop the tour")
    kit.click("Stop it")
    wait(2s)
    for tab in [pat, kit, oli] {
      expect tab.is_visible("This ride was called off") and not tab.is_visible(ready)
      expect panel(tab) == "Ride 3 of 6 · 9 stars in all The tour was stopped."
    }
  })
}

test "once the host's account is disabled, friends still join and a tour goes on" {
  play(() => {
    park = party()
    tour = start_tour(park)
    tour.call_off()
    (code, id) = (park.code(), tour.ride_id())
    signed_in("admin").send(Server.people.set_disabled(park.id_of("Hana"), true))

    zed = joined("Zed").open_tab("/join/{code}")
    zed.click("Join the outing")
    expect zed.texts(css(".friends :is(.bib, .name)")).join(" ")
      == "#1 Hana #2 Pat #3 Kit #4 Oli #5 Zed"

    (pat, kit, _) = open_ride(park, id)
    for tab in [copy pat, copy kit] { tab.click(ready) }
    wait(2s)
    for tab in [pat, kit] {
      expect panel(tab) == "Ride 2 of 6 · 0 stars so far" and tab.is_visible("Kit is teaching Pat")
    }
  })
}
