// What riders have in view as a ride ends under their fingers.
import test_tabs { BrowserTab, css }
import server/scenarios { wait }
import ./account { change_name }
import ./courses { QueuedRolls, Rolls }
import ./game { course_of }
import ./main { play_with_loaded_dice }
import ./outings { party }
import ./playing { ride_on }
import ./rides { start_ride_on }
import ./tours { start_tour }
import ./viewport { Viewport, longest_name, window_sizes }

with scenarios, test_tabs, Rolls = QueuedRolls {}

const ready = "Ready for the next ride"

fn words(text: Str) -> Text { css("main :is(h2, p)", text: text) }

fn at_choices(tab: BrowserTab, width: Int, height: Int) -> Viewport {
  window = viewport.of(tab, width, height)
  window.scroll_just_to(css(".choices"))
  window
}

test "a child who wins on a phone sees that, the Ready button and who is ready" {
  set_time_limit(3m)
  play_with_loaded_dice(() => {
    park = party()
    tour = start_tour(park)
    tour.earn("45?")
    id = tour.ride_id()
    ride_on(park, id, "HHHHH------", "bssssbppppp")
    park.pat.send(Server.playing.choose_grip(id, 12, :let_go))
    kit = park.kit.open_tab("/rides/{id}")
    phone = at_choices(kit, 360, 640)
    kit.double_click("Pedal")
    wait(2s)
    expect kit.address() == "/rides/{id}" and tour.stars() == [4, 5, 5]
    expect phone.shows(words("Kit can ride a bike!")) and phone.shows(ready)
    expect phone.shows(words("Nobody is ready for ride 4 yet."))

    park.pat.send(tour.ready_for(4))
    wait(2s)
    expect phone.shows(words("Pat is ready. Waiting for you…")) and phone.shows(ready)
  })
}

test "a fall on the sixth ride shows both riders the total and the way to the board" {
  set_time_limit(3m)
  play_with_loaded_dice(() => {
    park = party()
    tour = start_tour(park)
    tour.earn("45530?")
    phones = [copy park.pat, copy park.kit].map(
      rider => at_choices(rider.open_tab("/rides/{tour.ride_id()}"), 360, 640)
    )

    tour.earn("0")
    wait(2s)
    for phone in phones {
      expect phone.shows(words("Pat took a tumble"))
      expect phone.shows(words("Ride 6 of 6 · 17 stars in all")) and phone.shows("See the board")
    }
  })
}

test "however a ride ends, and whatever the window and the names, each rider sees how to go on" {
  set_time_limit(5m)
  play_with_loaded_dice(() => {
    park = party()
    riders = [copy park.pat, copy park.kit]
    tour = start_tour(park)
    if each(false, true) {
      for rider in riders { change_name(rider, longest_name) }
    }

    tabs = riders.map(rider => rider.open_tab("/rides/{tour.ride_id()}"))
    for at, stars in ["5", "0", "x", "3", "4", "5"] {
      (width, height) = window_sizes[at % window_sizes.size]
      windows = tabs.map(tab => at_choices(tab, width, height))
      windows[at % 2].scroll_to_end()
      tour.earn(stars)
      wait(2s)
      if at == 5 {
        for window in windows { expect_ending_in_view(window, "See the board") }
        return
      }

      for window in windows { expect_ending_in_view(window, ready) }
      park.kit.send(tour.ready_for(at + 2))
      wait(2s)
      for window in windows { expect_ending_in_view(window, ready) }
      tour.go_on()
      wait(2s)
    }
  })
}

fn expect_ending_in_view(window: Viewport, way_on: Str) {
  expect window.shows(css(".outcome h2")) and window.shows(way_on)
  expect window.shows(css(".tour h2")) and window.shows(css(".tour [role=status]"))
}

fn is_above(tab: BrowserTab, upper: Str, lower: Str) -> Bool {
  viewport.bottom_of(tab.bounding_box(css(upper))) <= tab.bounding_box(css(lower)).y
}

test "the tour's panel goes under the picture just for its riders, and not in the replay" {
  set_time_limit(3m)
  play_with_loaded_dice(() => {
    park = party()
    tour = start_tour(park)
    address: Text = "/rides/{tour.ride_id()}"
    (kit, oli) = (park.kit.open_tab(address), park.oli.open_tab(address))
    for tab in [copy kit, copy oli] {
      tab.resize(360, 640)
      expect is_above(tab, ".tour", ".stage")
    }

    tour.earn("5")
    wait(2s)
    expect is_above(kit, ".stage", ".tour") and is_above(kit, ".tour", ".outcome")
    expect is_above(oli, ".tour", ".stage") and oli.bounding_box(css("html")).y == 0.0
    kit.click("Watch the replay")
    expect is_above(kit, ".tour", ".stage")
  })
}

// Taps where a control is, even if it takes no taps.
fn tap_over(tab: BrowserTab, control: Str) {
  (box, page) = (tab.bounding_box(control), tab.bounding_box(css("html")))
  tab.finger_down(css("html"), box.x + box.width / 2.0, box.y - page.y + box.height / 2.0)
  tab.finger_up()
}

// Pat's choice lands between Kit's taps. If Kit's own tap ended the ride, a scene would put off the
// next one for 0.7 seconds.
test "no tap presses what has taken the choices' place, until half a second has passed" {
  set_time_limit(3m)
  play_with_loaded_dice(() => {
    park = party()
    tour = start_tour(park)
    id = tour.ride_id()
    ride_on(park, id, "HHHHH------", "bssssbppppp")
    kit = park.kit.open_tab("/rides/{id}")
    _ = at_choices(kit, 360, 640)
    kit.tap("Pedal")
    park.pat.send(Server.playing.choose_grip(id, 12, :let_go))
    wait(300ms)
    expect kit.is_visible("Kit can ride a bike!")

    // Each tap takes 50ms, so the last begins half a second after the one on "Pedal".
    was = kit.screen()
    for control in ["Back to the outing", "Watch the replay", "Stop the tour", ready] {
      tap_over(kit, control)
    }

    wait(1s)
    expect kit.screen() == was and tour.card().ready is none
    tap_over(kit, ready)
    expect kit.is_visible("You're ready. Waiting for Pat…")
  })
}

test "a single ride's ending takes no taps at first either" {
  set_time_limit(3m)
  play_with_loaded_dice(() => {
    park = party()
    id = start_ride_on(park, course_of("322211100000"))
    ride_on(park, id, "--", "bb")
    kit = park.kit.open_tab("/rides/{id}")
    _ = at_choices(kit, 360, 640)
    kit.tap("Look back")
    park.pat.send(Server.playing.choose_grip(id, 3, :let_go))
    wait(300ms)
    expect kit.is_visible("Kit took a tumble")
    tap_over(kit, "Watch the replay")
    wait(1s)
    expect kit.address() == "/rides/{id}"
    tap_over(kit, "Watch the replay")
    expect kit.address() == "/rides/{id}/replay"
  })
}
