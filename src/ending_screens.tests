// What a tour's riders have in view as a ride ends under their fingers.
import test_tabs { BoundingBox, BrowserTab, css }
import server/scenarios { wait }
import ./account { change_name }
import ./courses { QueuedRolls, Rolls }
import ./main { play_with_loaded_dice }
import ./outings { party }
import ./playing { ride_on }
import ./tours { start_tour }
import ./viewport { Viewport, longest_name, window_sizes }

with scenarios, test_tabs, Rolls = QueuedRolls {}

const ready = "Ready for the next ride"

fn words(text: Str) -> Text { css("main :is(h2, p)", text: text) }

fn at_choices(tab: BrowserTab, width: Int, height: Int) -> Viewport {
  window = viewport.of(tab, width, height)
  window.scroll_just_to(css(".choices"))
  window
}

// Taps a point of the window, whatever is there by now.
fn tap_at(tab: BrowserTab, x: F64, y: F64) {
  tab.finger_down(css("html"), x, y - tab.bounding_box(css("html")).y)
  tab.finger_up()
}

fn tap_middle(tab: BrowserTab, box: BoundingBox) {
  tap_at(tab, box.x + box.width / 2.0, box.y + box.height / 2.0)
}

test "a child who wins on a phone sees that, the Ready button and who is ready" {
  set_time_limit(3m)
  play_with_loaded_dice(() => {
    park = party()
    tour = start_tour(park)
    tour.earn("45?")
    id = tour.ride_id()
    ride_on(park, id, "HHHHH------", "bssssbppppp")
    park.pat.send(Server.playing.choose_grip(id, 12, :let_go))
    kit = park.kit.open_tab("/rides/{id}")
    phone = at_choices(kit, 360, 640)
    spot = kit.bounding_box("Pedal")
    tap_middle(kit, spot)
    wait(400ms)
    tap_middle(kit, spot)
    wait(2s)
    expect kit.address() == "/rides/{id}" and tour.stars() == [4, 5, 5]
    expect phone.shows(words("Kit can ride a bike!")) and phone.shows(ready)
    expect phone.shows(words("Nobody is ready for ride 4 yet."))

    park.pat.send(tour.ready_for(4))
    wait(2s)
    expect phone.shows(words("Pat is ready. Waiting for you…")) and phone.shows(ready)
  })
}

test "a fall on the sixth ride shows both riders the total and the way to the board" {
  set_time_limit(3m)
  play_with_loaded_dice(() => {
    park = party()
    tour = start_tour(park)
    tour.earn("45530?")
    phones = [copy park.pat, copy park.kit].map(
      rider => at_choices(rider.open_tab("/rides/{tour.ride_id()}"), 360, 640)
    )

    tour.earn("0")
    wait(2s)
    for phone in phones {
      expect phone.shows(words("Pat took a tumble"))
      expect phone.shows(words("Ride 6 of 6 · 17 stars in all")) and phone.shows("See the board")
    }
  })
}

test "however a ride ends, and whatever the window and the names, each rider sees how to go on" {
  set_time_limit(5m)
  play_with_loaded_dice(() => {
    park = party()
    riders = [copy park.pat, copy park.kit]
    if each(false, true) {
      for rider in riders { change_name(rider, longest_name) }
    }

    tour = start_tour(park)
    tabs = riders.map(rider => rider.open_tab("/rides/{tour.ride_id()}"))
    for at, stars in ["5", "0", "x", "3", "4", "5"] {
      (width, height) = window_sizes[at % window_sizes.size]
      windows = tabs.map(tab => at_choices(tab, width, height))
      windows[at % 2].scroll_to_end()
      tour.earn(stars)
      wait(2s)
      if at == 5 {
        for window in windows { expect_ending_in_view(window, "See the board") }
        return
      }

      for window in windows { expect_ending_in_view(window, ready) }
      park.kit.send(tour.ready_for(at + 2))
      wait(2s)
      for window in windows { expect_ending_in_view(window, ready) }
      tour.go_on()
      wait(2s)
    }
  })
}

fn expect_ending_in_view(window: Viewport, way_on: Str) {
  expect window.shows(css(".outcome h2")) and window.shows(way_on)
  expect window.shows(css(".tour h2")) and window.shows(css(".tour [role=status]"))
}

test "no tap presses what has taken the choices' place, until half a second has passed" {
  set_time_limit(5m)
  play_with_loaded_dice(() => {
    park = party()
    tour = start_tour(park)
    id = tour.ride_id()
    ride_on(park, id, "HHHHH------", "bssssbppppp")
    kit = park.kit.open_tab("/rides/{id}")
    _ = at_choices(kit, 360, 640)
    let_go = Server.playing.choose_grip(id, 12, :let_go)
    is_kit_last = each(false, true)
    if is_kit_last { park.pat.send(let_go) }
    kit.tap("Pedal")
    if not is_kit_last { park.pat.send(let_go) }
    wait(400ms)
    expect kit.is_visible("Kit can ride a bike!")

    was = kit.screen()
    for control in [ready, "Stop the tour", "Watch the replay", "Back to the outing"] {
      tap_middle(kit, kit.bounding_box(control))
    }

    wait(1s)
    expect kit.screen() == was and tour.card().ready is none
    tap_middle(kit, kit.bounding_box(ready))
    expect kit.is_visible("You're ready. Waiting for Pat…")
  })
}
