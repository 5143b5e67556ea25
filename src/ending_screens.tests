// What a tour's riders have in view as a ride ends under their fingers.
import test_tabs { BoundingBox, BrowserTab, css }
import server/scenarios { wait }
import ./courses { QueuedRolls, Rolls }
import ./main { play_with_loaded_dice }
import ./outings { party }
import ./playing { ride_on }
import ./tours { start_tour }
import ./viewport { Viewport }

with scenarios, test_tabs, Rolls = QueuedRolls {}

const ready = "Ready for the next ride"

fn words(text: Str) -> Text { css("main :is(h2, p)", text: text) }

fn at_choices(tab: BrowserTab, width: Int, height: Int) -> Viewport {
  window = viewport.of(tab, width, height)
  window.scroll_just_to(css(".choices"))
  window
}

// Taps a point of the window, whatever is there by now.
fn tap_at(tab: BrowserTab, x: F64, y: F64) {
  tab.finger_down(css("html"), x, y - tab.bounding_box(css("html")).y)
  tab.finger_up()
}

fn tap_middle(tab: BrowserTab, box: BoundingBox) {
  tap_at(tab, box.x + box.width / 2.0, box.y + box.height / 2.0)
}

test "a child who wins on a phone sees that, the Ready button and who is ready" {
  set_time_limit(3m)
  play_with_loaded_dice(() => {
    park = party()
    tour = start_tour(park)
    tour.earn("45?")
    id = tour.ride_id()
    ride_on(park, id, "HHHHH------", "bssssbppppp")
    park.pat.send(Server.playing.choose_grip(id, 12, :let_go))
    kit = park.kit.open_tab("/rides/{id}")
    phone = at_choices(kit, 360, 640)
    spot = kit.bounding_box("Pedal")
    tap_middle(kit, spot)
    wait(400ms)
    tap_middle(kit, spot)
    wait(2s)
    expect kit.address() == "/rides/{id}" and tour.stars() == [4, 5, 5]
    expect phone.shows(words("Kit can ride a bike!")) and phone.shows(ready)
    expect phone.shows(words("Nobody is ready for ride 4 yet."))

    park.pat.send(tour.ready_for(4))
    wait(2s)
    expect phone.shows(words("Pat is ready. Waiting for you…")) and phone.shows(ready)
  })
}

test "a fall on the sixth ride shows both riders the total and the way to the board" {
  set_time_limit(3m)
  play_with_loaded_dice(() => {
    park = party()
    tour = start_tour(park)
    tour.earn("45530?")
    phones = [copy park.pat, copy park.kit].map(
      rider => at_choices(rider.open_tab("/rides/{tour.ride_id()}"), 360, 640)
    )

    tour.earn("0")
    wait(2s)
    for phone in phones {
      expect phone.shows(words("Pat took a tumble"))
      expect phone.shows(words("Ride 6 of 6 · 17 stars in all")) and phone.shows("See the board")
    }
  })
}
