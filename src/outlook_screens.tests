// The stars that a ride can still earn, as the page shows them.
import test_tabs { BrowserTab, css }
import server/scenarios { wait }
import ./courses { QueuedRolls, Rolls }
import ./game { course_of }
import ./main { play, play_with_loaded_dice }
import ./outings { Party, party }
import ./playing { ride_on }
import ./ride_screens { open_ride }
import ./rides { start_ride_on }
import ./tours { start_tour }
import ./viewport { expect_to_fit }

with scenarios, test_tabs, Rolls = QueuedRolls {}

// The number, and whatever follows it.
pub fn outlook_on(tab: BrowserTab) -> List<Text> { tab.texts(css(".most-stars, .outlook p")) }

pub fn up_to(stars: Int, hold: Str, letting_go: Str) -> List<Text> {
  ["Up to {stars} stars", "See a hold {hold}", "See a letting go {letting_go}"]
}

const by_9 = "By stretch 9"
const no_stars: List<Text> = ["No stars this time"]

// A ride with everyone's tabs, which stay open from its start. `cards` has the outing's page and
// then, for a rider, the home screen.
data Viewer { page: BrowserTab, cards: List<BrowserTab> }
data Watched { park: Party, id: Text, pat: Viewer, kit: Viewer, oli: Viewer }

fn watch_new_ride() -> Watched {
  park = party()
  id = start_ride_on(park, course_of("100100122023"))
  (pat, kit, oli) = open_ride(park, id)
  outing: Text = "/outings/{park.id}"
  Watched {
    pat: Viewer { page: pat, cards: [park.pat.open_tab(outing), park.pat.open_tab("/")] },
    kit: Viewer { page: kit, cards: [park.kit.open_tab(outing), park.kit.open_tab("/")] },
    oli: Viewer { page: oli, cards: [park.oli.open_tab(outing)] },
    park,
    id,
  }
}

fn Watched.ride(self, grips: Str, moves: Str) {
  ride_on(@park, @id, grips, moves)
  wait(2s)
}

// A card has the number, and no marks.
fn Viewer.expect_shown(self, lines: [Text]) {
  expect outlook_on(@page) == lines
  for card in @cards { expect outlook_on(card) == lines[..min(1, lines.size)] }
}

fn Watched.expect_shown(self, lines: [Text]) {
  for viewer in [copy @pat, copy @kit, copy @oli] { viewer.expect_shown(lines) }
}

fn Watched.expect_earned(self, stars: Str) {
  @expect_shown([])
  for viewer in [copy @pat, copy @kit, copy @oli] {
    expect viewer.page.texts(css(".ride-stars strong")) == [stars]
  }
}

test "a new ride is up to 5 stars, and stays so as the pair get both look-back stars" {
  set_time_limit(3m)
  play_with_loaded_dice(() => {
    it = watch_new_ride()
    it.expect_shown(up_to(5, by_9, by_9))
    it.ride("-H", "pb")
    it.expect_shown(up_to(5, "Done", by_9))
    it.ride("------", "spsspp")
    it.expect_shown(up_to(5, "Done", by_9))
    it.ride("-", "b")
    it.expect_shown(up_to(5, "Done", "Done"))
    it.ride("---", "spp")
    it.expect_earned("5 stars")
  })
}

test "each missing star needs a stretch of its own, and a look back on stretch 10 is too late" {
  set_time_limit(3m)
  play_with_loaded_dice(() => {
    it = watch_new_ride()
    it.ride("H--H---", "ppppppp")
    it.expect_shown(up_to(5, by_9, by_9))
    it.ride("-", "p")
    it.expect_shown(up_to(4, by_9, by_9))
    it.ride("-", "p")
    it.expect_shown(up_to(3, "Missed", "Missed"))
    it.ride("-", "b")
    it.expect_shown(up_to(3, "Missed", "Missed"))
  })
}

test "a hold that the child didn't see earns nothing" {
  set_time_limit(3m)
  play_with_loaded_dice(() => {
    it = watch_new_ride()
    it.ride("--H-----", "bsspbspp")
    it.expect_shown(up_to(5, by_9, "Done"))
    it.ride("-", "p")
    it.expect_shown(up_to(4, "Missed", "Done"))
    it.ride("---", "spp")
    it.expect_earned("4 stars")
  })
}

test "a hold that's seen on stretch 10 leaves no stars and no marks, and the ride goes on" {
  set_time_limit(3m)
  play_with_loaded_dice(() => {
    it = watch_new_ride()
    it.ride("-H-------", "pbsbssppp")
    it.expect_shown(up_to(5, "Done", "Done"))
    it.ride("H", "b")
    it.expect_shown(no_stars)
    it.ride("-", "p")
    it.expect_shown(no_stars)
    it.ride("-", "p")
    it.expect_earned("0 stars")
  })
}

test "a hold on stretch 10 shows only to the parent, until the child sees one" {
  set_time_limit(3m)
  play_with_loaded_dice(() => {
    it = watch_new_ride()
    it.ride("-H-------H", "pbsbsspppp")
    it.pat.expect_shown(no_stars)
    it.kit.expect_shown(up_to(5, "Done", "Done"))
    it.oli.expect_shown(up_to(5, "Done", "Done"))
    it.ride("H", "b")
    it.expect_shown(no_stars)
  })
}

test "only the parent is shown that their breath has run out, once the fifth hold is ridden" {
  set_time_limit(3m)
  play_with_loaded_dice(() => {
    it = watch_new_ride()
    it.ride("HHHH", "pppp")
    it.park.pat.send(Server.playing.choose_grip(it.id, 5, :hold))
    wait(2s)
    it.expect_shown(up_to(5, by_9, by_9))
    it.park.kit.send(Server.playing.choose_move(it.id, 5, :pedal))
    wait(2s)
    it.pat.expect_shown(up_to(4, "Missed", by_9))
    it.kit.expect_shown(up_to(5, by_9, by_9))
    it.oli.expect_shown(up_to(5, by_9, by_9))
  })
}

test "a tour's ride shows what it can still earn, which isn't counted in the tour's stars" {
  play_with_loaded_dice(() => {
    park = party()
    tour = start_tour(park)
    tour.earn("45?")
    (pat, kit, oli) = open_ride(park, tour.ride_id())
    for tab in [copy pat, copy kit, copy oli] {
      expect tab.is_visible("Ride 3 of 6 · 9 stars so far")
      expect outlook_on(tab) == up_to(5, by_9, by_9)
    }

    outing = park.oli.open_tab("/outings/{park.id}")
    expect outlook_on(outing) == ["Up to 5 stars"]
    expect outing.texts(css(".board .total")) == ["9 stars"]

    kit.click("Call off")
    kit.click("Call it off")
    wait(2s)
    for tab in [pat, kit, oli] {
      expect tab.is_visible("0 stars") and not tab.screen().contains("Up to")
    }

    expect outlook_on(outing).is_empty()
  })
}

test "at 360 pixels, the number and the marks take three lines, and none is off the side" {
  set_time_limit(3m)
  play_with_loaded_dice(() => {
    park = party()
    tour = start_tour(park)
    tour.earn("45?")
    (pat, kit, oli) = open_ride(park, tour.ride_id())
    for tab in [pat, kit, oli] {
      expect_to_fit(tab, 360, ".outlook *")
      expect not tab.overflows_horizontally(css(".outlook"))

      // Two lines of this text would be over 40 pixels high.
      lines = tab.bounding_boxes(css(".outlook > *"))
      expect lines.size == 3 and lines.all(line => line.height < 30.0)
    }
  })
}
