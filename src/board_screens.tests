// The board, as an outing's page shows it.
import test_tabs { BrowserTab, css, role }
import server/scenarios { wait }
import ./account { UserName, change_name }
import ./board { ride_six_tours }
import ./courses { QueuedRolls, Rolls }
import ./main { play, play_with_loaded_dice }
import ./outings { party }
import ./rides { all_rides, start_ride }
import ./tours { start_tour }
import ./viewport { expect_to_fit, longest_name }

with scenarios, test_tabs, Rolls = QueuedRolls {}

fn rows(tab: BrowserTab) -> List<Text> {
  cells = tab.texts(css(".board :is(.riders, .place, .ride-links, .total)"))
  cells.chunks(4).map(row => "{row[1]}: {row[0]}, {row[2].words().list().join("")}, {row[3]}")
}

test "everyone sees the board, with each tour's place, riders, rides and total" {
  set_time_limit(3m)
  play_with_loaded_dice(() => {
    park = party()
    ride_six_tours(park)
    for viewer in [copy park.hana, copy park.kit, copy park.oli] {
      tab = viewer.open_tab("/outings/{park.id}")
      expect rows(tab) == [
        "Under way: Pat and Kit, 3, 3 stars",
        "1: Pat and Kit, 555430, 22 stars",
        "2: Pat and Kit, 530403, 15 stars",
        "2: Hana and Oli, 555000, 15 stars",
        "4: Pat and Kit, 030303, 9 stars",
        "Stopped: Pat and Kit, 55555, 25 stars",
      ]
    }
  })
}

test "the board appears with the first tour, keeps up, and links to each ride" {
  play_with_loaded_dice(() => {
    park = party()
    park.hana.send(Server.rides.call_off(start_ride(park)))
    oli = park.oli.open_tab("/outings/{park.id}")
    expect not oli.is_visible("The board")
    tour = start_tour(park)
    wait(2s)
    expect rows(oli) == ["Under way: Pat and Kit, , 0 stars"]
    tour.earn("45?")
    wait(2s)
    expect rows(oli) == ["Under way: Pat and Kit, 45, 9 stars"]

    for at, link in ["Ride 1, 4 stars", "Ride 2, 5 stars", "Ride 3, under way"] {
      oli.click(link)
      expect oli.address() == "/rides/{all_rides(park)[at + 1].id}"
      oli.back()
    }
  })
}

test "sorting Past rides by stars leaves a tour's rides in their order on the board" {
  play_with_loaded_dice(() => {
    park = party()
    start_tour(park).earn("5304x3")
    oli = park.oli.open_tab("/outings/{park.id}")
    oli.click(role(:button, "Stars"))
    past = oli.texts(css("section:not(.board) tbody td")).chunks(6)
    expect past.map(row => copy row[4]) == ["0", "0", "3", "3", "4", "5"]
    expect rows(oli) == ["1: Pat and Kit, 530403, 15 stars"]
  })
}

test "the host stops one tour of two from the board, where a friend can stop only their own" {
  play(() => {
    park = party()
    _ = (start_tour(park), start_tour(park, is_hanas: true))
    (hana, oli) =
      (park.hana.open_tab("/outings/{park.id}"), park.oli.open_tab("/outings/{park.id}"))
    expect oli.is_visible("Stop the tour of Hana and Oli") and oli.count(css(".board button")) == 1
    hana.click("Stop the tour of Pat and Kit")
    hana.click("Stop it")
    wait(2s)
    expect rows(oli) == ["Under way: Hana and Oli, , 0 stars", "Stopped: Pat and Kit, 0, 0 stars"]
  })
}

test "the board calls a rider who has gone what their rides do" {
  play(() => {
    park = party()
    start_tour(park).call_off()
    kit = park.kit.open_tab("/outings/{park.id}")
    park.pat.send(Server.outings.leave(park.id))
    change_name(park.pat, "Patty")
    wait(2s)
    expect rows(kit) == ["Stopped: Pat and Kit, 0, 0 stars"]
    _ = park.pat.send(Server.outings.join(park.code()))
    wait(2s)
    expect rows(kit) == ["Stopped: Patty and Kit, 0, 0 stars"]
  })
}

test "with the longest names, none of the board or of a tour's other screens is off the side" {
  set_time_limit(5m)
  play_with_loaded_dice(() => {
    park = party()
    ride_six_tours(park)
    ride_id = copy park.kit.send(Server.rides.mine())[0].id
    park.kit.send(Server.rides.call_off(ride_id))
    change_name(park.pat, longest_name)
    change_name(park.kit, UserName.of("Kit " + "Montgomery-".repeat(8)) else never)
    hana = park.hana.open_tab("/outings/{park.id}")
    for width in [360, 700, 1_000] {
      expect_to_fit(hana, width, ".board :is(table, td, span, strong, a, button), .tour-offer *")
      expect not hana.overflows_horizontally(css(".board :has(> table)"))
    }

    kit = park.kit.open_tab("/rides/{ride_id}")
    kit.click("Ready for the next ride")
    expect_to_fit(kit, 360, ".tour *, .ride-stars *")
    kit.visit("/")
    expect_to_fit(kit, 360, ".rides *")
  })
}
