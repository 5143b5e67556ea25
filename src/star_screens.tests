// Stars, as the page shows them.
import test_tabs { css }
import server/scenarios { wait }
import ./courses { QueuedRolls, Rolls }
import ./game { course_of }
import ./main { play, play_with_loaded_dice }
import ./outings { party }
import ./playing { ride_on }
import ./rides { start_ride, start_ride_on }

with scenarios, test_tabs, Rolls = QueuedRolls {}

pub const for_winning = "3 stars for winning"
pub const for_a_hold = "1 star for looking back and seeing the parent holding on"
pub const for_a_letting_go = "1 star for looking back and seeing that the parent had let go"

test "a ride that's over shows everyone its stars and what earned them, and so does Past rides" {
  set_time_limit(3m)
  play_with_loaded_dice(() => {
    park = party()
    rides: List<(Str, Str, Str, List<Text>)> = [
      ("HH--H-H-----", "pppsppppsppp", "3 stars", [for_winning]),
      ("HH--H-H-----", "pbpsppppsppp", "4 stars", [for_winning, for_a_hold]),
      ("HH--H-H-----", "pbpsbpppsppp", "4 stars", [for_winning, for_a_hold]),
      ("HH--H-H-----", "pbpsppppbppp", "5 stars", [for_winning, for_a_hold, for_a_letting_go]),
      ("HH--H-H-----", "pppsppppsbpp", "3 stars", [for_winning]),
      ("-H---", "bbpbb", "0 stars", []),
      ("HH--H-H---H-", "pbpbppppsppp", "0 stars", []),
    ]
    for (grips, moves, stars, awards) in rides {
      id = start_ride_on(park, course_of("321020210010"))
      ride_on(park, id, grips, moves)
      for viewer in [copy park.kit, copy park.oli] {
        tab = viewer.open_tab("/rides/{id}")
        expect tab.texts(css(".ride-stars strong")) == [stars]
        expect tab.texts(css(".awards li")) == awards
        expect "{tab.count(css(".ride-stars .lit"))} stars" == stars
        tab.close()
      }
    }

    tab = park.oli.open_tab("/outings/{park.id}")
    expect tab.texts(css("tbody td")).chunks(6).map(row => "{row[0]} {row[4]}").reversed()
      == ["Won 3", "Won 4", "Won 4", "Won 5", "Won 3", "Fell on stretch 5 0", "Held too long 0"]
  })
}

test "a ride shows no stars until it's over" {
  play(() => {
    park = party()
    id = start_ride(park)
    ride_on(park, id, "H", "b")
    kit = park.kit.open_tab("/rides/{id}")
    expect kit.count(css(".ride-stars")) == 0
    expect park.kit.send(Server.rides.mine())[0].stars is none

    park.hana.send(Server.rides.call_off(id))
    wait(2s)
    expect kit.is_visible("0 stars") and kit.is_visible("Only a ride that's won earns stars.")
  })
}
