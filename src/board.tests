import server/scenarios { TestClient, kill, start }
import ./account { joined, signed_in }
import ./courses { QueuedRolls, Rolls }
import ./main { play, play_with_loaded_dice }
import ./outings { Party, party }
import ./rides { start_ride }
import ./tours { start_tour }

with scenarios, Rolls = QueuedRolls {}

// Each tour's first rider, total and place.
fn board_of(viewer: TestClient, park: Party) -> List<(Text, Int, Int?)> {
  viewer.send(Server.board.in_outing(park.id))
    .map(it => (copy it.tour.first.name, it.tour.stars, it.place))
}

// Four tours finish, with 15, 22, 15 and 9 stars. Hana's has the second 15, though it began before
// the first. One is then stopped with 25, and the last is on its second ride with 3.
pub fn ride_six_tours(park: Party) {
  hanas = start_tour(park, is_hanas: true)
  start_tour(park).earn("5304x3")
  start_tour(park).earn("55543x")
  hanas.earn("555xxx")
  start_tour(park).earn("x3x3x3")
  stopped = start_tour(park)
  stopped.earn("55555")
  park.hana.send(stopped.stopping())
  start_tour(park).earn("3?")
}

test "the board has tours under way, then finished ones by their stars, and then stopped ones" {
  set_time_limit(3m)
  play_with_loaded_dice(() => {
    park = party()
    ride_six_tours(park)
    kill()
    start([])
    for viewer in [copy park.hana, copy park.pat, copy park.kit, copy park.oli] {
      expect board_of(viewer, park) == [
        ("Pat", 3, none),
        ("Pat", 22, some(1)),
        ("Pat", 15, some(2)),
        ("Hana", 15, some(2)),
        ("Pat", 9, some(4)),
        ("Pat", 25, none),
      ]
    }
  })
}

test "tours under way are oldest first, and stopped ones latest started first" {
  play(() => {
    park = party()
    (pats, hanas) = (start_tour(park), start_tour(park, is_hanas: true))
    expect board_of(park.oli, park) == [("Pat", 0, none), ("Hana", 0, none)]
    for tour in each([copy pats, copy hanas], [copy hanas, copy pats]) {
      park.hana.send(tour.stopping())
    }

    expect board_of(park.oli, park) == [("Hana", 0, none), ("Pat", 0, none)]
  })
}

test "a sixth ride that's only called off earns a place, and one that's stopped doesn't" {
  play(() => {
    park = party()
    stopped = start_tour(park)
    stopped.earn("xxxxx?")
    park.kit.send(stopped.stopping())
    start_tour(park, is_hanas: true).earn("xxxxxx")
    expect board_of(park.oli, park) == [("Hana", 0, some(1)), ("Pat", 0, none)]
  })
}

test "a board has no single ride or other outing's tour, and is only for its outing" {
  play(() => {
    park = party()
    _ = (start_ride(park), start_tour(park.in_another_outing()))
    expect board_of(park.pat, park).is_empty()
    for outsider in [joined("Zed"), signed_in("admin")] {
      [real, missing] =
        [copy park.id, "none"].map(id => outsider.post_call(Server.board.in_outing(id))) else never
      expect real.status() == 404 and real.body == missing.body
    }
  })
}
