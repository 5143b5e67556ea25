// Starts the server on stores that earlier releases wrote.
import test_tabs { css }
import server/scenarios { TestClient, anonymous, checkpoint, kill, start }
import ./account { change_name, mailed_code, signed_in }
import ./main { play_on }
import ./outings
import ./outlook_screens { outlook_on, up_to }
import ./playing
import ./reset
import ./rides

with scenarios

// A scene can't check a password that the built server hashed, so they choose it again.
fn returning(name: Str) -> TestClient {
  since = checkpoint()
  anonymous().send(Server.reset.send_link("{name}@example.com"))
  anonymous().send(Server.reset.set_password(mailed_code(name, since), "a-password"))
  signed_in(name)
}

// ## From the last release without numbers
// Hana started "Sunday in the park", and Pat, Kit and Oli joined in that order. Pat rode a stretch
// as Kit's parent, and left. Kit is now Oli's parent, and has sealed a hold. Then Oli started
// "Monday on the pier", and Pat and Hana joined. The accounts' ids run Oli, Kit, Pat, Hana.

const before_numbers = embed "../test/before_numbers/"
const park_code = "342M-CYXC-Q5AD"

// Returns the park's id and the pier's.
fn outing_ids(hana: TestClient) -> (Text, Text) {
  [pier, park] = hana.send(Server.outings.mine()) else panic("Hana is in both")
  (park.id, pier.id)
}

fn friends(client: TestClient, outing_id: Str) -> List<Text> {
  client.send(Server.outings.one(outing_id)).friends.map(it => "{it.number} {it.name}")
}

test "saved outings are numbered in the order that friends joined, and only once" {
  play_on(before_numbers, () => {
    hana = returning("hana")
    (park, pier) = outing_ids(hana)
    expect friends(hana, park) == ["1 Hana", "2 Kit", "3 Oli"]
    expect friends(hana, pier) == ["1 Oli", "2 Pat", "3 Hana"]

    returning("kit").send(Server.outings.leave(park))
    kill()
    start([])
    expect friends(hana, park) == ["1 Hana", "3 Oli"]
    expect returning("pat").send(Server.outings.join(park_code)) == park
    expect friends(hana, park) == ["1 Hana", "3 Oli", "2 Pat"]
  })
}

test "saved rides still open, and one that was under way goes on" {
  play_on(before_numbers, () => {
    (kit, oli) = (returning("kit"), returning("oli"))
    (park, _) = outing_ids(returning("hana"))
    [current, past] = kit.send(Server.rides.in_outing(park)) else panic("there were two")
    expect kit.send(Server.playing.ride(past.id)).replay?.frames.size == 1
    oli.send(Server.playing.choose_move(current.id, 1, :look_back))
    expect oli.send(Server.playing.ride(current.id)).sight.steps.map(it => it.glimpse)
      == [some(:hold)]
  })
}

test "someone who went before names were kept is a former friend, until they come back" {
  play_on(before_numbers, () => {
    (hana, pat) = (returning("hana"), returning("pat"))
    listing = Server.rides.in_outing(outing_ids(hana).0)
    change_name(pat, "Patty")
    expect hana.send(listing).map(ride => ride.parent.name) == ["Kit", "Former friend"]
    _ = pat.send(Server.outings.join(park_code))
    expect hana.send(listing).map(ride => ride.parent.name) == ["Kit", "Patty"]
  })
}

// ## From the last release without tours
// Hana started an outing, and won a ride as Kit's parent. Kit looked back once, on stretch 3, and
// saw that she had let go.

const before_tours = embed "../test/before_tours/"

test "a ride that was saved before there were stars shows its stars, and isn't on the board"
    with test_tabs {
  play_on(before_tours, () => {
    tab = returning("kit").open_tab("/")
    tab.click("Sunday in the park")
    expect tab.texts(css("tbody td"))[..5] == ["Won", "Hana", "Kit", "Duck Pond Loop", "4"]
    expect not tab.is_visible("The board")
    tab.click("Won")
    expect tab.texts(css(".awards li"))
      == ["3 stars for winning", "1 star for looking back and seeing that the parent had let go"]
  })
}

// ## From the last release that didn't show what a ride can still earn
// Pat and Kit have ridden nine stretches. Pat held on only on 6, and Kit looked back only there.

const before_outlooks = embed "../test/before_outlooks/"

test "a ride that was saved under way shows what it can still earn" with test_tabs {
  play_on(before_outlooks, () => {
    for (name, link) in [
      ("pat", "Ride as the parent"),
      ("kit", "Ride as the child"),
      ("oli", "Watch Pat and Kit"),
    ] {
      tab = returning(name).open_tab("/")
      tab.click("Sunday in the park")
      expect outlook_on(tab) == ["Up to 4 stars"]
      tab.click(link)
      expect outlook_on(tab) == up_to(4, "Done", "Missed")
    }
  })
}

// ## From the last version that could be built but not released
// Pat and Kit are on a tour, and have earned 4, 4 and 0. Neither is ready for ride 4.

const before_releases = embed "../test/before_releases/"

test "a tour that was saved between rides goes on" with test_tabs {
  play_on(before_releases, () => {
    (pat, kit) = (returning("pat").open_tab("/"), returning("kit").open_tab("/"))
    for tab in [pat, copy kit] {
      tab.click("Go to your tour")
      tab.click("Ready for the next ride")
    }

    expect kit.is_visible("Ride 4 of 6 · 8 stars so far")
    expect kit.is_visible("Orchard Lane · You're the parent")
  })
}
