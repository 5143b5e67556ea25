// Starts the server on stores that earlier releases wrote.
//
// The first is from the last release without numbers. In it, Hana started "Sunday in the park", and
// Pat, Kit and Oli joined in that order. Pat rode a stretch as Kit's parent, and left. Kit is now
// Oli's parent, and has sealed a hold. Then Oli started "Monday on the pier", and Pat and Hana
// joined. The accounts' ids run Oli, Kit, Pat, Hana.
import test_tabs { css }
import server/scenarios { TestClient, anonymous, checkpoint, kill, start }
import ./account { change_name, mailed_code, signed_in }
import ./main { play_on }
import ./outings
import ./outlook_screens { outlook_on, up_to }
import ./playing
import ./reset
import ./rides

with scenarios

const park_code = "342M-CYXC-Q5AD"

const state_0: [u8] = embed "../test/before_numbers/state.0"
const state_1: [u8] = embed "../test/before_numbers/state.1"
const state_end: [u8] = embed "../test/before_numbers/state.end"

fn play_upgraded(scene: fn()) {
  play_on(
    [("data/state.0", state_0), ("data/state.1", state_1), ("data/state.end", state_end)],
    scene,
  )
}

// A scene can't check a password that the built server hashed, so they choose it again.
fn returning(name: Str) -> TestClient {
  since = checkpoint()
  anonymous().send(Server.reset.send_link("{name}@example.com"))
  anonymous().send(Server.reset.set_password(mailed_code(name, since), "a-password"))
  signed_in(name)
}

// Returns the park's id and the pier's.
fn outing_ids(hana: TestClient) -> (Text, Text) {
  [pier, park] = hana.send(Server.outings.mine()) else panic("Hana is in both")
  (park.id, pier.id)
}

fn friends(client: TestClient, outing_id: Str) -> List<Text> {
  client.send(Server.outings.one(outing_id)).friends.map(it => "{it.number} {it.name}")
}

test "saved outings are numbered in the order that friends joined, and only once" {
  play_upgraded(() => {
    hana = returning("hana")
    (park, pier) = outing_ids(hana)
    expect friends(hana, park) == ["1 Hana", "2 Kit", "3 Oli"]
    expect friends(hana, pier) == ["1 Oli", "2 Pat", "3 Hana"]

    returning("kit").send(Server.outings.leave(park))
    kill()
    start([])
    expect friends(hana, park) == ["1 Hana", "3 Oli"]
    expect returning("pat").send(Server.outings.join(park_code)) == park
    expect friends(hana, park) == ["1 Hana", "3 Oli", "2 Pat"]
  })
}

test "saved rides still open, and one that was under way goes on" {
  play_upgraded(() => {
    (kit, oli) = (returning("kit"), returning("oli"))
    (park, _) = outing_ids(returning("hana"))
    [current, past] = kit.send(Server.rides.in_outing(park)) else panic("there were two")
    expect kit.send(Server.playing.ride(past.id)).replay?.frames.size == 1
    oli.send(Server.playing.choose_move(current.id, 1, :look_back))
    expect oli.send(Server.playing.ride(current.id)).sight.steps.map(it => it.glimpse)
      == [some(:hold)]
  })
}

test "someone who went before names were kept is a former friend, until they come back" {
  play_upgraded(() => {
    (hana, pat) = (returning("hana"), returning("pat"))
    listing = Server.rides.in_outing(outing_ids(hana).0)
    change_name(pat, "Patty")
    expect hana.send(listing).map(ride => ride.parent.name) == ["Kit", "Former friend"]
    _ = pat.send(Server.outings.join(park_code))
    expect hana.send(listing).map(ride => ride.parent.name) == ["Kit", "Patty"]
  })
}

// ## From the last release without tours
// Hana started an outing, and won a ride as Kit's parent. Kit looked back once, on stretch 3, and
// saw that she had let go.

const before_tours_0: [u8] = embed "../test/before_tours/state.0"
const before_tours_1: [u8] = embed "../test/before_tours/state.1"
const before_tours_end: [u8] = embed "../test/before_tours/state.end"

fn play_from_before_tours(scene: fn()) {
  play_on(
    [
      ("data/state.0", before_tours_0),
      ("data/state.1", before_tours_1),
      ("data/state.end", before_tours_end),
    ],
    scene,
  )
}

test "a ride that was saved before there were stars shows its stars, and isn't on the board"
    with test_tabs {
  play_from_before_tours(() => {
    tab = returning("kit").open_tab("/")
    tab.click("Sunday in the park")
    expect tab.texts(css("tbody td"))[..5] == ["Won", "Hana", "Kit", "Duck Pond Loop", "4"]
    expect not tab.is_visible("The board")
    tab.click("Won")
    expect tab.texts(css(".awards li"))
      == ["3 stars for winning", "1 star for looking back and seeing that the parent had let go"]
  })
}

// ## From the last release that didn't show what a ride can still earn
// Pat and Kit have ridden nine stretches. Pat held on only on 6, and Kit looked back only there.

const before_outlooks_0: [u8] = embed "../test/before_outlooks/state.0"
const before_outlooks_1: [u8] = embed "../test/before_outlooks/state.1"
const before_outlooks_end: [u8] = embed "../test/before_outlooks/state.end"

test "a ride that was saved under way shows what it can still earn" with test_tabs {
  files: List<(Str, [u8])> = [
    ("data/state.0", before_outlooks_0),
    ("data/state.1", before_outlooks_1),
    ("data/state.end", before_outlooks_end),
  ]
  play_on(files, () => {
    for (name, link) in [
      ("pat", "Ride as the parent"),
      ("kit", "Ride as the child"),
      ("oli", "Watch Pat and Kit"),
    ] {
      tab = returning(name).open_tab("/")
      tab.click("Sunday in the park")
      expect outlook_on(tab) == ["Up to 4 stars"]
      tab.click(link)
      expect outlook_on(tab) == up_to(4, "Done", "Missed")
    }
  })
}

// ## From the last version that could be built but not released
// Pat and Kit are on a tour, and have earned 4, 4 and 0. Neither is ready for ride 4.

const before_releases_0: [u8] = embed "../test/before_releases/state.0"
const before_releases_1: [u8] = embed "../test/before_releases/state.1"
const before_releases_end: [u8] = embed "../test/before_releases/state.end"

test "a tour that was saved between rides goes on" with test_tabs {
  files: List<(Str, [u8])> = [
    ("data/state.0", before_releases_0),
    ("data/state.1", before_releases_1),
    ("data/state.end", before_releases_end),
  ]
  play_on(files, () => {
    (pat, kit) = (returning("pat").open_tab("/"), returning("kit").open_tab("/"))
    for tab in [pat, copy kit] {
      tab.click("Go to your tour")
      tab.click("Ready for the next ride")
    }

    expect kit.is_visible("Ride 4 of 6 · 8 stars so far")
    expect kit.is_visible("Orchard Lane · You're the parent")
  })
}
