// Everyone in an outing has a number there, by which friends with one name are told apart.
import tasks
import test_tabs { BrowserTab, css }
import server/scenarios { TestClient, kill, start, wait }
import ./account { change_name, joined }
import ./main { play }
import ./outings
import ./rides

with scenarios, test_tabs

const blank = "\u{2800}"

// Hana hosts an outing, which the others have joined in this order.
data Namesakes {
  id: Text,
  code: Text,
  hana: TestClient,
  sam: TestClient,
  second_sam: TestClient,
  nameless: TestClient,
}

fn namesakes() -> Namesakes {
  (nameless, second_sam, sam, hana) = (joined("Nat"), joined("Sal"), joined("Sam"), joined("Hana"))
  change_name(second_sam, "Sam")
  change_name(nameless, blank)
  id = hana.send(Server.outings.start("Sunday in the park"))
  code = hana.send(Server.outings.one(id)).code else panic("the host sees the code")
  for friend in [copy sam, copy second_sam, copy nameless] {
    _ = friend.send(Server.outings.join(code))
  }

  Namesakes { id, code, hana, sam, second_sam, nameless }
}

// Each row of "Who's here", as its number and then its name.
fn rows(tab: BrowserTab) -> List<Text> {
  numbers = tab.texts(css(".friends .bib"))
  names = tab.texts(css(".friends .name"))
  List.filled_by(numbers.size, i => "{numbers[i]} {names[i]}")
}

test "an older outing's host is 1, even if the clock was put back before a friend joined" {
  var db = State {}
  db.outings.insert("park", state.Outing { name: "Park", host_id: "cy", code: "A" })
  for (id, after) in [("ann", 3h), ("bo", 1h), ("cy", 2h)] {
    db.friends.insert(("park", id), Membership { joined: Moment.epoch() + after })
  }

  number_by_arrival(edit db, "park")
  expect db.friends.all().values().map(it => it.number) == [some(3), some(2), some(1)]
}

test "everyone sees the same numbers, and \"You\" on their own row alone" {
  play(() => {
    park = namesakes()
    for i, friend in [copy park.hana, copy park.sam, copy park.second_sam, copy park.nameless] {
      tab = friend.open_tab("/outings/{park.id}")
      expect rows(tab) == ["#1 Hana", "#2 Sam", "#3 Sam", "#4 {blank}"]
      expect tab.texts(css(".friends .you")) == ["You"]
      expect tab.texts(css(".friends li:has(.you) .bib")) == ["#{i + 1}"]
    }
  })
}

test "the host pairs and removes the Sam whom they mean" {
  play(() => {
    park = namesakes()
    host = park.hana.open_tab("/outings/{park.id}")
    expect host.texts(css("option"))[..4] == ["#1 Hana", "#2 Sam", "#3 Sam", "#4 {blank}"]
    host.type("Parent", "#3 Sam")
    host.type("Child", "#2 Sam")
    host.click("Start the ride")
    expect park.second_sam.send(Server.rides.mine()).map(ride => ride.seat) == [:parent]
    expect park.sam.send(Server.rides.mine()).map(ride => ride.seat) == [:child]
    expect host.texts(css(".who strong")) == ["Sam is teaching Sam"]

    host.click("Remove #3 Sam")
    expect host.texts(css("dialog h2")) == ["Remove #3 Sam?"]
    host.click("Remove")
    expect park.second_sam.send(Server.outings.mine()).is_empty()
    expect rows(host) == ["#1 Hana", "#2 Sam", "#4 {blank}"]
  })
}

test "a number is kept through comings, goings, a new name and a restart" {
  play(() => {
    (park, kit) = (namesakes(), joined("Kit"))
    host = park.hana.open_tab("/outings/{park.id}")
    park.sam.send(Server.outings.leave(park.id))
    wait(2s)
    expect rows(host) == ["#1 Hana", "#3 Sam", "#4 {blank}"]

    for friend in [copy kit, copy park.sam, copy park.second_sam] {
      _ = friend.send(Server.outings.join(park.code))
    }

    change_name(park.nameless, "Hana")
    wait(2s)
    everyone: List<Text> = ["#1 Hana", "#3 Sam", "#4 Hana", "#2 Kit", "#5 Sam"]
    expect rows(host) == everyone

    kill()
    start([])
    host.reload()
    expect rows(host) == everyone
    expect rows(kit.open_tab("/outings/{kit.send(Server.outings.start("Pier"))}")) == ["#1 Kit"]
  })
}

test "friends who join at the same moment each get a number of their own" {
  play(() => {
    park = namesakes()
    comers = [copy park.sam, copy park.second_sam, copy park.nameless]
    for friend in comers { friend.send(Server.outings.leave(park.id)) }
    simulate(only: [], () => {
      replies = tasks.map_index(3, i => comers[i].post_call(Server.outings.join(park.code)))
      expect replies.all(reply => reply.status() == 200)
      friends = park.hana.send(Server.outings.one(park.id)).friends
      expect friends.map(friend => friend.number).sorted() == [1, 2, 3, 4]
    })
  })
}
