// The host's form for pairing two friends.
import test_tabs { BrowserTab, css, role }
import server/scenarios { wait }
import ./account { change_name }
import ./main { play }
import ./outings { Party, party }
import ./board
import ./rides { all_rides, ride_of }
import ./tour_cards
import ./tours
import ./viewport

with scenarios, test_tabs

const ride_button = "Start the ride"
const tour_button = "Start a tour"

// What's in Parent and Child, with "" for one that's empty.
fn picks(park: Party, tab: BrowserTab) -> List<Text> {
  friends = park.page().friends
  ["Parent", "Child"].map(
    label => friends.first_where(it => it.id == tab.value(role(:field, label)))?.name else ""
  )
}

// Oldest first, as in "Pat Kit".
fn pairs(park: Party) -> List<Text> {
  all_rides(park).map(ride => "{ride.parent.name} {ride.child.name}")
}

// `click` won't try a button that's marked as disabled, but a person can.
fn press(tab: BrowserTab, button: Str) {
  tab.press_in(button, "enter")
  wait(1s)
}

test "the host pairs everyone up, and is only offered the friends who are free" {
  play(() => {
    park = party()
    (host, pat) = (park.hana.open_tab("/outings/{park.id}"), park.pat.open_tab("/"))
    host.type("Parent", "#3 Kit")
    host.type("Child", "#2 Pat")
    host.click("Swap them")
    host.click("Orchard Lane")
    host.click(ride_button)
    expect host.texts(css(".who small")) == ["Orchard Lane · Stretch 1 of 12"]
    expect host.texts(css("option")) == ["", "#1 Hana", "#4 Oli", "", "#1 Hana", "#4 Oli"]

    host.type("Parent", "#1 Hana")
    host.type("Child", "#4 Oli")
    host.click(ride_button)
    expect host.texts(css(".who strong")) == ["Hana is teaching Oli", "Pat is teaching Kit"]
    expect not host.is_visible(ride_button)

    wait(2s)
    expect pat.texts(css(".who strong")) == ["Pat is teaching Kit"]
    expect pat.is_visible("Your turn") and pat.is_visible("Ride as the parent")
  })
}

test "the host starts a tour from the form, which doesn't offer its riders until it has ended" {
  play(() => {
    park = party()
    host = park.hana.open_tab("/outings/{park.id}")
    host.type("Parent", "#3 Kit")
    host.type("Child", "#2 Pat")
    host.click("Orchard Lane")
    host.click(tour_button)
    expect host.texts(css(".who > *"))
      == ["Kit is teaching Pat", "Duck Pond Loop · Stretch 1 of 12", "Ride 1 of 6 · 0 stars so far"]

    park.kit.send(Server.rides.call_off(all_rides(park)[0].id))
    wait(2s)
    expect host.count(css(".who")) == 0
    expect host.texts(css("option")) == ["", "#1 Hana", "#4 Oli", "", "#1 Hana", "#4 Oli"]

    park.kit.send(Server.tours.stop(park.id, park.kit.send(Server.tour_cards.mine())[0].id))
    wait(2s)
    expect host.texts(css("option"))[..5] == ["", "#1 Hana", "#2 Pat", "#3 Kit", "#4 Oli"]
  })
}

test "a new form stands someone in for a pick who leaves, until the host presses a start button" {
  play(() => {
    park = party()
    host = park.hana.open_tab("/outings/{park.id}")
    host.type("Parent", "#2 Pat")
    host.type("Child", "#3 Kit")
    park.pat.send(Server.outings.leave(park.id))
    wait(2s)
    expect picks(park, host) == ["Hana", "Kit"]

    host.click(ride_button)
    expect pairs(park) == ["Hana Kit"]
    expect host.is_visible(
      "It takes two people who aren't on a ride or a tour. Invite a friend, or wait for one to end."
    )

    park.kit.send(Server.rides.call_off(all_rides(park)[0].id))
    wait(2s)
    host.type(role(:field, "Child"), "#4 Oli")
    expect picks(park, host) == ["", "Oli"] and host.is_visible("Pick a parent first.")
  })
}

// ## After a start

test "a second tap on a phone starts nothing, and the host is told in view who has begun" {
  set_time_limit(3m)
  play(() => {
    park = party()
    host = park.hana.open_tab("/outings/{park.id}")
    expect picks(park, host) == ["Hana", "Pat"]
    phone = viewport.of(host, 390, 664)
    phone.scroll_by(viewport.bottom_of(host.bounding_box("Child")))
    (button, what) = each((ride_button, "ride"), (tour_button, "tour"))
    expect phone.shows(button) and not phone.shows("Parent")

    host.tap(button)
    wait(500ms)
    host.finger_down(button, 20.0, 10.0)
    host.finger_up()
    wait(1s)
    expect pairs(park) == ["Hana Pat"]
    expect park.hana.send(Server.board.in_outing(park.id)).size == Int(button == tour_button)
    expect phone.shows(css("*", text: "The {what} has begun. Hana is teaching Pat."))
    expect phone.shows(css("p", text: "Pick a parent and a child first."))
    expect picks(park, host) == ["", ""]
  })
}

test "the news of a start fits a phone, however long a name is" {
  set_time_limit(3m)
  play(() => {
    park = party()
    change_name(park.pat, viewport.longest_name)
    host = park.hana.open_tab("/outings/{park.id}")
    phone = viewport.of(host, 360, 640)
    host.click(ride_button)
    news = css("*", text: "The ride has begun. Hana is teaching {viewport.longest_name}.")
    expect phone.shows(news) and not host.overflows_horizontally(news)
  })
}

test "after a start, the form waits for both picks, and keeps them and the path" {
  play(() => {
    park = party()
    host = park.hana.open_tab("/outings/{park.id}")
    host.type("Parent", "#2 Pat")
    host.type("Child", "#3 Kit")
    host.click("Orchard Lane")
    host.click(ride_button)
    host.type("Parent", "#4 Oli")
    for button in [ride_button, tour_button] { press(host, button) }
    expect pairs(park) == ["Pat Kit"] and host.is_visible("Pick a child first.")

    host.type("Child", "#1 Hana")
    park.pat.send(Server.rides.call_off(all_rides(park)[0].id))
    wait(2s)
    expect picks(park, host) == ["Oli", "Hana"] and host.is_checked("Orchard Lane")
    host.click(ride_button)
    expect pairs(park) == ["Pat Kit", "Oli Hana"] and all_rides(park)[1].path is :orchard

    host.reload()
    expect picks(park, host) == ["Pat", "Kit"]
  })
}

test "a refused start keeps the picks, and puts nobody in the place of one who is now riding" {
  play(() => {
    park = party()
    host = park.hana.open_tab("/outings/{park.id}")
    host.set_network(:late_request(5s))
    host.click(each(ride_button, tour_button))
    id = park.hana.send(ride_of(park, "Pat", "Kit"))
    wait(10s)
    host.set_network(:ok)
    expect host.is_visible("Pat is already on a ride.") and not host.screen().contains("has begun")
    expect picks(park, host) == ["Hana", ""]

    park.pat.send(Server.rides.call_off(id))
    wait(2s)
    expect picks(park, host) == ["Hana", "Pat"]
  })
}

// ## Any steps after a start

type Who = hana | pat | kit | oli

type Step =
  | pick_parent(Who)
  | pick_child(Who)
  | swap
  | press_ride
  | press_tour
  | end_everything
  | pair_from_another_tab(Who, Who)

fn Who.label(self) -> Str { ["Hana", "Pat", "Kit", "Oli"][Int(self)] }

// What the host has picked since the last start, and who is on a ride.
data Model { parent: Who? = none, child: Who? = none, busy: List<Who> }

fn Model.is_free(self, who: Who?) -> Bool { who is some(it) and not @busy.has(it) }

// A pick counts while that friend is free, and nobody is both riders.
fn Model.shown(self) -> (Who?, Who?) {
  (
    if @is_free(@parent) { @parent } else { none },
    if @is_free(@child) and @child != @parent { @child } else { none },
  )
}

fn end_everything(park: Party) {
  for standing in park.hana.send(Server.board.in_outing(park.id))
      .filter(it => it.tour.ending is none) {
    park.hana.send(Server.tours.stop(park.id, standing.tour.id))
  }

  for ride in all_rides(park).filter(it => it.ending is none) {
    park.hana.send(Server.rides.call_off(ride.id))
  }
}

test "after a start, the form starts just the pairs that the host picks" (steps: [Step; 16]) {
  set_time_limit(5m)
  play(() => {
    park = party()
    host = park.hana.open_tab("/outings/{park.id}")
    host.click(ride_button)
    var model = Model { busy: [:hana, :pat] }
    var started: List<Text> = ["Hana Pat"]
    for step in steps {
      (parent, child) = model.shown()
      has_form = model.busy.size < 4
      match step {
        :pick_parent(who) if model.is_free(who) => {
          host.type(role(:field, "Parent"), "#{Int(who) + 1} {who.label()}")
          model.parent = who
        }
        :pick_child(who) if model.is_free(who) and parent != some(who) => {
          host.type(role(:field, "Child"), "#{Int(who) + 1} {who.label()}")
          model.child = who
        }
        :swap if has_form => {
          host.click("Swap them")
          (model.parent, model.child) = (child, parent)
        }
        :press_ride | :press_tour if has_form => {
          press(host, if step is :press_ride { ride_button } else { tour_button })
          if parent is some(first) and child is some(second) {
            started.push("{first.label()} {second.label()}")
            model = Model { busy: model.busy + [first, second] }
          }
        }
        :end_everything => {
          end_everything(park)
          model.busy = []
        }
        :pair_from_another_tab(a, b) if a != b and model.is_free(a) and model.is_free(b) => {
          _ = park.hana.send(ride_of(park, a.label(), b.label()))
          started.push("{a.label()} {b.label()}")
          model.busy.extend([a, b])
        }
        else => continue
      }

      wait(2s)
      expect pairs(park) == started
      if model.busy.size < 4 {
        shown = model.shown()
        expect picks(park, host) == [shown.0, shown.1].map(who => Text(who?.label() else ""))
      }
    }
  })
}
