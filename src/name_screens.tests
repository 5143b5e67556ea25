// Names that are written from right to left, or that have direction marks in them.
import test_tabs { BrowserTab, css }
import server/scenarios { becomes_true, wait }
import ../share/riding { Ending }
import ./account { change_name, joined, signed_in }
import ./courses { QueuedRolls, Rolls }
import ./game { course_of }
import ./main { play, play_with_loaded_dice }
import ./outings { party }
import ./playing { ride_on, ride_to_a_fall }
import ./rides { ride_of, start_ride_on }
import ./tours { start_tour }

with scenarios, test_tabs, Rolls = QueuedRolls {}

// A browser orders what's between these two by itself, and then treats it as one neutral sign.
const isolate = '\u{2068}'
const end_isolate = '\u{2069}'

test "a host's name in Hebrew leaves the count of people after it" {
  play(() => {
    park = party()
    change_name(park.hana, "אביגיל")
    line: Text = "Hosted by {isolate}אביגיל{end_isolate} · 4 people"
    expect park.kit.open_tab("/").texts(css(".outings small")) == [copy line]
    expect joined("Zed").open_tab("/join/{park.code()}").texts(css("hgroup p")) == [line]
  })
}

test "an override at the end of a name is saved, and turns no words backward" {
  play_with_loaded_dice(() => {
    marks = each("\u{202e}", "\u{2069}\u{202e}")
    park = party(outing_name: "Sunday{marks}")
    id = start_ride_on(park, course_of("322211100000"))
    change_name(park.pat, "Pat{marks}")
    ride_on(park, id, "H", "b")
    kit = park.kit.open_tab("/rides/{id}")
    expect kit.texts(css("h1")) == ["Pat is teaching Kit"]
    expect kit.texts(css(".story")) == ["You looked back. Pat was holding on. You lost 1 balance."]
    kit.visit("/")
    expect kit.texts(css(".who small")) == ["Sunday · Duck Pond Loop · Stretch 2 of 12"]

    expect park.pat.send(Server.account.my_name()) == "Pat{marks}"
    expect park.page().name == "Sunday{marks}"
  })
}

// ## Every screen

// It ends any isolate that it's put in, has Hebrew letters, and leaves an override and an isolate
// open. It begins with a Latin letter, which is all that an avatar takes from it.
const unruly = "Q\u{2069}אב\u{202e}\u{2067}"

// Whether all that could reorder this line is shut in isolates.
fn is_orderly(line: Str) -> Bool {
  var depth = 0
  for char in line.chars {
    if char == isolate { depth += 1 }
    if char == end_isolate { depth -= 1 }
    if depth < 0 or char is '\u{202e}' | '\u{2067}' or (char is 'א'..='ת' and depth == 0) {
      return false
    }
  }

  depth == 0
}

fn expect_order(tabs: [BrowserTab]) {
  wait(2s)
  for tab in tabs {
    expect tab.screen().contains("אב")

    // An avatar's label is the name alone, and isn't drawn.
    screen = tab.screen().replace("({unruly})", "")
    lines = screen.lines().map(line => Text(line)) + [tab.title()]
    expect (lines + tab.texts(css("h1, h2, p, td, option"))).filter(it => not is_orderly(it)) == []
  }
}

test "no name can reorder a ride's words, or its replay's, for any seat or ending" {
  set_time_limit(3m)
  play_with_loaded_dice(() => {
    park = party(outing_name: unruly)
    id = start_ride_on(park, course_of("322211100000"))
    everyone = [copy park.pat, copy park.kit, copy park.oli]
    for person in everyone { change_name(person, unruly) }
    tabs = everyone.map(person => person.open_tab("/rides/{id}"))
    expect_order(tabs)

    park.pat.send(Server.playing.call_out(id, 1, :got_you))
    park.kit.send(Server.playing.call_out(id, 1, :wobbling))
    park.pat.send(Server.playing.choose_grip(id, 1, :hold))
    expect_order(tabs)
    park.kit.send(Server.playing.choose_move(id, 1, :look_back))
    park.kit.send(Server.playing.choose_move(id, 2, :look_back))
    expect_order(tabs)
    park.pat.send(Server.playing.choose_grip(id, 2, :let_go))
    expect_order(tabs)

    match each(Ending.all) {
      :won => ride_on(park, id, "HHHH------", "sssspppppp")
      :not_alone => ride_on(park, id, "HHH------H", "sssppppppp")
      :fell => _ = ride_to_a_fall(park, id)
      :called_off => park.kit.send(Server.rides.call_off(id))
    }

    expect_order(tabs)
    tabs[1].click("Watch the replay")
    wait(1m)
    expect tabs[1].is_visible("White lies")
    expect_order(tabs)
  })
}

test "no name can reorder the words of an outing, a tour, a question or a list" {
  set_time_limit(3m)
  play(() => {
    park = party(outing_name: unruly)
    tour = start_tour(park)
    pairing = ride_of(park, "Hana", "Oli")
    for person in [copy park.hana, copy park.pat, copy park.kit, copy park.oli] {
      change_name(person, unruly)
    }

    (outing, ride) = (Text("/outings/{park.id}"), Text("/rides/{tour.ride_id()}"))
    host = park.hana.open_tab(outing)
    tabs = [
      copy host,
      park.pat.open_tab("/"),
      park.kit.open_tab(outing),
      park.oli.open_tab(ride),
      park.oli.open_tab("/join/{park.code()}"),
      signed_in("admin").open_tab("/people"),
    ]
    expect_order(tabs)
    tour.call_off()
    park.pat.send(tour.ready_for(2))
    expect_order(tabs)

    for (button, answer) in [
      (css(".board .pair button"), "Keep going"),
      (css(".friends li:last-child button"), "Cancel"),
    ] {
      host.click(button)
      expect_order([copy host])
      host.click(answer)
    }

    // The server's refusal names a friend, and so does the news of a start.
    is_refused = each(false, true)
    host.set_network(:late_request(3s))
    host.click("Start the ride")
    if is_refused { _ = park.hana.send(pairing) }
    expect becomes_true(
      10s,
      () => host.screen().contains(if is_refused { "already on a ride" } else { "has begun" }),
    )
    expect_order([copy host])
  })
}
