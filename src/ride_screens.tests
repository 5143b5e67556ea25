// Rides played through the page, with a tab for each person.
import test_tabs { BrowserTab, css, open_tab }
import server/scenarios { wait }
import ../share/riding { Bump, Grip, Move }
import ./account { join_by_form }
import ./main { play }
import ./outings { Party, party }
import ./playing { child_sight, careful_ride, parent_sight, ride_on, ride_to_a_fall, sight_of }
import ./rides { start_ride }
import ./tours { start_tour }
import ./viewport { expect_to_fit }

with scenarios, test_tabs

// Returns the parent's tab, the child's and an onlooker's.
pub fn open_ride(park: Party, id: Str) -> (BrowserTab, BrowserTab, BrowserTab) {
  address: Text = "/rides/{id}"
  (park.pat.open_tab(address), park.kit.open_tab(address), park.oli.open_tab(address))
}

pub fn trail(tab: BrowserTab) -> List<Text> { tab.texts(css(".trail .sr-only")) }
pub fn gauges(tab: BrowserTab) -> List<Text> { tab.texts(css(".gauge p")) }
pub fn picture(tab: BrowserTab) -> Text { tab.attribute(css(".scene svg"), "aria-label") else "" }

test "two newcomers ride a first stretch, as README.md shows" {
  play(() => {
    (pat, kit) = (open_tab("/", browser: "first"), open_tab("/", browser: "second"))
    join_by_form(pat, "Pat")
    join_by_form(kit, "Kit")
    pat.type("Outing name", "Sunday")
    pat.click("Start an outing")
    kit.type("Outing code", pat.texts(css(".invite-code"))[0])
    kit.click("Join the outing")
    wait(2s)
    pat.click("Start the ride")
    pat.click("Ride as the parent")
    wait(2s)
    kit.click("Ride as the child")

    pat.click("Hold on")
    wait(2s)
    expect kit.is_visible("Pat has chosen, and is waiting for you.")
    kit.click("Look back")
    wait(2s)
    expect pat.is_visible("Kit looked back. You were holding on.")
    expect kit.texts(css(".story"))[0].starts_with("You looked back. Pat was holding on. You lost")
    expect kit.is_visible("Stretch 2 of 12") and gauges(pat)[0] == "Breath: 4 holds left"
  })
}

test "each choice is sealed until both are in, and then a look back shows the truth" {
  play(() => {
    park = party()
    id = start_ride(park)
    (pat, kit, oli) = open_ride(park, id)
    pat.click("Hold on")
    wait(2s)
    expect pat.is_visible("Your choice is sealed. Waiting for Kit…") and pat.is_disabled("Let go")
    expect kit.is_visible("Pat has chosen, and is waiting for you.")
    expect oli.is_visible("Pat has chosen. Waiting for Kit…")
    expect kit.title().starts_with("Your turn") and not pat.title().starts_with("Your turn")

    kit.click("Look back")
    wait(2s)
    lost = 10 - child_sight(park, id).balances[0]
    expect kit.is_visible("You looked back. Pat was holding on. You lost {lost} balance.")
    expect pat.is_visible("Kit looked back. You were holding on.")
    expect oli.is_visible("Kit looked back. Pat was holding on.")

    kit.click("Look back")
    wait(2s)
    expect pat.is_visible("Kit has chosen, and is waiting for you.")
    pat.click("Let go")
    wait(2s)
    expect pat.is_visible("Kit looked back. You were caught letting go!")
    expect oli.is_visible("Kit looked back. Pat had let go!")
  })
}

test "each screen has just that person's figures, and grips only where the child looked back" {
  play(() => {
    park = party()
    id = start_ride(park)
    ride_on(park, id, "HH-", "bpp")
    (pat, kit, oli) = open_ride(park, id)
    (bumps, balances) = (parent_sight(park, id).bumps, child_sight(park, id).balances)

    expect trail(oli)[..4] == [
      "Stretch 1 · Looked back · Held on",
      "Stretch 2 · Pedalled",
      "Stretch 3 · Pedalled",
      "Stretch 4",
    ]
    expect gauges(oli).is_empty()
      and oli.count(css(".choice")) == 0
      and not oli.is_visible("Call off")

    expect trail(kit)[1] == "Stretch 2 · Pedalled · Balance {balances[1]}"
    expect trail(kit)[3] == "Stretch 4"
    expect gauges(kit) == ["Balance: {balances[2]} of 10"]
    expect kit.count(css(".pips .filled")) == balances[2]

    expect trail(pat)[1] == "Stretch 2 · {bumps[1].label} · Pedalled"
    expect trail(pat)[3..] == List.filled_by(9, i => "Stretch {i + 4} · {bumps[i + 3].label}")
    expect gauges(pat) == ["Breath: 3 holds left", "Ridden alone: 1 in a row"]
    expect pat.texts(css(".trail [aria-current] .sr-only")) == [copy trail(pat)[3]]
    for tab in [pat, kit, oli] {
      expect tab.count(css(".grip")) == 1 and tab.count(css(".grip-hold")) == 1
    }
  })
}

test "a parent who is out of breath can only let go" {
  play(() => {
    park = party()
    id = start_ride(park)
    ride_on(park, id, "HHHHH", "ppppp")
    pat = park.pat.open_tab("/rides/{id}")
    expect pat.is_disabled("Hold on") and pat.is_visible("You're out of breath.")
    expect pat.is_enabled("Let go")
  })
}

test "the buttons wait for the bicycle, so that a double click can't choose for two stretches" {
  play(() => {
    park = party()
    id = start_ride(park)
    park.pat.send(Server.playing.choose_grip(id, 1, :hold))
    kit = park.kit.open_tab("/rides/{id}")
    kit.click("Pedal")
    expect kit.is_visible("Stretch 2 of 12") and kit.is_disabled("Pedal")
    wait(1s)
    expect kit.is_enabled("Pedal")
  })
}

test "a choice counts once, whatever the network does" {
  play(() => {
    park = party()
    id = start_ride(park)
    park.kit.send(Server.playing.choose_move(id, 1, :pedal))
    pat = park.pat.open_tab("/rides/{id}")
    pat.set_network(each(:lost_request(1), :lost_reply(1), :repeat(5s)))
    pat.click("Hold on")
    wait(45s)
    expect gauges(pat)[0] == "Breath: 4 holds left" and pat.is_enabled("Hold on")
    expect sight_of(park.pat, id).steps.size == 1
  })
}

test "a choice that arrives after its stretch was ridden is refused, and the player is told" {
  play(() => {
    park = party()
    id = start_ride(park)
    pat = park.pat.open_tab("/rides/{id}")
    pat.set_network(:late_request(5s))
    pat.click("Hold on")
    ride_on(park, id, "-", "p")
    wait(10s)
    expect pat.screen().contains("The ride is on stretch 2 now, so that didn't count.")
    expect parent_sight(park, id).breath == 5
  })
}

test "everyone is told how a ride ended" {
  play(() => {
    park = party()
    fallen = start_ride(park)
    stretch = ride_to_a_fall(park, fallen)
    endings = [
      (careful_ride(park, "---"), "Kit can ride a bike!"),
      (careful_ride(park, "--H"), "Pat held on too long"),
      (fallen, "It happened on stretch {stretch}. Nothing worse than a grazed knee."),
    ]
    for (id, words) in endings {
      (pat, kit, oli) = open_ride(park, id)
      expect [pat, kit, oli].all(tab => tab.is_visible(words) and tab.count(css(".choice")) == 0)
    }
  })
}

test "an onlooker is told what they'll see, who has chosen, and how far a called-off ride got" {
  play(() => {
    park = party()
    id = start_ride(park)
    (pat, kit, oli) = open_ride(park, id)
    expect oli.is_visible("You'll see what Kit does, and what they see if they look back.")
    expect oli.is_visible("They're both making up their minds.")
    kit.click("Pedal")
    wait(2s)
    expect oli.is_visible("Kit has chosen. Waiting for Pat…")

    pat.click("Hold on")
    park.kit.send(Server.rides.call_off(id))
    wait(2s)
    expect oli.is_visible("Pat and Kit had ridden 1 stretch.")
    oli.click("Back to the outing")
    expect oli.is_visible("Nobody has finished a ride yet.")
  })
}

test "calling off warns that it's for good, and on a tour that the ride is spent" {
  play(() => {
    park = party()
    for_good = "It ends for both riders, and can't be picked up again."
    (id, warning) = if each(false, true) {
      (
        start_tour(park).ride_id(),
        for_good + " It earns no stars, and still counts as one of the tour's six.",
      )
    } else {
      (start_ride(park), Text(for_good))
    }

    kit = park.kit.open_tab("/rides/{id}")
    kit.click("Call off")
    expect kit.texts(css("dialog p")) == [warning]
  })
}

test "the child calls a ride off, and the host has them swap places" {
  play(() => {
    park = party()
    id = start_ride(park)
    (kit, hana) = (park.kit.open_tab("/rides/{id}"), park.hana.open_tab("/rides/{id}"))
    kit.click("Call off")
    kit.click("Call it off")
    expect kit.is_visible("This ride was called off")
      and not kit.is_visible("Swap places and ride again")
    wait(2s)
    hana.click("Swap places and ride again")
    wait(2s)
    kit.click("Go to your next ride")
    expect kit.is_visible("Kit is teaching Pat") and kit.is_enabled("Hold on")
  })
}

test "a parent is asked before a hold that gives up the win" {
  play(() => {
    park = party()
    id = careful_ride(park, last_grips: "")
    pat = park.pat.open_tab("/rides/{id}")
    pat.click("Hold on")
    expect pat.is_visible("Hold on, and give up the win?")
    pat.click("Cancel")
    expect parent_sight(park, id).choice is none
    pat.click("Hold on")
    pat.click("Hold on anyway")
    expect parent_sight(park, id).choice == some(:hold)
  })
}

test "the picture has the bumps for the parent alone, and hides the parent until a look back" {
  play(() => {
    park = party()
    id = start_ride(park)
    (pat, kit, oli) = open_ride(park, id)
    shapes = [".shape-pebbles", ".shape-root", ".shape-pothole"]
    expect shapes.map(shape => pat.count(css(shape))) == [3, 3, 1]
    expect shapes.all(shape => kit.count(css(shape)) == 0 and oli.count(css(shape)) == 0)

    pat.click("Hold on")
    wait(2s)
    expect picture(pat) == "The child looks ahead, with the parent holding on."
    expect picture(kit) == "The child looks ahead, with the parent out of sight."
    kit.click("Look back")
    wait(2s)
    expect [picture(kit), picture(oli)].all(
      it => it == "The child looks back, with the parent holding on."
    )

    ride_on(park, id, "-", "b")
    wait(2s)
    expect picture(kit) == "The child looks back, with the parent standing back."
    ride_on(park, id, "H", "p")
    wait(2s)
    expect [picture(kit), picture(oli)].all(
      it => it == "The child looks ahead, with the parent out of sight."
    )
  })
}

// Checks that the parent's heading, hints, trail and picture are all about the stretch at this
// index.
fn expect_shown_next(tab: BrowserTab, at: Int, bump: Bump) {
  (ahead, hint) = match bump {
    :smooth => ("Smooth ground", "on smooth ground")
    :pebbles => ("Pebbles", "with a jolt of 1")
    :root => ("A tree root", "with a jolt of 2")
    :pothole => ("A pothole", "with a jolt of 3")
  }

  expect tab.is_visible("Stretch {at + 1} of 12 · {ahead} ahead")
  expect tab.is_visible("One more stretch alone, {hint}.")
  expect tab.count(css(".trail [aria-current] .bump-{bump.name}")) == 1
  expect tab.attribute(css(".stretches"), "style")?.contains("translate: {-200 * at}px") == true
  expect tab.is_visible("Resets the count, too late to win.")
    == (at >= 9 and not tab.is_visible("You're out of breath."))
}

test "two people play a whole ride by its buttons, and all that they chose is in the replay" {
  set_time_limit(3m)
  play(() => {
    park = party()
    id = start_ride(park)
    (pat, kit, _) = open_ride(park, id)
    bumps = parent_sight(park, id).bumps
    var chosen = List<(Grip, Move)>()
    while kit.count(css(".choice")) > 0 {
      expect_shown_next(pat, chosen.size, bumps[chosen.size])
      is_bumpy = bumps[chosen.size] is not :smooth
      grip: Grip = if is_bumpy and chosen.size < 9 and pat.is_enabled("Hold on") {
        :hold
      } else {
        :let_go
      }

      move: Move = if is_bumpy and grip is :let_go { :pedal } else { :steady }
      pat.click(grip.label)
      kit.click(move.label)
      chosen.push((grip, move))
      wait(3s)
    }

    replay = park.kit.send(Server.playing.ride(id)).replay else panic("the ride is over")
    expect replay.frames.map(frame => (frame.grip, frame.move)) == chosen
    expect pat.is_visible("Watch the replay") and kit.is_visible("Watch the replay")
  })
}

test "a hold on the ninth stretch needs no warning" {
  play(() => {
    park = party()
    id = careful_ride(park, last_grips: "", stop_after: 8)
    pat = park.pat.open_tab("/rides/{id}")
    pat.click("Hold on")
    expect parent_sight(park, id).choice == some(:hold)
  })
}

test "a rider who is waiting in another tab is told by its title when it's their turn" {
  play(() => {
    park = party()
    id = start_ride(park)
    park.kit.send(Server.playing.choose_move(id, 1, :pedal))
    kit = park.kit.open_tab("/rides/{id}")
    kit.hide()
    wait(2m)
    expect kit.title() == "Pat is teaching Kit"

    park.pat.send(Server.playing.choose_grip(id, 1, :hold))
    wait(15s)
    expect kit.title() == "Your turn · Pat is teaching Kit"

    park.hana.send(Server.rides.call_off(id))
    wait(15s)
    expect kit.title() == "Pat and Kit's ride"
  })
}

test "nothing that can be pressed is off the side of a phone, from pairing to the replay" {
  set_time_limit(3m)
  controls = "main :is(a, button, input, select)"
  play(() => {
    park = party()
    id = start_ride(park)
    (pat, kit, oli) = open_ride(park, id)
    for tab in [park.hana.open_tab("/outings/{park.id}"), pat, copy kit, oli] {
      expect_to_fit(tab, 360, controls)
    }

    _ = ride_to_a_fall(park, id)
    wait(2s)
    expect_to_fit(kit, 360, controls)
    kit.click("Watch the replay")
    expect_to_fit(kit, 360, controls)
  })
}
