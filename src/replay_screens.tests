import test_tabs { BrowserTab, css }
import server/scenarios { wait }
import ./main { play }
import ./outings { party }
import ./playing { careful_ride, child_sight, parent_sight, ride_on }
import ./ride_screens { gauges, picture, trail }
import ./rides { start_ride }

with scenarios, test_tabs

fn story(tab: BrowserTab) -> Text { copy tab.texts(css(".story"))[0] }

test "after a win, the replay plays by itself to the finish, and can be played again" {
  play(() => {
    park = party()
    kit = park.kit.open_tab("/rides/{careful_ride(park, "---")}")
    kit.click("Watch the replay")
    expect story(kit) == "Here's what really happened." and kit.count(css(".grip")) == 0
    wait(7s)
    expect kit.count(css(".grip")) == 2 and not kit.is_visible("White lies")
    wait(30s)
    expect kit.count(css(".grip-hold")) == 4 and kit.count(css(".grip-let_go")) == 8
    expect picture(kit) == "The child rides over the finish line, with the parent standing back."
    expect kit.texts(css(".stats dd")) == ["8 of 12", "0", "0"]

    kit.click("Play")
    wait(4s)
    kit.click("Pause")
    wait(10s)
    expect kit.count(css(".grip")) == 1
  })
}

test "the replay shows both riders every grip, bump and balance, and counts the white lies" {
  play(() => {
    park = party()
    id = start_ride(park)
    park.pat.send(Server.playing.call_out(id, 1, :got_you))
    ride_on(park, id, "HH", "pb")
    park.pat.send(Server.playing.call_out(id, 3, :got_you))
    ride_on(park, id, "-", "p")
    park.hana.send(Server.rides.call_off(id))
    (bumps, balances) = (parent_sight(park, id).bumps, child_sight(park, id).balances)

    for rider in [copy park.pat, copy park.kit] {
      tab = rider.open_tab("/rides/{id}/replay")
      tab.click("Next stretch")
      expect trail(tab)[0]
        == "Stretch 1 · {bumps[0].label} · Pedalled · Held on · Balance {balances[0]}"
      expect tab.texts(css(".bubble")) == ["I've got you!"] and not story(tab).contains("but said")
      expect picture(tab) == "The child looks ahead, with the parent holding on."

      tab.type("Stretch", "3")
      expect story(tab).starts_with("Pat let go")
        and story(tab).contains("but said “I've got you!”")
      expect gauges(tab)
        == ["Balance: {balances[2]} of 10", "Breath: 3 holds left", "Ridden alone: 1 in a row"]
      expect tab.is_visible("Pat hadn't been holding on since stretch 2.")
      expect tab.texts(css(".stats dd")) == ["1 of 3", "1", "1"]

      tab.click("Previous stretch")
      expect picture(tab) == "The child looks back, with the parent holding on."
      expect tab.count(css(".bubble")) == 0
    }
  })
}

test "there's no replay during a ride, or for anyone but its riders" {
  play(() => {
    park = party()
    id = start_ride(park)
    refusal = "The replay is just for the two riders, once their ride is over."
    kit = park.kit.open_tab("/rides/{id}/replay")
    expect kit.is_visible(refusal)
    park.hana.send(Server.rides.call_off(id))
    wait(2s)
    expect kit.is_visible("They never set off.")

    hana = park.hana.open_tab("/rides/{id}")
    expect not hana.is_visible("Watch the replay")
    hana.visit("/rides/{id}/replay")
    expect hana.is_visible(refusal)
  })
}

// Whether the two can be told apart at a glance takes an eye, so this only compares the drawings.
fn expect_two_shapes(tab: BrowserTab) {
  [held, let_go] = ["hold", "let_go"].map(grip => {
    tab.attribute(css(".trail .grip-{grip} path:first-child"), "d") else panic("it isn't drawn")
  }) else never

  expect held != let_go
}

test "a hold and a letting go have their own shapes, in the child's trail and in the replay" {
  play(() => {
    park = party()
    id = start_ride(park)
    ride_on(park, id, "H-", "bb")
    kit = park.kit.open_tab("/rides/{id}")
    expect_two_shapes(kit)

    park.hana.send(Server.rides.call_off(id))
    kit.visit("/rides/{id}/replay")
    kit.type("Stretch", "2")
    expect_two_shapes(kit)
  })
}
