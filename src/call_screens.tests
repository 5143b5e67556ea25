// Calling out, as the page shows it.
import test_tabs { css }
import server/scenarios { wait }
import ../share/shouts { Shout }
import ./account { change_name }
import ./main { play }
import ./outings { party }
import ./playing { ride_on }
import ./ride_screens { open_ride }
import ./rides { start_ride }
import ./tours { start_tour }
import ./viewport { expect_to_fit, longest_name, window_sizes }

with scenarios, test_tabs

test "a call is heard at once, lingers for a stretch, and is then gone" {
  play(() => {
    park = party()
    id = start_ride(park)
    (pat, kit, oli) = open_ride(park, id)
    kit.click("Are you still holding on?")
    pat.click("I've got you!")
    wait(2s)
    expect pat.is_disabled("Keep pedalling!") and oli.count(css(".shouts")) == 0
    expect [pat, kit, oli].all(
      tab => tab.texts(css(".bubble")) == ["I've got you!", "Are you still holding on?"]
    )

    ride_on(park, id, "H", "p")
    wait(2s)
    pat.click("Keep pedalling!")
    expect pat.texts(css(".bubble.lingering")) == ["Are you still holding on?"]
    ride_on(park, id, "H", "p")
    wait(2s)
    expect kit.texts(css(".bubble")) == ["Keep pedalling!"]
  })
}

test "on a phone, each rider has all four calls in view" {
  set_time_limit(3m)
  play(() => {
    park = party()
    (pat, kit, _) = open_ride(park, start_ride(park))
    for tab in [kit, pat] {
      for width in [360, 390, 540, 700] {
        expect_to_fit(tab, width, ".shouts button")
        expect tab.bounding_boxes(css(".shouts button")).size == 4
        expect not tab.overflows_horizontally(css(".shouts"))
      }
    }
  })
}

// ## What a rider who is at their choices sees of the other's calls

fn call_of(name: Str, words: Str) -> Text { css("main p", text: "{name}: {words}") }

test "a child who has scrolled just as far as the choices sees the parent's call" {
  set_time_limit(3m)
  play(() => {
    park = party()
    (pat, kit, _) = open_ride(park, start_ride(park))
    phone = viewport.of(kit, 390, 664)
    phone.scroll_just_to("Pedal")
    choices = kit.bounding_boxes(css(".choice"))
    pat.click("I've got you!")
    wait(2s)
    expect phone.shows(call_of("Pat", "I've got you!"))
    expect kit.bounding_boxes(css(".choice")) == choices
  })
}

test "a parent at the end of a tour's page sees the child's call" {
  set_time_limit(3m)
  play(() => {
    park = party()
    (pat, kit, _) = open_ride(park, start_tour(park).ride_id())
    phone = viewport.of(pat, 360, 640)
    phone.scroll_to_end()
    choices = pat.bounding_boxes(css(".choice"))
    kit.click("Are you still holding on?")
    wait(2s)
    expect phone.shows(call_of("Kit", "Are you still holding on?"))
    expect pat.bounding_boxes(css(".choice")) == choices
  })
}

test "a call stays by the choices for as long as its bubble lasts" {
  set_time_limit(3m)
  play(() => {
    park = party()
    id = start_ride(park)
    ride_on(park, id, "HHH", "ppp")
    (pat, kit, oli) = open_ride(park, id)
    phone = viewport.of(kit, 360, 640)
    phone.scroll_just_to("Pedal")
    kit.click("Pedal")
    pat.click("Eyes forward!")
    pat.click("Let go")
    wait(2s)
    expect kit.is_visible("Stretch 5 of 12") and phone.shows(call_of("Pat", "Eyes forward!"))
    expect oli.texts(css(".bubble")) == ["Eyes forward!"]
    expect oli.count(call_of("Pat", "Eyes forward!")) == 0

    ride_on(park, id, "H", "p")
    wait(2s)
    expect kit.is_visible("Stretch 6 of 12") and not kit.screen().contains("Eyes forward!")
  })
}

test "only the other rider has a call by their choices, where it's older until a new one comes" {
  play(() => {
    park = party()
    id = start_ride(park)
    (pat, kit, _) = open_ride(park, id)
    (any_call, older_call) = (css(".echo p"), css(".echo .lingering"))
    kit.click("I'm wobbling!")
    wait(2s)
    expect pat.texts(any_call) == ["Kit: I'm wobbling!"] and pat.count(older_call) == 0
    expect kit.count(any_call) == 0

    ride_on(park, id, "H", "p")
    wait(2s)
    expect pat.texts(older_call) == ["Kit: I'm wobbling!"]
    kit.click("Don't let go!")
    wait(2s)
    expect pat.texts(any_call) == ["Kit: Don't let go!"] and pat.count(older_call) == 0
  })
}

test "every call is seen from the choices, and leaves them alone, whatever the window and the names" {
  set_time_limit(5m)
  play(() => {
    park = party()
    id = start_ride(park)
    is_parent = each(false, true)
    (hearer, caller) = if is_parent {
      (copy park.pat, copy park.kit)
    } else {
      (copy park.kit, copy park.pat)
    }

    tab = hearer.open_tab("/rides/{id}")
    for at, shout in Shout.all.filter(it => it.is_parents != is_parent) {
      name: Text = if at % 2 == 0 { longest_name } else { "Bo" }
      change_name(caller, name)
      wait(2s)
      choices = window_sizes.map(size => {
        viewport.of(tab, size.0, size.1).scroll_just_to(css(".choices"))
        tab.bounding_boxes(css(".choice"))
      })

      caller.send(Server.playing.call_out(id, at + 1, shout))
      wait(2s)
      for i, (width, height) in window_sizes {
        window = viewport.of(tab, width, height)
        window.scroll_to_end()
        expect window.shows(call_of(name, shout.words))
        window.scroll_just_to(css(".choices"))
        expect window.shows(call_of(name, shout.words))
        expect not tab.overflows_horizontally(call_of(name, shout.words))
        expect tab.bounding_boxes(css(".choice")) == choices[i]
        expect not tab.bounding_box(call_of(name, shout.words))
          .overlaps(tab.bounding_box(css(".choices")))
      }

      // A screen reader has just the bubble to say.
      expect tab.count(css(":is([aria-live], [role=status], [role=alert])", showing: shout.words))
        == 1
      expect tab.attribute(call_of(name, shout.words), "aria-hidden") == "true"
      ride_on(park, id, "H", "s")
    }
  })
}
