// What a rider who is at their choices sees of the other's calls.
import test_tabs { css }
import server/scenarios { wait }
import ./main { play }
import ./outings { party }
import ./playing { ride_on }
import ./ride_screens { open_ride }
import ./rides { start_ride }
import ./tours { start_tour }
import ./viewport

with scenarios, test_tabs

fn call_of(name: Str, words: Str) -> Text { css("main p", text: "{name}: {words}") }

test "a child who has scrolled just as far as the choices sees the parent's call" {
  set_time_limit(3m)
  play(() => {
    park = party()
    (pat, kit, _) = open_ride(park, start_ride(park))
    phone = viewport.of(kit, 390, 664)
    phone.scroll_just_to("Pedal")
    choices = kit.bounding_boxes(css(".choice"))
    pat.click("I've got you!")
    wait(2s)
    expect phone.shows(call_of("Pat", "I've got you!"))
    expect kit.bounding_boxes(css(".choice")) == choices
  })
}

test "a parent at the end of a tour's page sees the child's call" {
  set_time_limit(3m)
  play(() => {
    park = party()
    (pat, kit, _) = open_ride(park, start_tour(park).ride_id())
    phone = viewport.of(pat, 360, 640)
    phone.scroll_to_end()
    choices = pat.bounding_boxes(css(".choice"))
    kit.click("Are you still holding on?")
    wait(2s)
    expect phone.shows(call_of("Kit", "Are you still holding on?"))
    expect pat.bounding_boxes(css(".choice")) == choices
  })
}

test "a call stays by the choices for as long as its bubble lasts" {
  set_time_limit(3m)
  play(() => {
    park = party()
    id = start_ride(park)
    ride_on(park, id, "HHH", "ppp")
    (pat, kit, oli) = open_ride(park, id)
    phone = viewport.of(kit, 360, 640)
    phone.scroll_just_to("Pedal")
    kit.click("Pedal")
    pat.click("Eyes forward!")
    pat.click("Let go")
    wait(2s)
    expect kit.is_visible("Stretch 5 of 12") and phone.shows(call_of("Pat", "Eyes forward!"))
    expect oli.texts(css(".bubble")) == ["Eyes forward!"]
    expect oli.count(call_of("Pat", "Eyes forward!")) == 0

    ride_on(park, id, "H", "p")
    wait(2s)
    expect kit.is_visible("Stretch 6 of 12") and not kit.screen().contains("Eyes forward!")
  })
}
