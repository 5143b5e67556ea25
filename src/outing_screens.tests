// An outing's page, and the ways into it and out of it.
import test_tabs { css, open_tab }
import server/scenarios { wait }
import ./account { join_by_form, joined }
import ./main { play }
import ./outings { party }
import ./playing { careful_ride, ride_on, ride_to_a_fall }
import ./rides { start_ride }

with scenarios, test_tabs

test "a newcomer follows the host's link, makes an account, and shows up on the host's screen" {
  play(() => {
    host = joined("Hana").open_tab("/")
    host.type("Outing name", "Sunday")
    host.click("Start an outing")
    host.click("Copy the link")
    code = copy host.texts(css(".invite-code"))[0]
    expect host.copied()?.ends_with("/join/{code}") == true

    guest = open_tab("/join/{code}", browser: "guest")
    expect guest.screen().contains("You've been invited to an outing.")
    join_by_form(guest, "Pat")
    expect guest.is_visible("Hosted by Hana · 1 person")
    guest.click("Join the outing")
    expect guest.address() == host.address() and not guest.screen().contains(code)
    expect not guest.is_visible("Remove #1 Hana") and not guest.is_visible("Delete the outing")
    wait(2s)
    expect host.texts(css(".friends .name")) == ["Hana", "Pat"]
  })
}

test "a wrong code is explained, and the right one lets a friend in" {
  play(() => {
    (park, tab) = (party(), joined("Zed").open_tab("/"))
    tab.type("Outing code", "ABCD-2345")
    tab.click("Join the outing")
    expect tab.is_visible("That code doesn't open any outing. Ask your host for the latest one.")
    tab.type("Outing code", park.code())
    tab.click("Join the outing")
    tab.visit("/")
    expect tab.texts(css(".outings small")) == ["Hosted by Hana · 5 people"]
  })
}

test "one friend leaves, another is removed, and then the host deletes the outing" {
  play(() => {
    park = party()
    address = "/outings/{park.id}"
    (host, pat, oli) =
      (park.hana.open_tab(address), park.pat.open_tab(address), park.oli.open_tab(address))
    pat.click("Leave the outing")
    pat.click("Leave")
    expect pat.address() == "/" and pat.count(css(".outings li")) == 0

    host.click("Remove #3 Kit")
    host.click("Cancel")
    host.click("Remove #4 Oli")
    host.click("Remove")
    wait(2s)
    expect host.texts(css(".friends .name")) == ["Hana", "Kit"]
    expect oli.is_visible("This outing has been deleted, or you aren't in it.")

    host.click("Delete the outing")
    host.click("Delete")
    expect host.address() == "/" and host.count(css(".outings li")) == 0
  })
}

test "an outing shows how far each ride has got, how the others ended, and how many were won" {
  set_time_limit(3m)
  play(() => {
    park = party()
    _ = careful_ride(park, last_grips: "---")
    _ = careful_ride(park, last_grips: "H--")
    fall = ride_to_a_fall(park, start_ride(park))
    park.hana.send(Server.rides.call_off(start_ride(park)))
    ride_on(park, start_ride(park), "HH", "pp")

    tab = park.oli.open_tab("/outings/{park.id}")
    results = tab.texts(css(".row-link"))
    expect results[..3] == ["Called off", "Fell on stretch {fall}", "Held too long"]
    expect results[3..].filter(result => not result.starts_with("Fell")) == ["Won"]
    expect tab.is_visible("1 of {results.size - 1} rides won.")
    expect tab.texts(css(".who small")) == ["Duck Pond Loop · Stretch 3 of 12"]
    expect tab.attribute(css(".track span"), "style")?.contains("width: 16%") == true
    expect tab.texts(css("tbody td"))[..4] == ["Called off", "Pat", "Kit", "Duck Pond Loop"]
    expect tab.is_visible("Watch Pat and Kit") and not tab.is_visible("Start the ride")
  })
}

test "a link that's out of date says so" {
  play(() => {
    tab = joined("Pat").open_tab("/join/ABCD-2345")
    expect tab.is_visible("That code doesn't open any outing. Ask your host for the latest one.")
  })
}

test "a friend who slips out while the host is removing them can't walk back in" {
  play(() => {
    park = party()
    (old_code, host) = (park.code(), park.hana.open_tab("/outings/{park.id}"))
    is_still_asking = each(false, true)
    host.click("Remove #4 Oli")
    if not is_still_asking {
      host.set_network(:late_request(5s))
      host.click("Remove")
    }

    park.oli.send(Server.outings.leave(park.id))
    wait(2s)
    if is_still_asking { host.click("Remove") }
    wait(10s)
    expect park.oli.send(Server.outings.join(old_code)) fails e and e.field == "code"
    expect host.texts(css(".invite-code")) == [park.code()]
      and not host.is_visible("Remove #4 Oli?")
  })
}
