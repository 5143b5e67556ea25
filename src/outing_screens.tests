import test_tabs { css, open_tab }
import server/scenarios { wait }
import ./account { join_by_form, joined }
import ./main { play }
import ./outings { party }

with scenarios, test_tabs

test "a newcomer follows the host's link, makes an account, and shows up on the host's screen" {
  play(() => {
    host = joined("Hana").open_tab("/")
    host.type("Outing name", "Sunday")
    host.click("Start an outing")
    host.click("Copy the link")
    code = copy host.texts(css(".invite-code"))[0]
    expect host.copied()?.ends_with("/join/{code}") == true

    guest = open_tab("/join/{code}", browser: "guest")
    join_by_form(guest, "Pat")
    expect guest.is_visible("Hosted by Hana · 1 person")
    guest.click("Join the outing")
    expect guest.address() == host.address() and not guest.screen().contains(code)
    expect not guest.is_visible("Remove Hana") and not guest.is_visible("Delete the outing")
    wait(2s)
    expect host.texts(css(".friends .name")) == ["Hana", "Pat"]
  })
}

test "a wrong code is explained, and the right one lets a friend in" {
  play(() => {
    (park, tab) = (party(), joined("Zed").open_tab("/"))
    tab.type("Outing code", "ABCD-2345")
    tab.click("Join the outing")
    expect tab.is_visible("That code doesn't open any outing. Ask your host for the latest one.")
    tab.type("Outing code", park.code())
    tab.click("Join the outing")
    tab.visit("/")
    expect tab.texts(css(".outings small")) == ["Hosted by Hana · 5 people"]
  })
}

test "one friend leaves, another is removed, and then the host deletes the outing" {
  play(() => {
    park = party()
    address = "/outings/{park.id}"
    (host, pat, oli) =
      (park.hana.open_tab(address), park.pat.open_tab(address), park.oli.open_tab(address))
    pat.click("Leave the outing")
    pat.click("Leave")
    expect pat.address() == "/" and pat.count(css(".outings li")) == 0

    host.click("Remove Oli")
    host.click("Remove")
    wait(2s)
    expect host.texts(css(".friends .name")) == ["Hana", "Kit"]
    expect oli.is_visible("This outing has been deleted, or you aren't in it.")

    host.click("Delete the outing")
    host.click("Delete")
    expect host.address() == "/" and host.count(css(".outings li")) == 0
  })
}
