import test_tabs { css }
import server/scenarios
import ./account { joined }
import ./main { play }

with scenarios

test "someone starts outings, and sees only their own, newest first" with test_tabs {
  play(() => {
    _ = joined("bo").send(Server.outings.start("Bo's birthday"))
    tab = joined("ann").open_tab("/")
    for name in ["Sunday", "Monday"] {
      tab.type("Outing name", name)
      tab.click("Start an outing")
    }

    expect tab.texts(css("main li")) == ["Monday", "Sunday"]
  })
}
