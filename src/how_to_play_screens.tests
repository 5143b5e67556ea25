// "How to play", as a visitor and a player read it.
import test_tabs { css, open_tab }
import server/scenarios
import ./account { joined }
import ./main { play }
import ./outings { party }
import ./star_screens { for_a_hold, for_a_letting_go, for_winning }

with scenarios, test_tabs

test "a visitor can read the rules, and a player can look them up" {
  play(() => {
    expect open_tab("/", browser: "visitor").is_visible("The parent")
    tab = joined("Pat").open_tab("/")
    tab.click("How to play")
    expect tab.is_visible("The parent")
    tab.click("Got it")
    expect not tab.is_visible("The parent")
  })
}

test "How to play explains stars and tours" {
  play(() => {
    tab = party().pat.open_tab("/")
    tab.click("How to play")
    expect tab.texts(css(".awards li")) == [for_winning, for_a_hold, for_a_letting_go]
    expect tab.screen().contains("stretches 1 to 9")
      and tab.screen().contains("a tour of six rides")
  })
}
