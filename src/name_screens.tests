// Names that are written from right to left, or that have direction marks in them.
import test_tabs { css }
import server/scenarios { wait }
import ./account { change_name, joined }
import ./courses { QueuedRolls, Rolls }
import ./game { course_of }
import ./main { play, play_with_loaded_dice }
import ./outings { party }
import ./playing { ride_on }
import ./rides { start_ride_on }

with scenarios, test_tabs, Rolls = QueuedRolls {}

// A browser orders what's between these two by itself, and then treats it as one neutral sign.
const isolate = '\u{2068}'
const end_isolate = '\u{2069}'

test "a host's name in Hebrew leaves the count of people after it" {
  play(() => {
    park = party()
    change_name(park.hana, "אביגיל")
    line: Text = "Hosted by {isolate}אביגיל{end_isolate} · 4 people"
    expect park.kit.open_tab("/").texts(css(".outings small")) == [copy line]
    expect joined("Zed").open_tab("/join/{park.code()}").texts(css("hgroup p")) == [line]
  })
}

test "an override at the end of a name is saved, and turns no words backward" {
  play_with_loaded_dice(() => {
    marks = each("\u{202e}", "\u{2069}\u{202e}")
    park = party(outing_name: "Sunday{marks}")
    id = start_ride_on(park, course_of("322211100000"))
    change_name(park.pat, "Pat{marks}")
    ride_on(park, id, "H", "b")
    kit = park.kit.open_tab("/rides/{id}")
    expect kit.texts(css("h1")) == ["Pat is teaching Kit"]
    expect kit.texts(css(".story")) == ["You looked back. Pat was holding on. You lost 1 balance."]
    kit.visit("/")
    expect kit.texts(css(".who small")) == ["Sunday · Duck Pond Loop · Stretch 2 of 12"]

    expect park.pat.send(Server.account.my_name()) == "Pat{marks}"
    expect park.page().name == "Sunday{marks}"
  })
}
