import test_tabs { css }
import server/scenarios { TestClient }
import ./account { joined }
import ./main { play }

with scenarios

// Hana hosts an outing, which Pat, Kit and Oli have joined.
pub data Party { id: Text, hana: TestClient, pat: TestClient, kit: TestClient, oli: TestClient }

pub fn party(outing_name: OutingName = "Sunday in the park") -> Party {
  hana = joined("Hana")
  id = hana.send(Server.outings.start(outing_name))
  gather(Party { id, hana, pat: joined("Pat"), kit: joined("Kit"), oli: joined("Oli") })
}

pub fn Party.in_another_outing(self) -> Party {
  gather(Party { ..self, id: @hana.send(Server.outings.start("Monday on the pier")) })
}

fn gather(gathered: Party) -> Party {
  for friend in [copy gathered.pat, copy gathered.kit, copy gathered.oli] {
    _ = friend.send(Server.outings.join(gathered.code()))
  }

  gathered
}

pub fn Party.page(self) -> OutingPage { @hana.send(Server.outings.one(@id)) }
pub fn Party.code(self) -> Text { @page().code else panic("the host sees the code") }

pub fn Party.id_of(self, name: Str) -> Text {
  @page().friends.first_where(friend => friend.name == name)?.id else panic("they aren't here")
}

fn Party.names(self) -> List<Text> { @page().friends.map(friend => friend.name) }

test "someone starts outings, and sees only their own, newest first" with test_tabs {
  play(() => {
    _ = joined("bo").send(Server.outings.start("Bo's birthday"))
    tab = joined("ann").open_tab("/")
    for name in ["Sunday", "Monday"] {
      tab.type("Outing name", name)
      tab.click("Start an outing")
      tab.visit("/")
    }

    expect tab.texts(css(".outings strong")) == ["Monday", "Sunday"]
  })
}

test "a friend joins once, however the code is typed, and only the host is shown it" {
  play(() => {
    (park, zed) = (party(), joined("Zed"))
    expect zed.send(Server.outings.join("AAAA-AAAA")) fails e and e.field == "code"
    expect zed.send(Server.outings.join(park.code().lower_ascii().replace("-", " "))) == park.id
    _ = park.pat.send(Server.outings.join(park.code()))
    expect park.names() == ["Hana", "Pat", "Kit", "Oli", "Zed"]
    expect zed.send(Server.outings.one(park.id)).code is none
  })
}

test "someone who is removed can't see the outing, or get back in with the old code" {
  play(() => {
    park = party()
    (old_code, removal) = (park.code(), Server.outings.remove_friend(park.id, park.id_of("Oli")))
    expect park.pat.send(removal) fails e and e.message == "Only the host can do that."
    park.hana.send(removal)
    expect park.oli.send(Server.outings.one(park.id)) fails e and e.kind is :not_found
    expect park.oli.send(Server.outings.join(old_code)) fails _

    second_code = park.code()
    park.hana.send(removal)
    expect park.oli.send(Server.outings.join(second_code)) fails _
    expect park.names() == ["Hana", "Pat", "Kit"]
  })
}

test "a friend can leave, and the host can only delete the outing" {
  play(() => {
    park = party()
    park.kit.send(Server.outings.leave(park.id))
    expect park.hana.send(Server.outings.leave(park.id)) fails e and e.kind is :forbidden
    expect park.hana.send(Server.outings.remove_friend(park.id, park.id_of("Hana"))) fails _
    expect park.pat.send(Server.outings.delete(park.id)) fails e and e.kind is :forbidden
    expect park.names() == ["Hana", "Pat", "Oli"]

    code = park.code()
    park.hana.send(Server.outings.delete(park.id))
    expect park.pat.send(Server.outings.mine()).is_empty()
    expect park.kit.send(Server.outings.join(code)) fails _
  })
}

test "a new outing's code has twelve letters and digits, as does each one after it" {
  play(() => {
    park = party()
    expect invite_codes.key_of(park.code()).size == 12
    park.hana.send(Server.outings.remove_friend(park.id, park.id_of("Oli")))
    expect invite_codes.key_of(park.code()).size == 12
    park.hana.send(Server.outings.change_code(park.id))
    expect invite_codes.key_of(park.code()).size == 12
  })
}

test "a code works when it's pasted from a message, with that app's dash, spaces or full stop" {
  play(() => {
    (park, zed) = (party(), joined("Zed"))
    code = park.code()
    for pasted in [code.replace("-", "–"), code.replace("-", "\u{a0}"), code + "\t", code + "."] {
      expect zed.send(Server.outings.join(pasted)) == park.id
    }
  })
}
