// Withdrawing a code that has got out.
import tasks
import test_tabs { css }
import server/scenarios
import ./account { joined, signed_in }
import ./main { play }
import ./outings { party }
import ./playing { parent_sight, ride_on }
import ./rides { start_ride }

with scenarios, test_tabs

const made_up = "ABCD-2345-EFGH"

test "the host gets a new code, which shuts out the old one and disturbs nobody" {
  play(() => {
    (park, zed) = (party(), joined("Zed"))
    ride_id = start_ride(park)
    ride_on(park, ride_id, "HHH", "ppp")
    park.pat.send(Server.playing.choose_grip(ride_id, 4, :hold))
    (old_code, friends, ride) =
      (park.code(), park.page().friends, park.pat.send(Server.playing.ride(ride_id)))

    host = park.hana.open_tab("/outings/{park.id}")
    host.click("Get a new code")
    host.click("Cancel")
    expect park.code() == old_code
    host.click("Get a new code")
    host.click("Change the code")
    expect park.code() != old_code and host.texts(css(".invite-code")) == [park.code()]
    host.click("Copy the link")
    expect host.copied()?.ends_with("/join/{park.code()}") == true
    expect park.page().friends == friends and park.pat.send(Server.playing.ride(ride_id)) == ride
    expect parent_sight(park, ride_id).choice == some(:hold)

    refusal = zed.post_call(Server.outings.join(made_up))
    reply = zed.post_call(Server.outings.join(old_code))
    expect (reply.status(), reply.body) == (400, refusal.body) and refusal.status() == 400
    expect zed.open_tab("/join/{old_code}").screen().replace(old_code, made_up)
      == zed.open_tab("/join/{made_up}").screen()
    zed.open_tab("/join/{park.code()}").click("Join the outing")
    expect park.page().friends.last()?.name == "Zed"

    expect not park.pat.open_tab("/outings/{park.id}").is_visible("Get a new code")
  })
}

test "a friend is refused a new code, and an outsider can't tell that the outing exists" {
  play(() => {
    park = party()
    (code, request) = (park.code(), Server.outings.change_code(park.id))
    expect park.pat.send(request) fails e and e.message == "Only the host can do that."
    park.oli.send(Server.outings.leave(park.id))
    for outsider in [joined("Zed"), signed_in("admin"), copy park.oli] {
      reply = outsider.post_call(request)
      for_missing = outsider.post_call(Server.outings.change_code("missing"))
      expect (reply.status(), reply.body) == (404, for_missing.body) and for_missing.status() == 404
    }

    expect park.code() == code
  })
}

test "someone who joins just as the code changes is either in, or refused as for a wrong code" {
  play(() => {
    (park, zed) = (party(), joined("Zed"))
    joining = Server.outings.join(park.code())
    simulate(only: [], () => {
      replies = tasks.map_index(2, i => match i {
        0 => zed.post_call(joining)
        else => park.hana.post_call(Server.outings.change_code(park.id))
      })

      is_in = replies[0].status() == 200
      expect (is_in or replies[0].contains("doesn't open any outing"))
        and replies[1].status() == 200
      expect park.page().friends.size == 4 + Int(is_in)
      expect zed.send(joining) fails e and e.field == "code"
    })
  })
}
