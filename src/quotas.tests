// Each test has someone use all of their share of the server, and then ask for more.
import server/scenarios
import ./courses { QueuedRolls, Rolls }
import ./main { play }
import ./outings { Party, party }
import ./rides { ride_of, start_ride }
import ./tours { start_tour, tour_of }
import ./tour_cards

with scenarios

test "someone can be in 100 outings, and has to leave or delete one before they add another" {
  set_time_limit(3m)
  play(() => {
    park = party()
    pier = park.hana.send(Server.outings.start("Monday on the pier"))
    joining = Server.outings.join(park.hana.send(Server.outings.one(pier)).code else never)
    starting = Server.outings.start("Again")
    own = List.filled_by(99, _ => park.pat.send(starting))
    expect park.pat.send(Server.outings.mine()).size == 100

    refusal = "You can be in up to 100 outings. Leave or delete one first."
    expect park.pat.send(starting) fails e and e.message == refusal
    expect park.pat.send(joining) fails e and e.message == refusal
    expect park.pat.send(Server.outings.join(park.code())) == park.id
    expect park.kit.send(joining) == pier

    park.pat.send(Server.outings.delete(own[0]))
    expect park.pat.send(joining) == pier
    park.pat.send(Server.outings.leave(pier))
    _ = park.pat.send(starting)
    expect park.pat.send(starting) fails e and e.message == refusal
  })
}

fn start_and_call_off(park: Party, count: Int) {
  pairing = ride_of(park, "Pat", "Kit")
  for _ in 0..count {
    park.hana.send(Server.rides.call_off(park.hana.send(pairing)))
  }
}

// That's a class of thirty who each ride four times a week, for two school years.
test "a host's outings can have 5,000 rides among them, and deleting one makes room" {
  set_time_limit(5m)
  play(() => {
    park = party()
    pier = park.in_another_outing()
    start_and_call_off(park, 4_998)
    start_and_call_off(pier, 2)
    expect park.oli.send(Server.rides.in_outing(park.id)).size == 4_998

    (pat, kit) = (park.id_of("Pat"), park.id_of("Kit"))
    for id in [copy park.id, copy pier.id] {
      expect park.hana.send(Server.rides.pair(id, pat, kit, :orchard)) fails e
        and e.message == "Your outings can keep up to 5,000 rides. Delete an outing to make room."
    }

    // Being in a full outing uses none of a friend's own share.
    pats = park.pat.send(Server.outings.start("Pat's turn"))
    _ = park.kit.send(Server.outings.join(park.pat.send(Server.outings.one(pats)).code else never))
    _ = park.pat.send(Server.rides.pair(pats, pat, kit, :orchard))

    park.hana.send(Server.outings.delete(pier.id))
    _ = start_ride(park)
    park.hana.send(Server.outings.delete(park.id))
  })
}

test "a tour's rides count as each starts, and a Ready for one too many can be sent again later"
    with Rolls = QueuedRolls {} {
  set_time_limit(5m)
  play(() => {
    park = party()
    pier = park.in_another_outing()
    start_and_call_off(pier, 4_999)
    tour = start_tour(park)
    expect park.hana.send(tour_of(park, "Hana", "Oli")) fails e
      and e.message == "Your outings can keep up to 5,000 rides. Delete an outing to make room."
    expect park.hana.send(Server.tour_cards.mine()).is_empty()

    tour.call_off()
    park.pat.send(tour.ready_for(2))
    expect park.kit.send(tour.ready_for(2)) fails e
      and e.message
        == "Your host's outings can keep up to 5,000 rides. Ask them to delete an outing, and try again."
    expect tour.card().ready?.name == "Pat" and tour.stars() == [some(0)]

    park.hana.send(Server.outings.delete(pier.id))
    park.kit.send(tour.ready_for(2))
    expect tour.stars() == [some(0), none]
  })
}
