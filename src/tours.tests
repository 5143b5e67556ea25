import calls { ExportCall }
import tasks
import server/scenarios
import ./main { play }
import ./outings { Party, party }
import ./playing
import ./rides { start_ride }
import ./tour_cards { TourCard }

with scenarios

pub fn tour_of(park: Party, parent: Str, child: Str) -> ExportCall<Text> {
  Server.tours.start(park.id, park.id_of(parent), park.id_of(child))
}

pub fn ride_of(park: Party, parent: Str, child: Str) -> ExportCall<Text> {
  Server.rides.pair(park.id, park.id_of(parent), park.id_of(child), :duck_pond)
}

// Oldest first.
pub fn all_rides(park: Party) -> List<rides.RideCard> {
  park.hana.send(Server.rides.in_outing(park.id)).reversed()
}

// A tour with Pat as its first parent and Kit as its first child.
pub data Touring { park: Party, id: Text, first_ride_id: Text }

pub fn start_tour(park: Party) -> Touring {
  id = park.hana.send(tour_of(park, "Pat", "Kit"))
  Touring { park, id, first_ride_id: park.hana.send(Server.rides.in_outing(park.id))[0].id }
}

// As Oli sees it.
pub fn Touring.card(self) -> TourCard {
  @park.oli.send(Server.playing.ride(@first_ride_id)).tour else panic("that ride is on a tour")
}

// The id of its latest ride.
pub fn Touring.ride_id(self) -> Text { @card().rides.last()?.id else never }

pub fn Touring.call_off(self) { @park.kit.send(Server.rides.call_off(@ride_id())) }

test "the host starts a tour, and its first ride begins at once" {
  play(() => {
    park = party()
    tour = start_tour(park)
    [ride] = park.pat.send(Server.rides.mine()) else panic("Pat is on one ride")
    expect ride.id == tour.ride_id() and ride.seat is :parent and ride.child.name == "Kit"
    expect ride.path is :duck_pond and ride.ending is none

    tour.call_off()
    for rider in [copy park.pat, copy park.kit] {
      expect rider.send(Server.tour_cards.mine()) == [TourCard { ..tour.card(), is_mine: true }]
    }

    expect park.hana.send(Server.tour_cards.mine()).is_empty()
    park.hana.send(Server.outings.delete(park.id))
    expect park.pat.send(Server.tour_cards.mine()).is_empty()
  })
}

test "only the host starts a tour, for two different friends who are here and on no ride" {
  play(() => {
    park = party()
    expect park.pat.send(tour_of(park, "Pat", "Kit")) fails e and e.kind is :forbidden
    expect park.hana.send(tour_of(park, "Pat", "Pat")) fails e and e.message.contains("different")

    with_oli = tour_of(park, "Hana", "Oli")
    single = park.hana.send(ride_of(park, "Oli", "Kit"))
    expect park.hana.send(with_oli) fails e and e.message == "Oli is already on a ride."
    expect park.oli.send(Server.playing.ride(single)).tour is none
    park.oli.send(Server.outings.leave(park.id))
    expect park.hana.send(with_oli) fails e and e.message.contains("isn't in this outing")
  })
}

test "a tour's riders are busy in its outing, between rides too, and only there" {
  play(() => {
    park = party()
    tour = start_tour(park)
    if each(false, true) { tour.call_off() }
    for (parent, child, busy) in [("Pat", "Oli", "Pat"), ("Oli", "Kit", "Kit")] {
      for call in [ride_of(park, parent, child), tour_of(park, parent, child)] {
        expect park.hana.send(call) fails e and e.message == "{busy} is already on a tour."
      }
    }

    _ = park.hana.send(tour_of(park, "Hana", "Oli"))

    // Oli hosts the same friends, and so takes the host's place in the party.
    _ = start_ride(Party { ..park, hana: park.oli, oli: park.hana }.in_another_outing())
  })
}

test "of two tours and a ride for the same friend at once, just one is made" {
  play(() => {
    park = party()
    calls = [tour_of(park, "Pat", "Kit"), tour_of(park, "Oli", "Pat"), ride_of(park, "Pat", "Hana")]
    simulate(only: [], () => {
      replies = tasks.map_index(3, i => park.hana.post_call(calls[i]))
      expect replies.count(reply => reply.status() == 200) == 1
      expect replies.count(reply => reply.contains("Pat is already on a")) == 2
      expect all_rides(park).size == 1
    })
  })
}
