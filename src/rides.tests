import calls { ExportCall }
import tasks
import server/scenarios
import ../share/riding { Bump }
import ./account { joined, signed_in }
import ./courses { Rolls }
import ./main { play }
import ./outings { Party, party }
import ./playing { parent_sight }

with scenarios

// The call that pairs the friends with these names for a single ride.
pub fn ride_of(park: Party, parent: Str, child: Str) -> ExportCall<Text> {
  Server.rides.pair(park.id, park.id_of(parent), park.id_of(child), :duck_pond)
}

// Has Hana pair Pat as the parent with Kit as the child, and returns the ride's id.
pub fn start_ride(park: Party) -> Text { park.hana.send(ride_of(park, "Pat", "Kit")) }

// The same on a course of the test's choosing, in a scene from `play_with_loaded_dice`.
pub fn start_ride_on(park: Party, course: Course) -> Text {
  Rolls.load(:duck_pond, course)
  start_ride(park)
}

// Oldest first.
pub fn all_rides(park: Party) -> List<RideCard> {
  park.hana.send(Server.rides.in_outing(park.id)).reversed()
}

// Newest first.
fn Party.endings(self) -> List<Ending?> { all_rides(self).reversed().map(ride => ride.ending) }

test "the host pairs two friends, and each finds the ride and their part in it" {
  play(() => {
    park = party()
    id = start_ride(park)
    expect park.pat.send(Server.rides.mine()).map(ride => (ride.id, ride.seat)) == [(id, :parent)]
    expect park.kit.send(Server.rides.mine()).map(ride => (ride.id, ride.seat)) == [(id, :child)]
    expect park.oli.send(Server.rides.mine()).is_empty()
    expect park.oli.send(Server.rides.in_outing(park.id))[0].seat is :onlooker
    for outsider in [joined("Zed"), signed_in("admin")] {
      expect outsider.send(Server.rides.in_outing(park.id)) fails e and e.kind is :not_found
    }
  })
}

test "a ride has the bumps of the path that the host chose" {
  (path, counts) =
    each((Path.duck_pond, [5, 3, 3, 1]), (Path.orchard, [3, 2, 4, 3]), (Path.quarry, [2, 2, 4, 4]))
  play(() => {
    park = party()
    id = park.hana.send(Server.rides.pair(park.id, park.id_of("Pat"), park.id_of("Kit"), path))
    bumps = parent_sight(park, id).bumps
    expect Bump.all.map(bump => bumps.count(it => it == bump)) == counts
    expect park.oli.send(Server.rides.in_outing(park.id))[0].path == path
  })
}

test "only the host pairs, and only two different friends who are here and free" {
  play(() => {
    park = party()
    expect park.pat.send(ride_of(park, "Pat", "Kit")) fails e and e.kind is :forbidden
    expect park.hana.send(ride_of(park, "Pat", "Pat")) fails e and e.message.contains("different")

    with_oli = ride_of(park, "Hana", "Oli")
    park.oli.send(Server.outings.leave(park.id))
    expect park.hana.send(with_oli) fails e and e.message.contains("isn't in this outing")

    _ = start_ride(park)
    expect park.hana.send(ride_of(park, "Kit", "Hana")) fails e
      and e.message == "Kit is already on a ride."
    expect park.hana.send(ride_of(park, "Hana", "Pat")) fails e
      and e.message == "Pat is already on a ride."
  })
}

test "of three pairings of the same friend at once, just one is made" {
  play(() => {
    simulate(only: [], () => {
      park = party()
      pairings = ["Hana", "Kit", "Oli"].map(child => ride_of(park, "Pat", child))
      replies = tasks.map_index(3, i => park.hana.post_call(pairings[i]))
      expect replies.count(reply => reply.status() == 200) == 1
      expect park.endings().size == 1
    })
  })
}

test "someone who leaves just as they're paired is never left on a ride" {
  play(() => {
    park = party()
    pairing = ride_of(park, "Pat", "Kit")
    simulate(only: [], () => {
      replies = tasks.map_index(2, i => match i {
        0 => park.hana.post_call(pairing)
        else => park.kit.post_call(Server.outings.leave(park.id))
      })

      is_paired = replies[0].status() == 200
      expect (is_paired or replies[0].contains("isn't in this outing"))
        and replies[1].status() == 200
      expect park.endings() == List.filled(Int(is_paired), some(Ending.called_off))
    })
  })
}

test "a rider or the host can call a ride off, which frees the pair" {
  play(() => {
    park = party()
    for caller in [copy park.pat, copy park.kit, copy park.hana] {
      calling_off = Server.rides.call_off(start_ride(park))
      expect park.oli.send(calling_off) fails e and e.kind is :forbidden
      caller.send(calling_off)
      expect caller.send(calling_off) fails e and e.message == "This ride is over."
    }

    expect park.endings() == List.filled(3, some(Ending.called_off))
  })
}

test "a ride is called off when a rider leaves or is removed, and goes when the outing does" {
  play(() => {
    park = party()
    (_, last) = (start_ride(park), park.hana.send(ride_of(park, "Hana", "Oli")))
    park.kit.send(Server.outings.leave(park.id))
    expect park.endings() == [none, some(:called_off)]
    park.hana.send(Server.outings.remove_friend(park.id, park.id_of("Oli")))
    expect park.endings() == [some(:called_off), some(:called_off)]

    park.hana.send(Server.outings.delete(park.id))
    expect park.hana.send(Server.rides.call_off(last)) fails e and e.kind is :not_found
  })
}
