import server/access_test { Customer }
import server/scenarios { Reply, TestClient, anonymous }
import server/two_worlds
import ./account { joined, signed_in }
import ./main { play }
import ./people { invited }
import ./outings { party }
import ./rides { start_ride }
import ./playing
import ./tours { try_a_tour }

// This fails if a user can see or change what's another's, or use what's only for staff. It finds
// each export by itself.
test "each route keeps users apart" with scenarios {
  set_time_limit(5m)
  access_test.run(play, set_up_users, [
    :shared("/_calls/account/join"),
    :shared("/_calls/reset/*"),
    // A code is an invitation, which works for whoever has it.
    :shared_input("/_calls/outings/invitation /_calls/outings/join", "code"),
  ])
}

// The test above lets a `:shared` route send anything. This one plays a scene twice, changing only
// a secret, and fails if any route then sends an outsider something different.
test "only staff can tell what a member's email address is" with scenarios {
  set_time_limit(5m)
  two_worlds.run(play, worlds => {
    (admin, (bo, _)) = (signed_in("admin"), invited("bo"))
    _ = worlds.secretly_either(
      owner: admin,
      outsiders: [bo, anonymous()],
      () => admin.post_call(Server.people.invite("Ann", "ann@example.com", :member)),
      () => admin.post_call(Server.people.invite("Ann", "amy@example.com", :member)),
    )
    look_up_an_invitation(admin, bo)
    park = party()
    try_a_tour(park.hana, park.id)
    _ = start_ride(park)
  })
}

// Being staff shows nobody an outing, by any route: not its rides, nor even that it exists.
test "staff, admins and strangers can't tell that there's an outing, or a ride" with scenarios {
  set_time_limit(5m)
  two_worlds.run(play, worlds => {
    (hana, pat, oli) = (joined("hana"), joined("pat"), joined("oli"))
    admin = signed_in("admin")
    withdraw_an_invitation(admin)
    look_up_an_invitation(admin, hana)
    outsiders = [admin, invited("clerk", :staff).0, joined("zed"), anonymous()]
    _ = worlds.secretly(owner: pat, outsiders: outsiders, () => ride_together(hana, pat, oli))
  })
}

fn ride_together(host: TestClient, friend: TestClient, spare: TestClient) -> Reply {
  id = host.send(Server.outings.start("Secret garden"))
  code = host.send(Server.outings.one(id)).code else never
  for guest in [copy friend, copy spare] { _ = guest.send(Server.outings.join(code)) }
  friends = host.send(Server.outings.one(id)).friends
  pairing = Server.rides.pair(id, friends[0].id, friends[1].id, :orchard)
  host.send(Server.rides.call_off(host.send(pairing)))
  try_a_tour(host, id)
  ride = host.send(pairing)
  host.send(Server.playing.call_out(ride, 1, :got_you))
  host.send(Server.playing.choose_grip(ride, 1, :hold))
  friend.send(Server.playing.choose_move(ride, 1, :look_back))

  // The outsiders try each code that the scene or its owner has seen. After this, none works.
  host.post_call(Server.outings.remove_friend(id, friends[2].id))
}

// Staff may look after accounts, and like anyone else, start or join an outing and list their own.
// Every other route has to refuse them, including one that's added later.
const not_for_staff = """
  /_calls/* except /_calls/people/* /_calls/account/* /_calls/reset/* /_calls/session /_calls/sign_out
  /_calls/outings/start /_calls/outings/invitation /_calls/outings/join /_calls/outings/mine
  /_calls/rides/mine /_calls/tour_cards/mine
  """

// List what a lower role may use after `except`, so that a route that's added later is refused too.
const only_for_admins = """
  /_calls/people/* except /_calls/people/list /_calls/people/invite /_calls/people/withdraw
  /_calls/people/set_disabled
  """

// This is called for each of two users, on one server. If the test can't make an export work, it
// prints a line to add here, and a release waits for that.
fn set_up_users(name: Str) -> Customer {
  (user, signed_out, admin) = (joined(name), joined("old-{name}"), signed_in("admin"))
  expect signed_out.post("/_calls/sign_out", "").status() == 204
  ((clerk, _), (leaver, leaver_id)) =
    (invited("clerk-{name}", :staff), invited("left-{name}", :staff))
  friend = host_an_outing(user, name)
  Customer {
    people: [user, friend],
    staff: [copy admin, copy clerk],
    staff_only: ["/_calls/people/*"],
    refused: [
      (signed_out, "/_calls/account/my_name"),
      (copy clerk, only_for_admins),
      (clerk, not_for_staff),
      (copy admin, not_for_staff),
    ],
    leavers: [(leaver, admin.new_call(Server.people.set_disabled(leaver_id, true)))],
  }
}

// Makes the calls that the test can't work out for itself, since they take several people.
fn host_an_outing(host: TestClient, name: Str) -> TestClient {
  id = host.send(Server.outings.start("{name}'s outing"))
  code = host.send(Server.outings.one(id)).code else panic("the host sees the code")
  friend = joined("friend-{name}")
  _ = friend.send(Server.outings.join(code))
  friend.send(Server.outings.leave(id))
  _ = friend.send(Server.outings.join(code))
  friend_id = host.send(Server.outings.one(id)).friends[1].id
  host_id = host.send(Server.outings.one(id)).friends[0].id
  ride = host.send(Server.rides.pair(id, host_id, friend_id, :orchard))
  host.send(Server.playing.call_out(ride, 1, :got_you))
  host.send(Server.playing.choose_grip(ride, 1, :hold))
  friend.send(Server.playing.choose_move(ride, 1, :pedal))
  host.send(Server.rides.call_off(ride))
  try_a_tour(host, id)
  host.send(Server.outings.remove_friend(id, friend_id))

  // This leaves a tour under way, for the home screen to list.
  _ = friend.send(Server.outings.join(host.send(Server.outings.one(id)).code else never))
  _ = host.send(Server.tours.start(id, host_id, friend_id))
  friend
}

// Shows `two_worlds` a code that works, so that it compares what that route sends too.
fn look_up_an_invitation(host: TestClient, guest: TestClient) {
  code = host.send(Server.outings.one(host.send(Server.outings.start("Pier")))).code else never
  _ = guest.send(Server.outings.invitation(code))
}

// The same for an invitation to the site that can still be withdrawn.
fn withdraw_an_invitation(admin: TestClient) {
  admin.send(Server.people.invite("Ivy", "ivy@example.com", :member))
  ivy = admin.send(Server.people.list()).first_where(person => person.is_invited) else never
  admin.send(Server.people.withdraw(ivy.id))
}
