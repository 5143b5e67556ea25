import tasks
import server/scenarios { TestClient, anonymous, kill, start, wait }
import ./account { joined, signed_in }
import ./courses { QueuedRolls, Rolls }
import ./game { course_of, grip_of, move_of }
import ./main { play, play_with_loaded_dice }
import ./outings { Party, party }
import ./rides { start_ride, start_ride_on }
import ./sight { ChildSight, ParentSight }

with scenarios

pub fn sight_of(viewer: TestClient, id: Str) -> Sight { viewer.send(Server.playing.ride(id)).sight }

pub fn parent_sight(park: Party, id: Str) -> ParentSight {
  if sight_of(park.pat, id).own is :parent(own) { own } else { panic("Pat is the parent") }
}

pub fn child_sight(park: Party, id: Str) -> ChildSight {
  if sight_of(park.kit, id).own is :child(own) { own } else { panic("Kit is the child") }
}

// Has Pat and Kit ride a stretch for each letter, written as for `game.played`.
pub fn ride_on(park: Party, id: Str, grips: Str, moves: Str) {
  ridden = sight_of(park.pat, id).steps.size
  for i, letter in grips.bytes {
    park.pat.send(Server.playing.choose_grip(id, ridden + i + 1, grip_of(letter)))
    park.kit.send(Server.playing.choose_move(id, ridden + i + 1, move_of(moves[i])))
  }
}

// Returns a new ride that has come safely through nine stretches, and one more for each of
// `last_grips`. Bad wobbles can beat the best of play, so after a fall they ride again.
pub fn careful_ride(park: Party, last_grips: Str, stop_after: Int = 12) -> Text {
  loop {
    id = start_ride(park)
    ride_carefully(park, id, last_grips, stop_after)
    if sight_of(park.kit, id).ending != some(:fell) { return id }
  }
}

// Pat holds on over the four worst bumps before the last three stretches, and Kit steadies wherever
// no bump can be felt.
fn ride_carefully(park: Party, id: Str, last_grips: Str, stop_after: Int) {
  bumps = parent_sight(park, id).bumps
  worst = List.filled_by(9, at => at).sorted_by(at => -bumps[at].jolt)[..4]
  grips = List.filled_by(9, at => if worst.has(at) { "H" } else { "-" }).join("") + last_grips
  for at, bump in bumps[..min(grips.size, stop_after)] {
    if sight_of(park.kit, id).ending is not none { return }
    ride_on(
      park,
      id,
      grips[at..at + 1],
      if grips[at] == 'H' or bump is :smooth { "s" } else { "p" },
    )
  }
}

// Kit looks back until that's too much, which takes ten stretches at most. Returns how many it
// took.
pub fn ride_to_a_fall(park: Party, id: Str) -> Int {
  var stretches = 0
  while sight_of(park.kit, id).ending is none {
    ride_on(park, id, "-", "b")
    stretches += 1
  }

  stretches
}

test "a stretch is ridden once both have chosen, and a look back shows the truth to all" {
  play(() => {
    park = party()
    id = start_ride(park)
    park.kit.send(Server.playing.choose_move(id, 1, :look_back))
    expect sight_of(park.pat, id).steps.is_empty() and sight_of(park.pat, id).has_child_chosen
    expect not park.kit.send(Server.rides.mine())[0].is_my_turn
    expect park.pat.send(Server.rides.mine())[0].is_my_turn

    park.pat.send(Server.playing.choose_grip(id, 1, :hold))
    expect sight_of(park.oli, id).steps.map(step => step.glimpse) == [some(:hold)]
    expect parent_sight(park, id).breath == 4 and child_sight(park, id).balances[0] < 10
  })
}

test "a whole ride on a known course goes as it was worked out by hand"
    with Rolls = QueuedRolls {} {
  play_with_loaded_dice(() => {
    park = party()
    id = start_ride_on(park, course_of("301020120021", wobbles: "010000200003"))
    ride_on(park, id, "H---H-HH", "pbpssbsp")
    expect parent_sight(park, id).breath == 1 and parent_sight(park, id).alone == 0
    ride_on(park, id, "----", "sspp")

    balances = [10, 8, 7, 9, 10, 9, 5, 5, 7, 9, 7, 4]
    expect child_sight(park, id).balances.map(it => Int(it)) == balances
    replay = park.pat.send(Server.playing.ride(id)).replay else panic("the ride is over")
    expect replay.ending is :won
    expect replay.frames.map(frame => Int(frame.balance)) == balances
    expect replay.frames.map(frame => frame.alone) == [0, 1, 2, 3, 0, 1, 0, 0, 1, 2, 3, 4]
  })
}

test "nobody can choose for someone else, and a stranger can't even find the ride" {
  play(() => {
    park = party()
    id = start_ride(park)
    (holding, pedalling) =
      (Server.playing.choose_grip(id, 1, :hold), Server.playing.choose_move(id, 1, :pedal))
    for other in [copy park.kit, copy park.hana, copy park.oli] {
      expect other.send(holding) fails e and e.message == "Only the parent can hold on or let go."
    }

    for other in [copy park.pat, copy park.hana, copy park.oli] {
      expect other.send(pedalling) fails e and e.message == "Only the child can ride the bicycle."
    }

    for outsider in [joined("Zed"), signed_in("admin")] {
      expect outsider.send(Server.playing.ride(id)) fails e and e.kind is :not_found
      expect outsider.send(holding) fails e and e.kind is :not_found
    }

    expect anonymous().send(Server.playing.ride(id)) fails e and e.kind is :signed_out
  })
}

test "a choice is refused if it's a second one, for another stretch, or after the ride" {
  play(() => {
    park = party()
    id = start_ride(park)
    ride_on(park, id, "H", "p")
    for stretch in [1, 3, 0, Int.max_value()] {
      expect park.pat.send(Server.playing.choose_grip(id, stretch, :hold)) fails e
        and e.message.contains("on stretch 2")
      expect park.kit.send(Server.playing.choose_move(id, stretch, :pedal)) fails _
    }

    park.pat.send(Server.playing.choose_grip(id, 2, :let_go))
    expect park.pat.send(Server.playing.choose_grip(id, 2, :hold)) fails e
      and e.message.contains("already chosen")
    park.hana.send(Server.rides.call_off(id))
    expect park.kit.send(Server.playing.choose_move(id, 2, :pedal)) fails e
      and e.message == "This ride is over."
  })
}

test "the server refuses a sixth hold" {
  play(() => {
    park = party()
    id = start_ride(park)
    ride_on(park, id, "HHHHH", "ppppp")
    expect park.pat.send(Server.playing.choose_grip(id, 6, :hold)) fails e
      and e.message.contains("out of breath")
  })
}

test "only the two riders get the replay, and only once the ride is over" {
  play(() => {
    park = party()
    id = start_ride(park)
    ride_on(park, id, "H-", "pp")
    viewers = [copy park.pat, copy park.kit, copy park.hana, copy park.oli]
    expect viewers.all(viewer => viewer.send(Server.playing.ride(id)).replay is none)
    park.kit.send(Server.rides.call_off(id))
    expect viewers.map(viewer => viewer.send(Server.playing.ride(id)).replay is not none)
      == [true, true, false, false]
  })
}

test "when both players choose at once, from two devices each, one stretch is ridden" {
  play(() => {
    simulate(only: [], () => {
      park = party()
      id = start_ride(park)
      replies = tasks.map_index(4, i => match i {
        0 => park.pat.post_call(Server.playing.choose_grip(id, 1, :hold))
        1 => park.pat.post_call(Server.playing.choose_grip(id, 1, :let_go))
        2 => park.kit.post_call(Server.playing.choose_move(id, 1, :pedal))
        else => park.kit.post_call(Server.playing.choose_move(id, 1, :steady))
      })

      accepted = replies.map(reply => reply.status() == 200)
      expect accepted[0] != accepted[1] and accepted[2] != accepted[3]
      seen = sight_of(park.pat, id)
      expect seen.steps.map(step => step.move) == [if accepted[2] { :pedal } else { :steady }]
      expect not seen.has_parent_chosen and not seen.has_child_chosen
      expect parent_sight(park, id).breath == if accepted[0] { 4 } else { 5 }
    })
  })
}

test "a sealed choice lasts through a restart and a week's wait" {
  play(() => {
    park = party()
    id = start_ride(park)
    park.pat.send(Server.playing.choose_grip(id, 1, :hold))
    kill()
    start([])
    wait(168h)
    expect park.hana.send(
      Server.rides.pair(park.id, park.id_of("Pat"), park.id_of("Oli"), :quarry)
    ) fails _
    park.kit.send(Server.playing.choose_move(id, 1, :look_back))
    expect sight_of(park.kit, id).steps[0].glimpse == some(:hold)
  })
}

test "a hold takes one breath, even if the server crashes or its disk fails" {
  play(() => {
    park = party()
    id = start_ride(park)
    park.kit.send(Server.playing.choose_move(id, 1, :pedal))
    same_call = park.pat.with_header("idempotency-key", "first-hold")
    _ = simulate(() => same_call.post_call(Server.playing.choose_grip(id, 1, :hold)))
    same_call.send(Server.playing.choose_grip(id, 1, :hold))
    expect parent_sight(park, id).breath == 4 and sight_of(park.kit, id).steps.size == 1
  })
}

test "each rider can call out one of their own lines on the stretch that they're on" {
  play(() => {
    park = party()
    id = start_ride(park)
    for (speaker, shout) in [
      (copy park.kit, Shout.got_you),
      (copy park.pat, Shout.wobbling),
      (copy park.hana, Shout.wobbling),
    ] {
      expect speaker.send(Server.playing.call_out(id, 1, shout)) fails e and e.kind is :forbidden
    }

    park.pat.send(Server.playing.call_out(id, 1, :got_you))
    expect park.pat.send(Server.playing.call_out(id, 1, :doing_it)) fails e
      and e.message.contains("already called out")
    expect park.pat.send(Server.playing.call_out(id, 2, :doing_it)) fails _
    park.hana.send(Server.rides.call_off(id))
    expect park.kit.send(Server.playing.call_out(id, 1, :wobbling)) fails e
      and e.message == "This ride is over."

    expect park.oli.send(Server.playing.ride(id)).heard == [Shouted { stretch: 1, shout: :got_you }]
    expect park.oli.send(Server.playing.ride(start_ride(park))).heard.is_empty()
    park.hana.send(Server.outings.delete(park.id))
  })
}
