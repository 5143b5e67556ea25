// These tests break each rule in `State.rules` on purpose. The mutations never do, so nothing else
// would notice if a rule were weakened or removed.

import ./game { flat, played, with_last_balance }

const membership = Membership { joined: Moment.epoch() }

fn ride_with(game: Game) -> Ride {
  Ride {
    outing_id: "park",
    parent_id: "bo",
    child_id: "cy",
    path: :orchard,
    started: Moment.epoch(),
    game: Private("park", game),
  }
}

// Ann hosts an outing that Bo and Cy are in. Bo is the parent on a ride there, and Cy the child.
fn sample_state() -> State {
  var sample = State {}
  sample.outings.insert("park", Outing { name: "Park", host_id: "ann", code: "A" })
  for id in ["ann", "bo", "cy"] { sample.friends.insert(("park", id), membership) }
  sample.rides.insert("first", ride_with(played(flat, "", "")))
  sample
}

fn is_allowed(user_id: Str, role: Int = 0, make_edit: fn(edit State)) -> Bool {
  passes_rules(sample_state(), user_id, role, make_edit)
}

fn passes_rules(before: State, user_id: Str, role: Int, make_edit: fn(edit State)) -> Bool {
  var after = copy before, tx = saved_state.fake_tx(user_id, Moment.epoch(), role)
  make_edit(edit after)
  saved_state.run_rules(before, after, edit tx)
  tx.broken_rule is none  // It's an Error, whose text() is the rule's message, or else its name.
}

test "only staff can set someone else's name" {
  expect is_allowed("ann", current => current.names.put("ann", "Ann"))
  expect not is_allowed("bo", current => current.names.put("ann", "Ann"))
  expect is_allowed("bo", Role.staff.rank(), current => current.names.put("ann", "Ann"))
}

test "only its host can start, change or delete an outing" {
  anns = Outing { name: "Pier", host_id: "ann", code: "B" }
  id = each("park", "pier")
  expect is_allowed("ann", current => current.outings.put(id, anns))
  expect not is_allowed("bo", current => current.outings.put(id, anns))
  expect not is_allowed("bo", current => current.outings.put("park", Outing {
    ..anns,
    host_id: "bo",
  }))

  expect not is_allowed("bo", current => current.outings.remove("park"))
}

test "you join an outing yourself, and only you or its host can take you out" {
  expect is_allowed("di", current => current.friends.put(("park", "di"), membership))
  expect not is_allowed("ann", current => current.friends.put(("park", "di"), membership))
  expect is_allowed(each("ann", "bo"), current => current.friends.remove(("park", "bo")))
  expect not is_allowed("cy", current => current.friends.remove(("park", "bo")))
}

test "only the host makes or deletes a ride, and its two friends never change" {
  fresh = ride_with(played(flat, "", ""))
  (swapped, with_stranger) =
    (Ride { ..fresh, parent_id: "cy", child_id: "bo" }, Ride { ..fresh, child_id: "di" })
  expect is_allowed("ann", current => current.rides.put("second", fresh))
  expect not is_allowed("bo", current => current.rides.put("second", fresh))
  expect not is_allowed("ann", current => current.rides.put("second", with_stranger))
  expect not is_allowed("ann", current => current.rides.put("first", swapped))
  expect is_allowed("ann", current => current.rides.remove("first"))
  expect not is_allowed("bo", current => current.rides.remove("first"))
}

test "a ride begins at the start of its path" {
  expect not is_allowed(
    "ann",
    current => current.rides.put("second", ride_with(played(flat, "-", "p"))),
  )
}

// Returns who the rules would let change the ride's game like this.
fn who_may_change(was: Game, now: Game) -> List<Str> {
  ["ann", "bo", "cy", "di"].filter(user_id => {
    var before = sample_state()
    before.rides.put("first", ride_with(was))
    passes_rules(before, user_id, 0, current => current.rides.put("first", ride_with(now)))
  })
}

test "only the parent chooses a grip, only the child a move, and neither rides a stretch alone" {
  game = played(flat, "H", "p")
  expect who_may_change(game, game.after_grip(:hold)) == ["bo"]
  expect who_may_change(game, game.after_move(:steady)) == ["cy"]
  expect who_may_change(game.after_grip(:hold), played(flat, "HH", "ps")) == ["cy"]
  expect who_may_change(game, played(flat, "HH", "ps")).is_empty()
  expect who_may_change(game, game.called_off()) == ["ann", "bo", "cy"]
}

test "nobody takes back a choice, rewrites the past, or restarts a ride that's over" {
  game = played(flat, "H", "p")
  (was, now) = each(
    (game.after_grip(:hold), game.after_grip(:let_go)),
    (game.after_grip(:hold), played(flat, "H-", "pp")),
    (game.after_move(:pedal), copy game),
    (copy game, played(flat, "-", "p")),
    (copy game, played(flat, "", "")),
    (copy game, played("000000000003", "H", "p")),
    (game.called_off(), copy game),
    (game.after_grip(:hold), played(flat, "HH-", "ppp")),
    (game.after_grip(:hold), played(flat, "HH", "pp").after_grip(:hold)),
    (game.after_grip(:hold), with_last_balance(played(flat, "HH", "pp"), 3)),
  )
  expect who_may_change(was, now).is_empty()
}

test "nobody's words are made up or changed" {
  var before = sample_state()
  before.call_outs.insert(("first", 1, "bo"), :got_you)
  expect passes_rules(
    before,
    "bo",
    0,
    current => current.call_outs.put(("first", 2, "bo"), :doing_it),
  )
  expect not passes_rules(
    before,
    "cy",
    0,
    current => current.call_outs.put(("first", 2, "bo"), :doing_it),
  )
  expect not passes_rules(
    before,
    "bo",
    0,
    current => current.call_outs.put(("first", 1, "bo"), :doing_it),
  )
}

test "what's deleted leaves no rows behind" {
  var before = sample_state()
  before.call_outs.insert(("first", 1, "bo"), :got_you)
  forgotten = each("", "friends", "rides", "call_outs")
  is_accepted = passes_rules(before, "ann", 0, current => {
    current.outings.remove("park")
    if forgotten != "friends" {
      for id in ["ann", "bo", "cy"] { current.friends.remove(("park", id)) }
    }

    if forgotten != "rides" { current.rides.remove("first") }
    if forgotten != "call_outs" { current.call_outs.remove(("first", 1, "bo")) }
  })

  expect is_accepted == forgotten.is_empty()
}
