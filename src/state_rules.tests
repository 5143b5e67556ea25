// These tests break each rule in state_rules.stet on purpose. The mutations never do, so nothing
// else would notice if a rule were weakened or removed.

import server/private_rows { Private }
import ../share/shouts { Shout }
import ./game { Game, flat, marked_called_off, played, with_last_balance }
import ./state { Outing, UserName }

pub fn numbered(number: Int?) -> Membership { Membership { joined: Moment.epoch(), number } }

pub fn ride_with(game: Game) -> Ride {
  Ride {
    outing_id: "park",
    parent_id: "bo",
    child_id: "cy",
    path: :orchard,
    started: Moment.epoch(),
    game: Private("park", game),
  }
}

// Ann hosts an outing with Bo, Cy and Ed. Bo is the parent on a ride there, and Cy the child.
pub fn sample_state() -> State {
  var sample = State {}
  sample.outings.insert("park", Outing { name: "Park", host_id: "ann", code: "A" })
  for i, id in ["ann", "bo", "cy", "ed"] {
    sample.names.insert(id, UserName.of(id.upper_ascii()) else never)
    sample.friends.insert(("park", id), numbered(i + 1))
  }

  sample.rides.insert("first", ride_with(played(flat, "", "")))
  sample
}

// Returns the name of the first rule that this change breaks. The tests compare that, so that a
// change which some other rule refuses too can't hide the loss of the one that it's meant for.
pub fn broken_by(
  user_id: Str,
  role: Int = 0,
  before: State = sample_state(),
  make_edit: fn(edit State),
) -> Text? {
  var after = copy before, tx = saved_state.fake_tx(user_id, Moment.epoch(), role)
  make_edit(edit after)
  saved_state.run_rules(before, after, edit tx)
  tx.broken_rule.map(error => "{error.text()}")
}

// ## Accounts

test "only staff can set someone else's name" {
  rule = "only staff can set someone else's name"
  expect broken_by("ann", current => current.names.put("ann", "Ann")) is none
  expect broken_by("bo", current => current.names.put("ann", "Ann")) == rule
  expect broken_by("bo", role: Role.staff.rank(), current => current.names.put("ann", "Ann"))
    is none
}

// ## Outings and their friends

test "only its host can start, change or delete an outing" {
  rule = "only its host can start, change or delete an outing"
  anns = Outing { name: "Pier", host_id: "ann", code: "B" }
  id = each("park", "pier")
  expect broken_by("ann", current => {
    current.outings.put(id, anns)
    current.friends.put((id, "ann"), numbered(1))
  }) is none

  bos = Outing { ..anns, host_id: "bo" }
  expect broken_by("bo", current => current.outings.put(id, anns)) == rule
  expect broken_by("bo", current => current.outings.put("park", bos)) == rule
  expect broken_by("bo", current => current.outings.remove("park")) == rule
}

test "you join an outing yourself, and only you or its host can take you out" {
  rule = "you join an outing yourself, and only you or its host can take you out"
  expect broken_by("di", current => current.friends.put(("park", "di"), numbered(5))) is none
  expect broken_by("ann", current => current.friends.put(("park", "di"), numbered(5))) == rule
  expect broken_by(each("ann", "ed"), current => current.friends.remove(("park", "ed"))) is none
  expect broken_by("cy", current => current.friends.remove(("park", "ed"))) == rule
}

test "whoever joins gets a number, and keeps it until they go" {
  rule = "whoever joins gets a number, and keeps it until they go"
  expect broken_by("di", current => current.friends.put(("park", "di"), numbered(none))) == rule
  changed = numbered(each(none, some(5)))
  expect broken_by("ed", current => current.friends.put(("park", "ed"), changed)) == rule
}

test "anyone's change can number an older row, but do nothing else to it" {
  rule = "you join an outing yourself, and only you or its host can take you out"
  var before = sample_state()
  ed = ("park", "ed")
  before.friends.put(ed, numbered(none))
  expect broken_by("", before: before, current => current.friends.put(ed, numbered(4))) is none

  moved = Membership { joined: Moment.epoch() + 1h, number: 4 }
  expect broken_by("", before: before, current => current.friends.put(ed, moved)) == rule
  expect broken_by("", before: before, current => current.friends.remove(ed)) == rule
  expect broken_by("", current => current.friends.put(ed, numbered(5))) == rule
}

test "no two friends in an outing can be saved with one number" {
  friends = sample_state().friends
  expect friends.has_conflict(("park", "di"), numbered(each(1..=4)))
  expect not friends.has_conflict(("park", "di"), numbered(5))
  expect not friends.has_conflict(("pier", "di"), numbered(1))
}

test "nobody joins an outing that doesn't exist" {
  expect broken_by("di", current => current.friends.put(("pier", "di"), numbered(5)))
    == "nobody joins an outing that doesn't exist"
}

test "the host is always in their outing" {
  rule = "the host is always in their outing"
  pier = Outing { name: "Pier", host_id: "ann", code: "B" }
  expect broken_by("ann", current => current.friends.remove(("park", "ann"))) == rule
  expect broken_by("ann", current => current.outings.put("pier", pier)) == rule
}

// ## Leaving and being removed

test "nobody goes from an outing with a ride under way" {
  rule = "nobody goes from an outing with a ride under way"
  rider = each("bo", "cy")
  user_id = each(copy rider, "ann")
  expect broken_by(user_id, current => current.friends.remove(("park", rider))) == rule
  expect broken_by(user_id, current => {
    current.rides.put("first", ride_with(played(flat, "", "").called_off()))
    current.friends.remove(("park", rider))
    current.parting_names.put(("park", rider), rider.upper_ascii())
  }) is none

  with_ed = Ride { ..ride_with(played(flat, "", "")), parent_id: "ann", child_id: "ed" }
  expect broken_by("ann", current => {
    current.rides.put("second", with_ed)
    current.friends.remove(("park", "ed"))
  }) == rule
}

test "a rider who goes leaves the name that they had, and nothing else changes it" {
  rule = "a rider who goes leaves the name that they had, and nothing else changes it"
  bo = ("park", "bo")
  user_id = each("ann", "bo")
  var before = sample_state()
  before.rides.put("first", ride_with(played(flat, "", "").called_off()))
  expect broken_by(user_id, before: before, current => current.friends.remove(bo)) == rule
  expect broken_by(user_id, before: before, current => current.parting_names.put(bo, "BO")) == rule
  for (name, broken) in [("BO", none), ("Rotten", some(Text(rule)))] {
    expect broken == broken_by(user_id, before: before, current => {
      current.friends.remove(bo)
      current.parting_names.put(bo, name)
    })
  }

  // Ed never rode.
  expect rule == broken_by("ed", current => {
    current.friends.remove(("park", "ed"))
    current.parting_names.put(("park", "ed"), "ED")
  })

  before.friends.remove(bo)
  before.parting_names.put(bo, "Bo, back then")
  expect broken_by(user_id, before: before, current => current.parting_names.put(bo, "BO")) == rule
  expect broken_by(user_id, before: before, current => current.parting_names.remove(bo)) == rule
}

// ## Rides

test "only the host makes a single ride or deletes any, and a ride's two friends never change" {
  rule = "only the host makes a single ride or deletes any, and a ride's two friends never change"
  fresh = ride_with(played(flat, "", ""))
  (swapped, with_stranger) =
    (Ride { ..fresh, parent_id: "cy", child_id: "bo" }, Ride { ..fresh, child_id: "di" })
  expect broken_by("ann", current => current.rides.put("second", fresh)) is none
  expect broken_by("bo", current => current.rides.put("second", fresh)) == rule
  expect broken_by("ann", current => current.rides.put("second", with_stranger)) == rule
  expect broken_by("ann", current => current.rides.put("first", swapped)) == rule
  expect broken_by("bo", current => current.rides.remove("first")) == rule
}

test "a ride begins at the start of its path" {
  fresh = played(flat, "", "")
  begun = ride_with(each(played(flat, "-", "p"), fresh.after_grip(:hold), fresh.called_off()))
  expect broken_by("ann", current => current.rides.put("second", begun))
    == "a game only goes forward, by its own riders' choices"
}

// Returns who the rules would let change the ride's game like this.
fn who_may_change(was: Game, now: Game) -> List<Str> {
  ["ann", "bo", "cy", "di"].filter(user_id => {
    var before = sample_state()
    before.rides.put("first", ride_with(was))
    broken_by(user_id, before: before, current => current.rides.put("first", ride_with(now)))
      is none
  })
}

test "only the parent chooses a grip, only the child a move, and neither rides a stretch alone" {
  game = played(flat, "H", "p")
  expect who_may_change(game, game.after_grip(:hold)) == ["bo"]
  expect who_may_change(game, game.after_move(:steady)) == ["cy"]
  expect who_may_change(game.after_grip(:hold), played(flat, "HH", "ps")) == ["cy"]
  expect who_may_change(game, played(flat, "HH", "ps")).is_empty()
  expect who_may_change(game, game.called_off()) == ["ann", "bo", "cy"]
}

test "nobody takes back a choice, rewrites the past, or restarts a ride that's over" {
  game = played(flat, "H", "p")
  (was, now) = each(
    (game.after_grip(:hold), game.after_grip(:let_go)),
    (game.after_grip(:hold), played(flat, "H-", "pp")),
    (game.after_move(:pedal), copy game),
    (copy game, played(flat, "-", "p")),
    (copy game, played(flat, "", "")),
    (copy game, played("000000000003", "H", "p")),
    (game.called_off(), copy game),
    (game.after_grip(:hold), played(flat, "HH-", "ppp")),
    (game.after_grip(:hold), played(flat, "HH", "pp").after_grip(:hold)),
    (game.after_grip(:hold), with_last_balance(played(flat, "HH", "pp"), 3)),
    (copy game, marked_called_off(game.after_grip(:hold))),
    (game.after_grip(:hold), played(flat, "HH", "pp").called_off()),
  )
  expect who_may_change(was, now).is_empty()
}

// ## Calls

test "nobody's words are made up or changed" {
  rule = "nobody's words are made up or changed"
  var before = sample_state()
  before.rides.put("first", ride_with(played(flat, "H", "p")))
  before.call_outs.insert(("first", 1, "bo"), :got_you)
  said = ("first", 1, "bo")
  next = ("first", 2, "bo")
  expect broken_by("bo", before: before, current => current.call_outs.put(next, :doing_it)) is none
  expect broken_by("cy", before: before, current => current.call_outs.put(next, :doing_it)) == rule
  expect broken_by("bo", before: before, current => current.call_outs.put(said, :doing_it)) == rule
}

test "a call is a rider's own line, on the stretch that they're on" {
  rule = "a call is a rider's own line, on the stretch that they're on"
  var before = sample_state()
  before.rides.put("over", ride_with(played(flat, "", "").called_off()))
  expect broken_by("cy", current => current.call_outs.put(("first", 1, "cy"), :wobbling)) is none

  (ride_id, stretch, speaker_id, shout) = each(
    ("first", 1, "cy", Shout.got_you),
    ("first", 1, "bo", Shout.wobbling),
    ("first", 1, "ann", Shout.wobbling),
    ("first", 2, "cy", Shout.wobbling),
    ("over", 1, "cy", Shout.wobbling),
    ("missing", 1, "cy", Shout.wobbling),
  )
  call = (Text(ride_id), stretch, Text(speaker_id))
  expect broken_by(speaker_id, before: before, current => current.call_outs.put(call, shout))
    == rule
}

// ## Deleting

test "a ride is only deleted with its outing, and a call with its ride" {
  rule = "a ride is only deleted with its outing, and a call with its ride"
  game = each(played(flat, "", ""), played(flat, "H", "p").called_off())
  var before = sample_state()
  before.rides.put("first", ride_with(game))
  expect broken_by("ann", before: before, current => current.rides.remove("first")) == rule

  call = ("first", 1, "bo")
  before.call_outs.insert(call, :got_you)
  user_id = each("ann", "bo", "di")
  expect broken_by(user_id, before: before, current => current.call_outs.remove(call)) == rule
}

test "what's deleted leaves no rows behind" {
  var before = sample_state()
  before.call_outs.insert(("first", 1, "bo"), :got_you)
  before.parting_names.insert(("park", "di"), "Di")
  forgotten = each("", "friends", "parting_names", "rides", "call_outs")
  broken = broken_by("ann", before: before, current => {
    current.outings.remove("park")
    if forgotten != "friends" {
      for id in ["ann", "bo", "cy", "ed"] { current.friends.remove(("park", id)) }
    }

    if forgotten != "parting_names" { current.parting_names.remove(("park", "di")) }
    if forgotten == "rides" { return }  // Its call stays too, or another rule would object first.
    current.rides.remove("first")
    if forgotten != "call_outs" { current.call_outs.remove(("first", 1, "bo")) }
  })

  expect broken
    == if forgotten.is_empty() { none } else { some("what's deleted leaves no rows behind") }
}

// ## Quotas

// Adds outings that Di hosts, until this person is in that many.
fn with_outings(user_id: Str, count: Int) -> State {
  var state = sample_state()
  for i in 1..count {
    id: Text = "outing {i}"
    state.outings.insert(id, Outing { name: "Pier", host_id: "di", code: id })
    state.friends.insert((id, "di"), numbered(1))
    state.friends.insert((id, user_id), numbered(2))
  }

  state
}

test "nobody is in too many outings" {
  (count, is_full) = each((99, false), (100, true), (150, true))
  var before = with_outings("ed", count)
  before.outings.insert("beach", Outing { name: "Beach", host_id: "ann", code: "B" })
  broken =
    broken_by("ed", before: before, current => current.friends.put(("beach", "ed"), numbered(5)))
  expect broken == if is_full { some("nobody is in too many outings") } else { none }
  expect broken_by("ed", before: before, current => current.friends.remove(("park", "ed"))) is none
}

test "no host keeps too many rides" {
  (host_id, count, is_full) =
    each(("ann", 4_998, false), ("ann", 4_999, true), ("di", 5_000, false))
  var before = sample_state()
  before.outings.insert("pier", Outing { name: "Pier", host_id, code: "B" })
  for i, id in ["ann", "di"] { before.friends.insert(("pier", id), numbered(i + 1)) }
  over = ride_with(played(flat, "", "").called_off())
  for i in 0..count {
    before.rides.insert("old {i}", Ride { ..over, outing_id: "pier" })
  }

  with_ed = Ride { ..ride_with(played(flat, "", "")), parent_id: "ann", child_id: "ed" }
  broken = broken_by("ann", before: before, current => current.rides.put("second", with_ed))
  expect broken == if is_full { some("no host keeps too many rides") } else { none }
  expect broken_by("ann", before: before, current => current.rides.put("first", over)) is none
}
