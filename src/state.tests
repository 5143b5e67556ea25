// These tests break each rule in `State.rules` on purpose. The mutations never do, so nothing else
// would notice if a rule were weakened or removed.

const membership = Membership { joined: Moment.epoch() }

// Returns whether the rules let `user_id` make this edit, starting from a State in which Ann hosts
// an outing that Bo and Cy are in.
fn is_allowed(user_id: Str, role: Int = 0, make_edit: fn(edit State)) -> Bool {
  var before = State {}
  before.outings.insert("park", Outing { name: "Park", host_id: "ann", code: "A" })
  for id in ["ann", "bo", "cy"] { before.friends.insert(("park", id), membership) }
  var after = copy before, tx = saved_state.fake_tx(user_id, Moment.epoch(), role)
  make_edit(edit after)
  saved_state.run_rules(before, after, edit tx)
  tx.broken_rule is none  // It's an Error, whose text() is the rule's message, or else its name.
}

test "only staff can set someone else's name" {
  expect is_allowed("ann", current => current.names.put("ann", "Ann"))
  expect not is_allowed("bo", current => current.names.put("ann", "Ann"))
  expect is_allowed("bo", Role.staff.rank(), current => current.names.put("ann", "Ann"))
}

test "only its host can start, change or delete an outing" {
  anns = Outing { name: "Pier", host_id: "ann", code: "B" }
  id = each("park", "pier")
  expect is_allowed("ann", current => current.outings.put(id, anns))
  expect not is_allowed("bo", current => current.outings.put(id, anns))
  expect not is_allowed("bo", current => current.outings.put("park", Outing {
    ..anns,
    host_id: "bo",
  }))

  expect not is_allowed("bo", current => current.outings.remove("park"))
}

test "you join an outing yourself, and only you or its host can take you out" {
  expect is_allowed("di", current => current.friends.put(("park", "di"), membership))
  expect not is_allowed("ann", current => current.friends.put(("park", "di"), membership))
  expect is_allowed(each("ann", "bo"), current => current.friends.remove(("park", "bo")))
  expect not is_allowed("cy", current => current.friends.remove(("park", "bo")))
}
