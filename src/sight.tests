import ./game { course_of, played }

const bumps = "320100000002"

fn under_way() -> Game { played(bumps, "H-H--", "bbsps") }

test "everyone sees each move, and a grip only where the child looked back" {
  steps = of(under_way(), each(:parent, :child, :onlooker)).steps
  expect steps.map(step => step.move) == [:look_back, :look_back, :steady, :pedal, :steady]
  expect steps.map(step => step.glimpse) == [some(:hold), some(:let_go), none, none, none]
}

test "the parent sees the bumps, their breath, the count and their own sealed choice" {
  seen = of(under_way().after_grip(:hold), :parent)
  all_bumps = course_of(bumps).map(stretch => stretch.bump)
  expect seen.own == :parent(ParentSight { bumps: all_bumps, breath: 2, alone: 2, choice: :hold })
  expect seen.has_parent_chosen and not seen.has_child_chosen
}

test "the child sees their balance and their own sealed choice" {
  seen = of(under_way().after_move(:steady), :child)
  expect seen.own == :child(ChildSight { balances: [9, 6, 8, 7, 9], choice: :steady })
  expect seen.has_child_chosen and not seen.has_parent_chosen
}

test "the replay has all that happened on each stretch" {
  frames = (replay(under_way().called_off(), each(:parent, :child)) else never).frames
  expect frames.map(frame => frame.grip) == [:hold, :let_go, :hold, :let_go, :let_go]
  expect frames.map(frame => frame.alone) == [0, 1, 0, 1, 2]
  expect frames[3]
    == Frame { bump: :pebbles, wobble: 0, grip: :let_go, move: :pedal, balance: 7, alone: 1 }
}
