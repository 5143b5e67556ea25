fn after_each_move(balance: Balance, bump: Bump, wobble: Jolt, grip: Grip) -> List<Int> {
  Move.all.map(move => Int(balance_after(balance, Stretch { bump, wobble }, grip, move)))
}

// Each list has the balance after pedalling, after steadying and after looking back.
test "a calm stretch is the time to steady yourself" {
  expect after_each_move(7, :smooth, 0, each(:hold, :let_go)) == [7, 9, 6]
  expect after_each_move(7, :pothole, 0, :hold) == [7, 9, 6]
}

test "a bump that's ridden alone costs its size, and double to someone who has slowed to steady" {
  expect after_each_move(7, :pebbles, 0, :let_go) == [6, 5, 5]
  expect after_each_move(7, :root, 0, :let_go) == [5, 3, 4]
  expect after_each_move(7, :pothole, 0, :let_go) == [4, 1, 3]
}

test "the child feels the larger of a bump and their own wobble, and a hold stops only the bump" {
  expect after_each_move(7, :root, 1, :let_go) == [5, 3, 4]
  expect after_each_move(7, :pebbles, 2, :let_go) == [5, 3, 4]
  expect after_each_move(7, :root, 1, :hold) == [6, 5, 5]
}

test "balance stops at full and at nothing" {
  expect after_each_move(9, :smooth, 0, :let_go) == [9, 10, 8]
  expect after_each_move(2, :pothole, 0, :let_go) == [0, 0, 0]
}
