// The words and numbers of the game, and what one stretch does to the child's balance. Both the
// server and the page use these, and none of them is a secret.

pub const stretch_count = 12
pub const max_holds = 5
pub const alone_to_win = 3
pub const full_balance = 10
pub const steadying_gain = 2
pub const look_cost = 1

// The child falls at 0.
pub type Balance = Int where 0 <= it <= full_balance

// How hard the bicycle is shaken.
pub type Jolt = Int where 0 <= it <= 3

pub table Bump | label: Str  | jolt: Jolt {
  smooth       | "Smooth"    | 0
  pebbles      | "Pebbles"   | 1
  root         | "Tree root" | 2
  pothole      | "Pothole"   | 3
}

// What the parent chooses.
pub table Grip | label: Str | past: Str {
  hold         | "Hold on"  | "Held on"
  let_go       | "Let go"   | "Let go"
}

// What the child chooses.
pub table Move | label: Str        | past: Str {
  pedal        | "Pedal"           | "Pedalled"
  steady       | "Steady yourself" | "Steadied"
  look_back    | "Look back"       | "Looked back"
}

// How a ride ends.
pub type Ending = won | fell | not_alone | called_off

// `wobble` is the child's own unsteadiness there, which nobody knows in advance.
pub data Stretch { bump: Bump, wobble: Jolt }

// The child feels the larger of the bump and their own wobble, and not the sum. Any jolt could
// then have been just a wobble, so it doesn't by itself prove that the parent has let go.
pub fn jolt_felt(stretch: Stretch, grip: Grip) -> Jolt {
  match grip {
    :hold => stretch.wobble
    :let_go => max(stretch.bump.jolt, stretch.wobble)
  }
}

pub fn balance_after(balance: Balance, stretch: Stretch, grip: Grip, move: Move) -> Balance {
  // Looking back always costs balance.
  claim if move is :look_back and balance > 0 { result < balance }

  // Only steadying wins any back.
  claim if move is not :steady { result <= balance }

  // Each move costs what NOTES.md says.
  spec felt = if grip is :hold {
    Int(stretch.wobble)
  } else {
    max(Int(stretch.bump), Int(stretch.wobble))
  }

  claim if move is :pedal { result == max(balance - felt, 0) }
  claim if move is :look_back { result == max(balance - felt - 1, 0) }
  claim if move is :steady and felt == 0 { result == min(balance + 2, 10) }
  claim if move is :steady and felt > 0 { result == max(balance - 2 * felt, 0) }

  jolt = jolt_felt(stretch, grip)
  change: Int = match move {
    :pedal => -jolt
    :steady => if jolt == 0 { steadying_gain } else { -2 * jolt }
    :look_back => -jolt - look_cost
  }

  (balance + change).clamp(0, full_balance)
}

// While the parent holds on, any bump is the same as smooth ground.
pub proof fn held_bump_costs_nothing(balance: Balance, stretch: Stretch, move: Move) {
  claim balance_after(balance, stretch, :hold, move)
    == balance_after(balance, Stretch { ..stretch, bump: :smooth }, :let_go, move)
}

// The child is never worse off for being held.
pub proof fn holding_never_hurts(balance: Balance, stretch: Stretch, move: Move) {
  claim balance_after(balance, stretch, :hold, move)
    >= balance_after(balance, stretch, :let_go, move)
}

// Whatever the child feels when let go, some wobble would have felt the same while they were held.
pub proof fn letting_go_feels_like_a_wobble(balance: Balance, stretch: Stretch, move: Move) {
  spec wobblier = Stretch { ..stretch, wobble: jolt_felt(stretch, :let_go) }
  claim balance_after(balance, stretch, :let_go, move)
    == balance_after(balance, wobblier, :hold, move)
}
