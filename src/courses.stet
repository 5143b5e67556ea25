// Drawing the course for a new ride.
import ../share/paths { Path }
import ../share/riding {
  Balance, Bump, Grip, Jolt, Move, Stretch, alone_to_win, balance_after, full_balance, max_holds,
  stretch_count,
}
import ./game { Course }

// A few draws can't be won however well they're ridden, and those are thrown away.
pub fn draw(path: Path) -> Course {
  loop {
    course = shuffled(bumps_of(path)).map(bump => Stretch { bump, wobble: draw_wobble() })
    if is_winnable(course) { return course }
  }
}

fn bumps_of(path: Path) -> List<Bump> {
  var bumps = List.filled(path.pebbles, Bump.pebbles)
  bumps.grow_by(path.roots, :root)
  bumps.grow_by(path.potholes, :pothole)
  bumps.grow_by(stretch_count - bumps.size, :smooth)
  bumps
}

// The order is a secret, so this takes the system's random numbers and not a seeded generator's.
fn shuffled(take bumps: List<Bump>) -> List<Bump> {
  for i in 1..bumps.size { bumps.swap(i, Random.below(i + 1)) }
  bumps
}

// A wobble can be as bad as any bump, which is what keeps a child guessing.
fn draw_wobble() -> Jolt {
  match Random.below(40) {
    0 => 3
    1..=2 => 2
    3..=9 => 1
    else => 0
  }
}

// Whether a pair who made every choice perfectly would win.
fn is_winnable(course: [Stretch]) -> Bool {
  // best[n] is the most balance that the child can have so far, with at most n holds.
  var best = List.filled(max_holds + 1, Balance(full_balance))
  for at, stretch in course {
    may_hold = at < stretch_count - alone_to_win
    for holds in reverse 0..=max_holds {
      alone = best_balance(best[holds], stretch, :let_go)
      held = if may_hold and holds > 0 { best_balance(best[holds - 1], stretch, :hold) } else { 0 }
      best[holds] = max(alone, held)
    }
  }

  best[max_holds] > 0
}

fn best_balance(balance: Balance, stretch: Stretch, grip: Grip) -> Balance {
  if balance == 0 { return 0 }  // Nobody gets up again after a fall.
  max(balance_after(balance, stretch, grip, :pedal), balance_after(balance, stretch, grip, :steady))
}
