// How a saved game may change, for state_rules.stet. These only compare a game before and after, so
// they hold whichever mutation made the change.
import ../share/riding { Grip, Move, balance_after }
import ./game { Game }

pub fn is_fresh(game: Game) -> Bool {
  game.turns.is_empty() and game.sealed is :nothing and not game.is_called_off
}

// The course and the stretches so far stay as they were, and a ride that's over stays over.
pub fn keeps_history(was: Game, now: Game) -> Bool {
  ridden = was.turns.size
  now.course == was.course
    and now.turns.size >= ridden
    and now.turns[..ridden] == was.turns
    and (not was.is_over() or now == was)
}

// At most one stretch is ridden, and it leaves the balance that its two choices lead to.
pub fn rides_by_the_rules(was: Game, now: Game) -> Bool {
  at = was.turns.size
  turn = now.turns.get(at) else return true
  now.turns.size == at + 1
    and now.sealed is :nothing
    and turn.balance == balance_after(was.balance(), was.course[at], turn.grip, turn.move)
}

// Only the parent chooses a grip and only the child a move, and neither can take one back. Calling
// the ride off throws a sealed choice away, and rides no stretch.
pub fn respects_choices(was: Game, now: Game, by_parent: Bool, by_child: Bool) -> Bool {
  at = was.turns.size
  if now.is_called_off and not was.is_called_off {
    return now.turns.size == at and now.sealed is :nothing
  }

  (old_grip, old_move) = (grip_at(was, at), move_at(was, at))
  (grip_at(now, at) == old_grip or (by_parent and old_grip is none))
    and (move_at(now, at) == old_move or (by_child and old_move is none))
}

// Whether a ride that was under way has just been called off. The rules above let anyone do that.
pub spec fn is_calling_off(was: Game, now: Game) -> Bool {
  claim if result { keeps_history(was, now) and rides_by_the_rules(was, now) }
  claim if result {
    every by_parent: Bool {
      every by_child: Bool { respects_choices(was, now, by_parent, by_child) }
    }
  }

  not was.is_over()
    and now.is_called_off
    and now.course == was.course
    and now.turns == was.turns
    and now.sealed is :nothing
}

fn grip_at(game: Game, at: Int) -> Grip? {
  if game.turns.get(at) is some(turn) { return turn.grip }
  if game.sealed is :grip(grip) { grip } else { none }
}

fn move_at(game: Game, at: Int) -> Move? {
  if game.turns.get(at) is some(turn) { return turn.move }
  if game.sealed is :move(move) { move } else { none }
}
