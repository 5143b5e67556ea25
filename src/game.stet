// One ride's game, with all of its secrets. Only this module can change one.
//
// Keep any type that the page needs out of this file. Its guards are proved with claims, which a
// release can't use for a module that's also in the page.
must not panic

import calls
import server/store
import ../share/riding {
  Balance, Ending, Grip, Move, Stretch, alone_to_win, balance_after, full_balance, max_holds,
  stretch_count,
}

pub type Course = List<Stretch> where it.size == stretch_count

// A stretch that has been ridden, and the balance that it left the child with.
pub data Turn { grip: Grip, move: Move, balance: Balance }

// The choice of whoever has acted first on this stretch. There are never two, since the second
// choice rides the stretch.
pub type Sealed = nothing | grip(Grip) | move(Move)

pub type Game {
  pub readonly course: Course,
  pub readonly turns: List<Turn> = [],
  pub readonly sealed: Sealed = :nothing,
  pub readonly is_called_off: Bool = false,
} where turns.size <= stretch_count and holds_spent(turns, sealed) <= max_holds

pub Game is store.Row

pub fn Game.new(course: Course) -> Game { Game { course } }

fn holds_spent(turns: [Turn], sealed: Sealed) -> Int {
  turns.count(turn => turn.grip is :hold) + if sealed is :grip(:hold) { 1 } else { 0 }
}

// ## How it stands

pub fn Game.balance(self) -> Balance {
  claim result == if @turns.is_empty() { 10 } else { Int(@turns[@turns.size - 1].balance) }

  @turns.last()?.balance else full_balance
}

// How many more times the parent can hold on.
pub fn Game.breath(self) -> Int { max_holds - holds_spent(@turns, @sealed) }

// How many stretches have been ridden alone since the last hold.
pub fn alone_count(turns: [Turn]) -> Int {
  claim 0 <= result <= turns.size
  claim every i in turns.size - result..turns.size { turns[i].grip is :let_go }
  claim result == turns.size or turns[turns.size - result - 1].grip is :hold

  last_hold = turns.find_last_where(turn => turn.grip is :hold) else return turns.size
  turns.size - last_hold - 1
}

// This is none while the ride is under way.
pub fn Game.ending(self) -> Ending? {
  // They win by finishing upright, with the last three stretches ridden alone.
  claim (result == some(:won))
    == (not @is_called_off
      and @turns.size == 12
      and @turns[11].balance > 0
      and every i in 9..12 { @turns[i].grip is :let_go })
  claim (result is none) == (not @is_called_off and @turns.size < 12 and @balance() > 0)
  claim (result == some(:fell)) == (not @is_called_off and @balance() == 0)
  claim (result == some(:called_off)) == @is_called_off

  if @is_called_off { return :called_off }
  if @balance() == 0 { return :fell }
  if @turns.size < stretch_count { return none }
  if alone_count(@turns) >= alone_to_win { :won } else { :not_alone }
}

pub fn Game.is_over(self) -> Bool {
  // The store's rules and many claims call this, so they would all share a mistake in it.
  claim result == (@is_called_off or @turns.size == 12 or @balance() == 0)

  @ending() is not none
}

// ## Playing

pub fn Game.after_grip(self, grip: Grip) -> Game {
  claim succeeds
    == (not @is_over()
      and @sealed is not :grip(_)
      and (grip is :let_go or @turns.count(turn => turn.grip is :hold) < 5))
  claim if succeeds {
    match @sealed {
      :move(move) => result.has_ridden(self, grip, move)
      else => result == Game { ..self, sealed: :grip(grip) }
    }
  }

  @check_under_way()
  if @sealed is :grip(_) { fail already_chosen() }
  if grip is :hold and @breath() == 0 {
    fail calls.invalid("You're out of breath, so you can't hold on again.")
  }

  if @sealed is :move(move) { @ride(grip, move) } else { Game { ..self, sealed: :grip(grip) } }
}

pub fn Game.after_move(self, move: Move) -> Game {
  // Whether a move is accepted doesn't depend on which grip is sealed.
  claim succeeds == (not @is_over() and @sealed is not :move(_))
  claim if succeeds {
    match @sealed {
      :grip(grip) => result.has_ridden(self, grip, move)
      else => result == Game { ..self, sealed: :move(move) }
    }
  }

  @check_under_way()
  if @sealed is :move(_) { fail already_chosen() }
  if @sealed is :grip(grip) { @ride(grip, move) } else { Game { ..self, sealed: :move(move) } }
}

// A choice that was still sealed is thrown away, and never shown.
pub fn Game.called_off(self) -> Game {
  claim succeeds == not @is_over()
  claim if succeeds {
    result == Game { ..self, sealed: :nothing, is_called_off: true }
  }

  @check_under_way()
  Game { ..self, sealed: :nothing, is_called_off: true }
}

fn Game.ride(self, grip: Grip, move: Move) -> Game {
  require @turns.size < stretch_count and holds_spent(@turns, :grip(grip)) <= max_holds

  balance = balance_after(@balance(), @course[@turns.size], grip, move)
  Game { ..self, turns: @turns + [Turn { grip, move, balance }], sealed: :nothing }
}

// Whether this is `earlier` with just one more stretch ridden, by these two choices.
spec fn Game.has_ridden(self, earlier: Game, grip: Grip, move: Move) -> Bool {
  at = earlier.turns.size
  at < 12
    and @turns.size == at + 1
    and @turns[..at] == earlier.turns
    and @turns[at].grip == grip
    and @turns[at].move == move
    and @turns[at].balance == balance_after(earlier.balance(), earlier.course[at], grip, move)
    and @course == earlier.course
    and @sealed is :nothing
    and not @is_called_off
}

// Fails unless `stretch`, counted from 1, is the one that's about to be ridden.
pub fn Game.check_on(self, stretch: Int) {
  claim succeeds == (not @is_over() and stretch == @turns.size + 1)

  @check_under_way()
  current = @turns.size + 1
  if stretch != current {
    fail calls.invalid(
      "The ride is on stretch {current} now, so that didn't count. Take another look."
    )
  }
}

fn Game.check_under_way(self) {
  if @is_over() { fail calls.invalid("This ride is over.") }
}

fn already_chosen() -> calls.CallError {
  calls.invalid("You've already chosen for this stretch, and a sealed choice can't be changed.")
}
