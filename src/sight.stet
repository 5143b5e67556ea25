// What each person sees of a game. Nothing else about one is ever sent to a page.
import ../share/riding { Balance, Bump, Ending, Grip, Jolt, Move }
import ./game { Game, Turn, alone_count }

pub type Seat = parent | child | onlooker

// A stretch that has been ridden, as everyone sees it. `glimpse` is what the child saw behind them.
pub data Step { move: Move, glimpse: Grip? }

// `choice` is their own sealed one.
pub data ParentSight { bumps: List<Bump>, breath: Int, alone: Int, choice: Grip? }

// `balances` has the balance after each stretch so far.
pub data ChildSight { balances: List<Balance>, choice: Move? }

pub type OwnSight = parent(ParentSight) | child(ChildSight) | onlooker

pub data Sight {
  steps: List<Step>,
  has_parent_chosen: Bool,
  has_child_chosen: Bool,
  ending: Ending?,
  own: OwnSight,
}

pub fn of(game: Game, seat: Seat) -> Sight {
  // A grip is shown for just the stretches where the child looked back, and it's the true one.
  claim result.steps.size == game.turns.size
  claim every i, turn in game.turns {
    result.steps[i].glimpse == if turn.move is :look_back { some(turn.grip) } else { none }
  }

  // The rest is true as well, and each seat gets its own part.
  claim every i, turn in game.turns { result.steps[i].move == turn.move }
  claim result.has_parent_chosen == (game.sealed is :grip(_))
  claim result.has_child_chosen == (game.sealed is :move(_))
  claim result.ending == game.ending()
  claim match result.own {
    :parent(own) => seat is :parent and own.is_true_of(game)
    :child(own) => seat is :child and own.is_true_of(game)
    :onlooker => seat is :onlooker
  }

  Sight {
    steps: game.turns.map(step_of),
    has_parent_chosen: game.sealed is :grip(_),
    has_child_chosen: game.sealed is :move(_),
    ending: game.ending(),
    own: match seat {
      :parent => :parent(parent_sight(game))
      :child => :child(child_sight(game))
      :onlooker => :onlooker
    },
  }
}

fn step_of(turn: Turn) -> Step {
  Step { move: turn.move, glimpse: if turn.move is :look_back { turn.grip } else { none } }
}

fn parent_sight(game: Game) -> ParentSight {
  ParentSight {
    bumps: game.course.map(stretch => stretch.bump),
    breath: game.breath(),
    alone: alone_count(game.turns),
    choice: if game.sealed is :grip(grip) { grip } else { none },
  }
}

fn child_sight(game: Game) -> ChildSight {
  ChildSight {
    balances: game.turns.map(turn => turn.balance),
    choice: if game.sealed is :move(move) { move } else { none },
  }
}

// ## The replay

// All that happened on one stretch, with the balance and the count of stretches alone after it.
pub data Frame { bump: Bump, wobble: Jolt, grip: Grip, move: Move, balance: Balance, alone: Int }

pub data Replay { bumps: List<Bump>, frames: List<Frame>, ending: Ending }

pub fn replay(game: Game, seat: Seat) -> Replay? {
  // Both riders get the replay once the ride is over, and nobody else ever does.
  claim (result is not none) == (seat is not :onlooker and game.is_over())
  claim if result is some(shown) { shown.is_true_of(game) }

  if seat is :onlooker { return none }
  Replay {
    ending: try game.ending(),
    bumps: game.course.map(stretch => stretch.bump),
    frames: List.filled_by(game.turns.size, at => frame_at(game, at)),
  }
}

fn frame_at(game: Game, at: Int) -> Frame {
  Turn { grip, move, balance } = game.turns[at]
  stretch = game.course[at]
  alone = alone_count(game.turns[..at + 1])
  Frame { bump: stretch.bump, wobble: stretch.wobble, grip, move, balance, alone }
}

// ## The truth
// What each figure has to be, worked out from the course and the turns alone.

// The breath is five, less one for each hold, counting one that's sealed.
spec fn ParentSight.is_true_of(self, game: Game) -> Bool {
  holds = game.turns.count(turn => turn.grip is :hold)
    + if game.sealed is :grip(:hold) { 1 } else { 0 }
  are_bumps_of(@bumps, game)
    and @breath == 5 - holds
    and @breath >= 0
    and is_run_since_last_hold(@alone, game.turns, game.turns.size)
    and every grip: Grip { (@choice == some(grip)) == (game.sealed == :grip(grip)) }
}

spec fn ChildSight.is_true_of(self, game: Game) -> Bool {
  @balances.size == game.turns.size
    and (every i, turn in game.turns { @balances[i] == turn.balance })
    and every move: Move { (@choice == some(move)) == (game.sealed == :move(move)) }
}

// There's a frame for each stretch that was ridden, and so none for a choice that was still sealed.
spec fn Replay.is_true_of(self, game: Game) -> Bool {
  some(@ending) == game.ending()
    and are_bumps_of(@bumps, game)
    and @frames.size == game.turns.size
    and every i, frame in @frames { frame.is_true_of(game, i) }
}

spec fn Frame.is_true_of(self, game: Game, at: Int) -> Bool {
  0 <= at < game.turns.size
    and @bump == game.course[at].bump
    and @wobble == game.course[at].wobble
    and @grip == game.turns[at].grip
    and @move == game.turns[at].move
    and @balance == game.turns[at].balance
    and is_run_since_last_hold(@alone, game.turns, at + 1)
}

spec fn are_bumps_of(bumps: [Bump], game: Game) -> Bool {
  bumps.size == 12 and every i in 0..12 { bumps[i] == game.course[i].bump }
}

// Whether `alone` is the count of stretches ridden alone once `ridden` of these turns were over.
spec fn is_run_since_last_hold(alone: Int, turns: [Turn], ridden: Int) -> Bool {
  0 <= alone <= ridden <= turns.size
    and (every i in ridden - alone..ridden { turns[i].grip is :let_go })
    and (alone == ridden or turns[ridden - alone - 1].grip is :hold)
}

// ## Secrets
// The proof takes any two games that agree on what someone may know, and shows that they look the
// same to that person. So nothing that's left out here can be told from their sight.

// Everyone may know the child's moves, what they saw on looking back, who has chosen, and how the
// ride ended.
spec fn agree_in_public(a: Game, b: Game) -> Bool {
  a.turns.size == b.turns.size
    and (every i in 0..a.turns.size {
      a.turns[i].move == b.turns[i].move
        and (a.turns[i].move is not :look_back or a.turns[i].grip == b.turns[i].grip)
    })
    and (a.sealed is :grip(_)) == (b.sealed is :grip(_))
    and (a.sealed is :move(_)) == (b.sealed is :move(_))
    and a.ending() == b.ending()
}

// Whether two games differ only in what's hidden from this seat.
pub spec fn agree_for(seat: Seat, a: Game, b: Game) -> Bool {
  agree_in_public(a, b) and match seat {
    // The parent can't see the balance, the wobbles, or which move is sealed.
    :parent => (every i in 0..12 { a.course[i].bump == b.course[i].bump })
      and (every i in 0..a.turns.size { a.turns[i].grip == b.turns[i].grip })
      and (a.sealed is not :grip(_) or a.sealed == b.sealed)

    // The child can't see the bumps, the wobbles, the other holds, or which grip is sealed.
    :child => (every i in 0..a.turns.size { a.turns[i].balance == b.turns[i].balance })
      and (a.sealed is not :move(_) or a.sealed == b.sealed)
    :onlooker => true
  }
}

pub proof fn sight_keeps_secrets(seat: Seat, a: Game, b: Game) {
  require agree_for(seat, a, b)
  claim of(a, seat) == of(b, seat)
}
