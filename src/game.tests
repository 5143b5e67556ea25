import ../share/riding { Bump }

// Makes a course from each stretch's size of bump and of wobble, as in "003000000000".
pub fn course_of(bumps: Str, wobbles: Str = flat) -> Course {
  List.filled_by(12, at => Stretch {
    bump: Bump.all[Int(bumps[at] - '0')],
    wobble: Int(wobbles[at] - '0'),
  })
}

pub fn grip_of(letter: u8) -> Grip {
  if letter == 'H' { :hold } else { :let_go }
}

pub table move_of(letter: u8) -> Move {
  's'  => :steady
  'b'  => :look_back
  else => :pedal
}

// Plays a stretch for each letter. The grips are H for a hold and - for letting go, and the moves
// are p for pedal, s for steady and b for look back.
pub fn played(bumps: Str, grips: Str, moves: Str) -> Game {
  var game = Game(course_of(bumps))
  for i, letter in grips.bytes {
    game = game.after_grip(grip_of(letter)).after_move(move_of(moves[i]))
  }

  game
}

pub const flat = "000000000000"
const pedalling = "pppppppppppp"

test "they win by finishing upright with the last three stretches ridden alone" {
  expect played(flat, "----HHHHH---", pedalling).ending() == some(:won)
  expect played(flat, "------------", pedalling).ending() == some(:won)
  expect played(flat, "-----------", pedalling).ending() is none
}

test "a hold on any of the last three stretches gives up the win, however long the run before it" {
  grips = each("---------H--", "----------H-", "-----------H")
  expect played(flat, grips, pedalling).ending() == some(:not_alone)
}

test "any hold resets the count of stretches ridden alone" {
  turns = played(flat, "--H---HH-", pedalling).turns
  expect List.filled_by(10, n => alone_count(turns[..n])) == [0, 1, 2, 0, 1, 2, 3, 0, 0, 1]
}

test "a fall ends the ride, even on the finish line" {
  early = played("333100000000", "----", pedalling)
  expect early.turns.map(turn => Int(turn.balance)) == [7, 4, 1, 0]
  expect early.ending() == some(:fell)
  expect early.after_move(:steady) fails e and e.message == "This ride is over."
  expect played("333000000001", "------------", pedalling).ending() == some(:fell)
}

test "the parent has breath for five holds, and can still let go after that" {
  winded = played(flat, "HH-HHH", pedalling)
  expect winded.breath() == 0
  expect winded.after_grip(:hold) fails e and e.message.contains("out of breath")
  expect winded.after_move(:pedal).after_grip(:hold) fails _
  expect winded.after_grip(:let_go).after_move(:pedal).turns.size == 7
}

test "a sealed choice can't be changed, and it doesn't matter who chose first" (
  grip: Grip,
  move: Move,
) {
  start = played("020000000000", "H", "b")
  expect start.after_grip(grip).after_grip(each(:hold, :let_go)) fails _
  expect start.after_move(move).after_move(:pedal) fails _
  expect start.after_grip(grip).after_move(move) == start.after_move(move).after_grip(grip)
}

test "calling a ride off ends it, but can't undo a win" {
  stopped = played(flat, "H", "p").after_grip(:hold).called_off()
  expect stopped.ending() == some(:called_off) and stopped.sealed is :nothing
  expect stopped.after_move(:pedal) fails _
  expect played(flat, "------------", pedalling).called_off() fails _
}

// These two cheat, so that state_rules.tests can check that the rules notice.
pub fn marked_called_off(game: Game) -> Game { Game { ..game, is_called_off: true } }

pub fn with_last_balance(game: Game, balance: Balance) -> Game {
  var turns = copy game.turns
  turns[turns.size - 1].balance = balance
  Game { ..game, turns }
}

type Action = grip(Grip) | move(Move)

// The model follows the rules as they're told to players, with counters in place of a history.
test "any run of choices, allowed or not, goes as it does in a plain model" (
  stretches: [Stretch; 12],
  actions: [Action; 80],
) {
  // Most generated wobbles are dropped, or hardly a ride would reach the finish.
  course = stretches.map(it => Stretch { ..it, wobble: if it.wobble == 1 { 1 } else { 0 } })
  var game = Game(course), balance = 10, breath = 5, alone = 0, at = 0
  var grip: Grip? = none, move: Move? = none
  for action in actions {
    is_on = balance > 0 and at < 12
    match action {
      :grip(chosen) if is_on and grip is none and (chosen is :let_go or breath > 0) => {
        (game, grip) = (game.after_grip(chosen), chosen)
        if chosen is :hold { breath -= 1 }
      }
      :move(chosen) if is_on and move is none => (game, move) = (game.after_move(chosen), chosen)
      :grip(chosen) => expect game.after_grip(chosen) fails _
      :move(chosen) => expect game.after_move(chosen) fails _
    }

    if grip is some(gripped) and move is some(moved) {
      jolt = max(Int(course[at].wobble), if gripped is :hold { 0 } else { Int(course[at].bump) })
      balance -= jolt
      if moved is :look_back { balance -= 1 }
      if moved is :steady {
        balance += if jolt == 0 { 2 } else { -jolt }
      }

      (balance, alone) = (balance.clamp(0, 10), if gripped is :hold { 0 } else { alone + 1 })
      (grip, move, at) = (none, none, at + 1)
    }

    expect game.balance() == balance
      and game.breath() == breath
      and alone_count(game.turns) == alone
    expect (game.ending() == some(:won)) == (at == 12 and balance > 0 and alone >= 3)
  }
}
