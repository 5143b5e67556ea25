import ../share/riding { Move }
import ./game { Game, flat, played }
import ./sight { Seat }

// What the parent, the child and an onlooker are shown, each as in "4 done missed".
fn shown(game: Game) -> List<Text> {
  Seat.all.map(seat => {
    seen = of(sight.of(game, seat)) else return "nothing"
    "{seen.most_stars} {seen.seeing_hold.name} {seen.seeing_letting_go.name}"
  })
}

test "while no secret matters, everyone is shown the most that the ride can still earn" {
  (grips, moves, outlook) = each(
    ("", "", "5 open open"),
    ("-H", "pb", "5 done open"),
    ("-H------", "pbpppppp", "5 done open"),
    ("-H-------", "pbppppppb", "5 done done"),
    ("H--H---", "ppppppp", "5 open open"),
    ("H--H----", "pppppppp", "4 open open"),
    ("H--H-----", "ppppppppp", "3 missed missed"),
    ("H--H------", "pppppppppb", "3 missed missed"),
    ("--H-----", "bpppbppp", "5 open done"),
    ("--H------", "bpppbpppp", "4 missed done"),
    ("--------H--", "ppppppppbpp", "4 done missed"),
    ("HHHHH", "ppppb", "5 done open"),
    ("-H-------H", "pbpbpppppb", "0 done done"),
    ("---------H-", "pppppppppbb", "0 missed missed"),
    ("----------H", "ppppppppppb", "0 missed missed"),
  )
  expect shown(played(flat, grips, moves)) == [outlook, outlook, outlook]
}

test "only the parent's outlook goes by their breath, and by holds that the child didn't see" {
  (grips, moves, parents, others) = each(
    ("HHHHH", "ppppp", "4 missed open", "5 open open"),
    ("HHHHH-", "pppppb", "4 missed done", "5 open done"),
    ("HHHHH---", "pppppppp", "4 missed open", "4 open open"),
    ("-H-------H", "pbpbpppppp", "0 done done", "5 done done"),
    ("---------H-", "ppppppppppb", "0 missed missed", "3 missed missed"),
    ("----------H", "ppppppppppp", "0 missed missed", "3 missed missed"),
  )
  expect shown(played(flat, grips, moves)) == [parents, others, others]
}

test "a sealed hold changes nothing, even if it's the fifth or gives up the win" {
  game = each(played(flat, "HHHH", "pppp"), played(flat, "---------", "ppppppppp"))
  expect shown(game.after_grip(:hold)) == shown(game)
}

test "a child who is about to fall is assumed to stay upright" {
  expect shown(played("333300000000", "---", "ppp")) == ["5 open open"; 3]
}

test "a ride that's over has no outlook" {
  game = each(
    played(flat, "------------", "pppppppppppp"),
    played(flat, "-----------H", "pppppppppppp"),
    played("333300000000", "----", "pppp"),
    played(flat, "", "").called_off(),
  )
  expect shown(game) == ["nothing"; 3]
}

// ## A plain model
// It has no formula, but tries every way that the ride might have gone and might go on.

data Story { holds: Int = 0, is_late: Bool = false, saw_hold: Bool = false, saw_free: Bool = false }

// The stories after one more stretch, on which the riders made any of these choices.
fn go_on(stories: [Story], stretch: Int, grips: [Grip], moves: [Move]) -> List<Story> {
  var next = List<Story>()
  for story in stories {
    for grip in grips {
      for move in moves {
        (is_held, is_seen) = (grip is :hold, move is :look_back and stretch <= 9)
        longer = Story {
          holds: story.holds + Int(is_held),
          is_late: story.is_late or (is_held and stretch >= 10),
          saw_hold: story.saw_hold or (is_held and is_seen),
          saw_free: story.saw_free or (not is_held and is_seen),
        }

        if longer.holds <= 5 and not next.has(longer) { next.push(longer) }
      }
    }
  }

  next
}

fn chance_in(endings: [Story], has_star: fn(Story) -> Bool) -> Chance {
  if endings.all(it => has_star(it)) { return :done }
  if endings.any(it => has_star(it)) { :open } else { :missed }
}

fn modelled(game: Game, seat: Seat) -> Outlook {
  var stories: List<Story> = [Story {}]
  for at in 0..12 {
    stories = match game.turns.get(at) {
      some(turn) if seat is :parent or turn.move is :look_back =>
        go_on(stories, at + 1, [turn.grip], [turn.move])
      some(turn) => go_on(stories, at + 1, Grip.all, [turn.move])
      none => go_on(stories, at + 1, Grip.all, Move.all)
    }
  }

  earned = stories.map(it => if it.is_late { 0 } else { 3 + Int(it.saw_hold) + Int(it.saw_free) })
  Outlook {
    most_stars: earned.max() else never,
    seeing_hold: chance_in(stories, it => it.saw_hold),
    seeing_letting_go: chance_in(stories, it => it.saw_free),
  }
}

data Choices { grip: Grip, move: Move, is_parent_first: Bool }

// Returns the game as it stood at the start and after each choice. The child only steadies for the
// first `unseen` stretches, or else the parent would seldom run out of breath unseen.
fn states_of(stretches: [Choices], unseen: Int) -> List<Game> {
  var game = played(flat, "", "")
  var states: List<Game> = [game]
  for at, choices in stretches {
    if game.is_over() { break }
    grip: Grip = if game.breath() == 0 { :let_go } else { choices.grip }
    move: Move = if at < unseen { :steady } else { choices.move }
    states.push(if choices.is_parent_first { game.after_grip(grip) } else { game.after_move(move) })
    game = game.after_grip(grip).after_move(move)
    states.push(game)
  }

  states
}

test "every outlook matches a plain model, never rises, and is at least what the ride earns" (
  stretches: [Choices; 12],
  unseen: u8,
  seat: Seat,
) {
  var lowest = 5
  for game in states_of(stretches, unseen % 10) {
    seen = sight.of(game, seat)
    expect of(seen) == if game.is_over() { none } else { some(modelled(game, seat)) }
    number = of(seen)?.most_stars else stars.of(seen) else never
    expect number <= lowest
    lowest = number
  }
}
