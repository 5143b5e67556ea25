import ./game { Game, course_of }

// ## Loaded dice
// With these, a test chooses the next course that's drawn, and the server needs no hook for that.

pub port Rolls {
  load(path: Path, course: Course)
  next(sides: Int) -> Int?
}

// Each roll is the `n` of the `Random.below(n)` that it answers, and the answer. The next is last.
pub shared type QueuedRolls { pub rolls: List<(Int, Int)> = [] }

pub QueuedRolls is Rolls {
  // This works backward through `draw`.
  fn load(edit self, path: Path, course: Course) {
    @rolls = course.reversed().map(stretch => (40, [39, 3, 1, 0][stretch.wobble]))
    var bumps = course.map(stretch => stretch.bump)
    for i, unshuffled in reverse bumps_of(path) {
      at = bumps[..i + 1].find(unshuffled) else panic("those aren't this path's bumps")
      bumps.swap(i, at)
      if i > 0 { @rolls.push((i + 1, at)) }
    }
  }

  fn next(edit self, sides: Int) -> Int? {
    if @rolls.last()?.0 == sides { @rolls.pop()?.1 } else { none }
  }
}

pub data LoadedDice {}

pub LoadedDice is Random {
  forward bytes
  fn below(self, n: Int) -> Int { Rolls.next(n) else Random.below(n) }
}

// ## Tests

// Searches every way to hold on, through the real game. The child steadies on each calm stretch.
fn has_winning_line(game: Game) -> Bool {
  if game.ending() is some(ending) { return ending is :won }
  stretch = game.course[game.turns.size]
  Grip.all.any(grip => {
    is_calm = stretch.wobble == 0 and (grip is :hold or stretch.bump is :smooth)
    gripped = game.after_grip(grip) catch _ { return false }
    has_winning_line(gripped.after_move(if is_calm { :steady } else { :pedal }))
  })
}

test "a drawn course has its path's bumps, in a new order, and can be won" {
  (path, counts) =
    each((Path.duck_pond, [5, 3, 3, 1]), (Path.orchard, [3, 2, 4, 3]), (Path.quarry, [2, 2, 4, 4]))
  drawn = List.filled_by(30, _ => draw(path))
  for course in drawn {
    expect Bump.all.map(bump => course.count(stretch => stretch.bump == bump)) == counts
    expect has_winning_line(Game(course))
  }

  expect Set.of(drawn.map(course => course.map(stretch => stretch.bump))).size >= 25
}

test "a course is winnable just when a search of the game finds a win" (
  stretches: [Stretch; 12],
  calm: u16,
) {
  var course = List<Stretch>()
  for i, stretch in stretches {
    course.push(if (calm >> i) & 1 == 1 { Stretch { ..stretch, wobble: 0 } } else { stretch })
  }

  expect is_winnable(course) == has_winning_line(Game(course))
}

test "no hold can help on the last three stretches" {
  expect is_winnable(course_of("333330000333"))
  var harder = course_of("000000000333")
  harder[8].wobble = 1
  expect not is_winnable(harder)
}

test "every size of wobble turns up, and most stretches have none" {
  wobbles = List.filled_by(2_000, _ => draw_wobble())
  expect 1_400 < wobbles.count(wobble => wobble == 0) < 1_600
  expect wobbles.has(1) and wobbles.has(2) and wobbles.has(3)
}

test "loaded dice draw the course that a test asks for" with Rolls = QueuedRolls {} {
  wanted = course_of(each("301020120021", "111222300000"), wobbles: "010000200003")
  Rolls.load(:duck_pond, wanted)
  with Random = LoadedDice {} { expect draw(:duck_pond) == wanted }
}
