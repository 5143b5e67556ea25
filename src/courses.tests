import ./game { Game, course_of }

// Searches every way to hold on, through the real game. The child steadies on each calm stretch.
fn has_winning_line(game: Game) -> Bool {
  if game.ending() is some(ending) { return ending is :won }
  stretch = game.course[game.turns.size]
  Grip.all.any(grip => {
    is_calm = stretch.wobble == 0 and (grip is :hold or stretch.bump is :smooth)
    gripped = game.after_grip(grip) catch _ { return false }
    has_winning_line(gripped.after_move(if is_calm { :steady } else { :pedal }))
  })
}

test "a drawn course has its path's bumps, in a new order, and can be won" {
  (path, counts) =
    each((Path.duck_pond, [5, 3, 3, 1]), (Path.orchard, [3, 2, 4, 3]), (Path.quarry, [2, 2, 4, 4]))
  drawn = List.filled_by(30, _ => draw(path))
  for course in drawn {
    expect Bump.all.map(bump => course.count(stretch => stretch.bump == bump)) == counts
    expect has_winning_line(Game(course))
  }

  expect Set.of(drawn.map(course => course.map(stretch => stretch.bump))).size >= 25
}

test "a course is winnable just when a search of the game finds a win" (
  stretches: [Stretch; 12],
  calm: u16,
) {
  var course = List<Stretch>()
  for i, stretch in stretches {
    course.push(if (calm >> i) & 1 == 1 { Stretch { ..stretch, wobble: 0 } } else { stretch })
  }

  expect is_winnable(course) == has_winning_line(Game(course))
}

test "no hold can help on the last three stretches" {
  expect is_winnable(course_of("333330000333"))
  var harder = course_of("000000000333")
  harder[8].wobble = 1
  expect not is_winnable(harder)
}

test "every size of wobble turns up, and most stretches have none" {
  wobbles = List.filled_by(2_000, _ => draw_wobble())
  expect 1_400 < wobbles.count(wobble => wobble == 0) < 1_600
  expect wobbles.has(1) and wobbles.has(2) and wobbles.has(3)
}
