import ./game { Game, flat, played }

// Every seat has to be shown the same.
fn stars_of(game: Game) -> Int? {
  shown = sight.Seat.all.map(seat => of(sight.of(game, seat)))
  expect shown.all(stars => stars == shown[0])
  shown[0]
}

const grips = "-H--H-------"

test "a win earns 3, and a star each for seeing a hold and a letting go on stretches 1 to 9" {
  (moves, stars) = each(
    ("pppppppppppp", 3),
    ("pbpppppppppp", 4),
    ("pbppbppppppp", 4),
    ("bppppppppppp", 4),
    ("bpbppppppppp", 4),
    ("pbppppppbppp", 5),
    ("pppppppppbpp", 3),
    ("pbpppppppbbb", 4),
  )
  expect stars_of(played(flat, grips, moves)) == stars
}

test "a ride that isn't won earns nothing, whatever the child saw" {
  game = each(
    played("000033300000", "-H-----", "pbpbppp"),
    played("000033000003", "-H----------", "pbpbpppppppp"),
    played(flat, "-H--------H-", "pbpbpppppppp"),
    played(flat, "-H--", "pbpb").called_off(),
    played(flat, "", "").called_off(),
  )
  expect stars_of(game) == 0 and awards(sight.of(game, :onlooker)).is_empty()
}

test "a ride under way has no stars" {
  expect stars_of(played(flat, "-H---------", "pbpbppppppp")) is none
}

test "a ride says what earned its stars" {
  earned = ["pppppppppppp", "pbpppppppppp", "ppbppppppppp"].map(moves => {
    awards(sight.of(played(flat, grips, moves), :onlooker))
  })

  expect earned == [[:win], [:win, :saw_hold], [:win, :saw_letting_go]]
}
