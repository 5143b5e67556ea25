import ../../src/rides { Rider }

const card = RideCard {
  id: "1",
  outing_id: "2",
  outing_name: "Park",
  parent: Rider { id: "3", name: "Pat" },
  child: Rider { id: "4", name: "Kit" },
  path: :orchard,
  started: Moment.epoch(),
  ridden: 3,
  ending: :called_off,
  stars: 0,
  outlook: none,
  seat: :child,
  is_my_turn: false,
}

const frames = [
  Frame { bump: :root, wobble: 1, grip: :let_go, move: :pedal, balance: 8, alone: 1 },
  Frame { bump: :pothole, wobble: 1, grip: :hold, move: :look_back, balance: 6, alone: 0 },
  Frame { bump: :smooth, wobble: 0, grip: :let_go, move: :steady, balance: 8, alone: 1 },
]

test "each stretch is told with its bump, any wobble that was felt, and any white lie" {
  heard = [Shouted { stretch: 2, shout: :got_you }, Shouted { stretch: 3, shout: :got_you }]
  expect List.filled_by(3, at => of_stretch(card, frames[..at + 1], heard)) == [
    "Pat let go over the tree root. Kit pedalled and lost 2 balance.",
    "Pat held on through the pothole. Kit looked back, wobbled by 1, and lost 2 balance.",
    "Pat let go on smooth ground, but said “I've got you!” Kit steadied and won back 2 balance.",
  ]
}

test "the last word says when the parent last held on" {
  expect List.filled_by(3, at => last_word(card, Replay {
    bumps: [],
    frames: frames[..at + 1],
    ending: :called_off,
  }))
    == [
      "Pat was never holding on at all.",
      "Pat was still holding on.",
      "Pat hadn't been holding on since stretch 2.",
    ]
}
