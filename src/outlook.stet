// The stars that a ride under way can still earn. They're worked out from the viewer's own sight,
// since only the parent may know their breath, or of a hold that the child didn't see. So anyone
// else may be shown a higher number than the parent is.
import ../share/awards { Award, last_starred_stretch }
import ../share/riding { Grip, alone_to_win, stretch_count }
import ./fair_play
import ./game { Game }
import ./sight { Seat, Sight }
import ./stars

// How things stand with one of the two look-back stars.
pub type Chance = done | open | missed

pub data Outlook { most_stars: Int, seeing_hold: Chance, seeing_letting_go: Chance }

// This is none once the ride is over.
pub fn of(seen: Sight) -> Outlook? {
  if seen.ending is not none { return none }
  stretches_left = max(last_starred_stretch - seen.steps.size, 0)
  seeing_hold = chance(:hold, seen, stretches_left > 0 and not knows_breath_is_spent(seen))
  seeing_letting_go = chance(:let_go, seen, stretches_left > 0)

  // Each of these is worth one star, and needs a stretch of its own.
  both = [seeing_hold, seeing_letting_go]
  for_looking = both.count(it => it is :done) + min(both.count(it => it is :open), stretches_left)
  most_stars = if knows_of_late_hold(seen) { 0 } else { Award.win.stars + for_looking }
  Outlook { most_stars, seeing_hold, seeing_letting_go }
}

fn chance(grip: Grip, seen: Sight, can_be_seen: Bool) -> Chance {
  if stars.was_glimpsed(grip, seen) { return :done }
  if can_be_seen { :open } else { :missed }
}

// A sealed hold has taken its breath already, but the child may yet look back at it.
fn knows_breath_is_spent(seen: Sight) -> Bool {
  seen.own is :parent(own) and own.breath == 0 and own.choice != some(:hold)
}

// Whether the viewer knows of a hold on any of the last three stretches.
fn knows_of_late_hold(seen: Sight) -> Bool {
  late_steps = seen.steps[min(stretch_count - alone_to_win, seen.steps.size)..]
  if seen.own is :parent(own) { return own.alone < late_steps.size }
  late_steps.any(step => step.glimpse == some(:hold))
}

// ## The truth
// What each seat has to be shown, worked out from the turns alone.

pub spec fn is_due(shown: Outlook?, game: Game, seat: Seat) -> Bool {
  outlook = shown else return game.is_over()
  not game.is_over()
    and outlook.most_stars == most_due(game, seat)
    and outlook.seeing_hold == chance_due(:hold, game, seat)
    and outlook.seeing_letting_go == chance_due(:let_go, game, seat)
}

spec fn most_due(game: Game, seat: Seat) -> Int {
  if has_known_late_hold(game, seat) { return 0 }
  (hold, letting_go) = (chance_due(:hold, game, seat), chance_due(:let_go, game, seat))
  if hold is :open and letting_go is :open and game.turns.size == 8 { return 4 }
  3 + Int(hold is not :missed) + Int(letting_go is not :missed)
}

spec fn has_known_late_hold(game: Game, seat: Seat) -> Bool {
  any i in 9..game.turns.size {
    game.turns[i].grip is :hold and (seat is :parent or game.turns[i].move is :look_back)
  }
}

// Someone who has seen no hold can't know that any breath has been spent.
spec fn chance_due(grip: Grip, game: Game, seat: Seat) -> Chance {
  if stars.child_saw(grip, game) { return :done }
  is_winded = seat is :parent and game.turns.count(turn => turn.grip is :hold) == 5
  if game.turns.size >= 9 or (grip is :hold and is_winded) { :missed } else { :open }
}

pub proof fn every_seat_sees_what_is_due(game: Game, seat: Seat) {
  claim is_due(of(sight.of(game, seat)), game, seat)
}

// ## Over a whole ride
// `later` is any game that `earlier` could become, since the store lets no change rewrite history.

pub proof fn number_never_rises(earlier: Game, later: Game, seat: Seat) {
  require fair_play.keeps_history(earlier, later)
  claim if of(sight.of(later, seat)) is some(now) {
    of(sight.of(earlier, seat)) is some(was) and now.most_stars <= was.most_stars
  }
}

pub proof fn ride_never_earns_more(earlier: Game, later: Game, seat: Seat) {
  require fair_play.keeps_history(earlier, later)
  claim if of(sight.of(earlier, seat)) is some(shown) and stars.due(later) is some(earned) {
    earned <= shown.most_stars
  }
}
