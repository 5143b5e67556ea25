// A ride's stars. They're worked out from what everyone sees of it, so they give nothing away, and
// the rides that were saved before there were stars have them too.
import ../share/awards { Award, last_starred_stretch }
import ../share/riding { Grip }
import ./game { Game }
import ./sight { Seat, Sight }

pub fn awards(seen: Sight) -> List<Award> { Award.all.filter(award => is_earned(award, seen)) }

// This is none while the ride is under way.
pub fn of(seen: Sight) -> Int? {
  // Five is the most, and looking back earns nothing for a pair who then lose.
  claim if result is some(stars) {
    0 <= stars <= 5 and (stars > 0) == (seen.ending == some(:won))
  }

  if seen.ending is none { return none }
  Award.all.sum(award => if is_earned(award, seen) { award.stars } else { 0 })
}

fn is_earned(award: Award, seen: Sight) -> Bool {
  seen.ending == some(:won) and match award {
    :win => true
    :saw_hold => was_glimpsed(:hold, seen)
    :saw_letting_go => was_glimpsed(:let_go, seen)
  }
}

// Whether the child has seen this grip early enough for a star.
pub fn was_glimpsed(grip: Grip, seen: Sight) -> Bool {
  seen.steps.find_where(step => step.glimpse == some(grip)) is some(at)
    and at < last_starred_stretch
}

// ## The truth
// What a ride has earned, worked out from its turns alone.

pub spec fn due(game: Game) -> Int? {
  if not game.is_over() { return none }
  if game.ending() != some(:won) { return 0 }
  3 + Int(child_saw(:hold, game)) + Int(child_saw(:let_go, game))
}

pub spec fn is_due(award: Award, game: Game) -> Bool {
  game.ending() == some(:won)
    and (award is not :saw_hold or child_saw(:hold, game))
    and (award is not :saw_letting_go or child_saw(:let_go, game))
}

pub spec fn child_saw(grip: Grip, game: Game) -> Bool {
  any i in 0..9 {
    i < game.turns.size and game.turns[i].move is :look_back and game.turns[i].grip == grip
  }
}

pub proof fn every_seat_sees_what_is_due(game: Game, seat: Seat) {
  claim of(sight.of(game, seat)) == due(game)
  claim every award: Award {
    awards(sight.of(game, seat)).has(award) == is_due(award, game)
  }

  spec seen = sight.of(game, seat)
  if game.ending() == some(:won) {
    prove was_glimpsed(:hold, seen) == child_saw(:hold, game)
    prove was_glimpsed(:let_go, seen) == child_saw(:let_go, game)
  }

  prove every award: Award { is_earned(award, seen) == is_due(award, game) }
}
