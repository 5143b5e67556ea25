// A ride's stars. They're worked out from what everyone sees of it, so they give nothing away, and
// the rides that were saved before there were stars have them too.
import ../share/awards { Award, last_starred_stretch }
import ../share/riding { Grip }
import ./sight { Sight }

pub fn awards(seen: Sight) -> List<Award> { Award.all.filter(award => is_earned(award, seen)) }

// This is none while the ride is under way.
pub fn of(seen: Sight) -> Int? {
  if seen.ending is none { return none }
  Award.all.sum(award => if is_earned(award, seen) { award.stars } else { 0 })
}

fn is_earned(award: Award, seen: Sight) -> Bool {
  seen.ending == some(:won) and match award {
    :win => true
    :saw_hold => was_glimpsed(:hold, seen)
    :saw_letting_go => was_glimpsed(:let_go, seen)
  }
}

fn was_glimpsed(grip: Grip, seen: Sight) -> Bool {
  seen.steps[..last_starred_stretch].any(step => step.glimpse == some(grip))
}
