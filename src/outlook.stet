// The stars that a ride under way can still earn. They're worked out from the viewer's own sight,
// since only the parent may know their breath, or of a hold that the child didn't see. So anyone
// else may be shown a higher number than the parent is.
import ../share/awards { Award, last_starred_stretch }
import ../share/riding { Grip, alone_to_win, stretch_count }
import ./sight { Sight }
import ./stars

// How things stand with one of the two look-back stars.
pub type Chance = done | open | missed

pub data Outlook { most_stars: Int, seeing_hold: Chance, seeing_letting_go: Chance }

// This is none once the ride is over.
pub fn of(seen: Sight) -> Outlook? {
  if seen.ending is not none { return none }
  stretches_left = max(last_starred_stretch - seen.steps.size, 0)
  seeing_hold = chance(:hold, seen, stretches_left > 0 and not knows_breath_is_spent(seen))
  seeing_letting_go = chance(:let_go, seen, stretches_left > 0)

  // Each of these is worth one star, and needs a stretch of its own.
  both = [seeing_hold, seeing_letting_go]
  for_looking = both.count(it => it is :done) + min(both.count(it => it is :open), stretches_left)
  most_stars = if knows_of_late_hold(seen) { 0 } else { Award.win.stars + for_looking }
  Outlook { most_stars, seeing_hold, seeing_letting_go }
}

fn chance(grip: Grip, seen: Sight, can_be_seen: Bool) -> Chance {
  if stars.was_glimpsed(grip, seen) { return :done }
  if can_be_seen { :open } else { :missed }
}

// A sealed hold has taken its breath already, but the child may yet look back at it.
fn knows_breath_is_spent(seen: Sight) -> Bool {
  seen.own is :parent(own) and own.breath == 0 and own.choice != some(:hold)
}

// Whether the viewer knows of a hold on any of the last three stretches.
fn knows_of_late_hold(seen: Sight) -> Bool {
  late_steps = seen.steps[min(stretch_count - alone_to_win, seen.steps.size)..]
  if seen.own is :parent(own) { return own.alone < late_steps.size }
  late_steps.any(step => step.glimpse == some(:hold))
}
