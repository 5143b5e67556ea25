// Puts a replay into words, with nothing held back.
import ../../share/riding { Bump, Grip }
import ../../share/shouts { Shouted }
import ../../src/rides { RideCard }
import ../../src/sight { Frame, Replay }
import ./narration
import ./pairs

// Tells of the last of these stretches.
pub fn of_stretch(card: RideCard, so_far: [Frame], heard: [Shouted]) -> Text {
  frame = so_far.last() else return "Here's what really happened."
  pair = pairs.of_ride(card)
  var told = "{pair.parent} {deed(frame.grip, frame.bump)}"
  told.add(
    if is_white_lie(so_far.size, frame, heard) { ", but said “I've got you!” " } else { ". " }
  )
  told.add("{pair.child} {frame.move.past.lower_ascii()}")

  // A wobble is only worth telling if it was worse than whatever came through from the ground.
  from_ground = if frame.grip is :hold { 0 } else { frame.bump.jolt }
  if frame.wobble > from_ground { told.add(", wobbled by {frame.wobble},") }
  told + " and {narration.balance_change(so_far.map(it => Int(it.balance)))}."
}

fn deed(grip: Grip, bump: Bump) -> Text {
  ground: Str = match bump {
    :smooth => "on smooth ground"
    :pebbles => "over the pebbles"
    :root => "over the tree root"
    :pothole => "through the pothole"
  }

  "{grip.past.lower_ascii()} {ground}"
}

// The parent said "I've got you!" on a stretch where they let go.
fn is_white_lie(stretch: Int, frame: Frame, heard: [Shouted]) -> Bool {
  frame.grip is :let_go and heard.has(Shouted { stretch, shout: :got_you })
}

pub fn white_lies(frames: [Frame], heard: [Shouted]) -> Int {
  List.filled_by(frames.size, at => is_white_lie(at + 1, frames[at], heard)).count(is_lie => is_lie)
}

// Answers the question in the game's name.
pub fn last_word(card: RideCard, replay: Replay) -> Text {
  (parent, ridden) = (pairs.of_ride(card).parent, replay.frames.size)
  last = replay.frames.last() else return "They never set off."
  if last.alone == 0 { return "{parent} was still holding on." }
  if last.alone == ridden { return "{parent} was never holding on at all." }
  "{parent} hadn't been holding on since stretch {ridden - last.alone}."
}
