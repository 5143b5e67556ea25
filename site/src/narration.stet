// Puts a ride into words, for whoever is looking at it.
import ../../share/riding { Bump, Ending, Grip, full_balance }
import ../../src/rides { RideCard }
import ../../src/sight { Sight }
import ./pairs

// What the ride is waiting for.
pub fn waiting_for(card: RideCard, seen: Sight) -> Text {
  pair = pairs.of_ride(card)
  match (card.seat, seen.has_parent_chosen, seen.has_child_chosen) {
    (:parent, true, _) => "Your choice is sealed. Waiting for {pair.child}…"
    (:child, _, true) => "Your choice is sealed. Waiting for {pair.parent}…"
    (:parent, _, true) => "{pair.child} has chosen, and is waiting for you."
    (:child, true, _) => "{pair.parent} has chosen, and is waiting for you."
    (:onlooker, true, _) => "{pair.parent} has chosen. Waiting for {pair.child}…"
    (:onlooker, _, true) => "{pair.child} has chosen. Waiting for {pair.parent}…"
    (:onlooker, _, _) => "They're both making up their minds."
    else => "Choices stay sealed until you both make one."
  }
}

// What happened on the stretch that was ridden last.
pub fn last_stretch(card: RideCard, seen: Sight) -> Text {
  step = seen.steps.last() else return opening(card)
  child = if card.seat is :child { Text("You") } else { pairs.of_ride(card).child }
  var told = "{child} {step.move.past.lower_ascii()}."
  if step.glimpse is some(grip) { told.add(" {truth(card, grip)}") }
  if seen.own is :child(own) {
    told.add(" You {balance_change(own.balances.map(it => Int(it)))}.")
  }

  told
}

fn opening(card: RideCard) -> Text {
  pair = pairs.of_ride(card)
  match card.seat {
    :parent =>
      "Only you can see the bumps. To win, {pair.child} has to ride the last three stretches alone."
    :child => "Only you can feel your balance. Stay upright to the finish, and trust {pair.parent}."
    :onlooker => "You'll see what {pair.child} does, and what they see if they look back."
  }
}

fn truth(card: RideCard, grip: Grip) -> Text {
  pair = pairs.of_ride(card)
  match (card.seat is :parent, grip) {
    (true, :hold) => "You were holding on."
    (true, :let_go) => "You were caught letting go!"
    (false, :hold) => "{pair.parent} was holding on."
    (false, :let_go) => "{pair.parent} had let go!"
  }
}

// Says what the last of these stretches did, as in "lost 2 balance".
pub fn balance_change(balances: [Int]) -> Text {
  change = (balances.last() else full_balance) - (balances.get(balances.size - 2) else full_balance)
  if change > 0 { return "won back {change} balance" }
  if change < 0 { "lost {-change} balance" } else { "lost no balance" }
}

pub table bump_ahead(bump: Bump) -> Str {
  :smooth  => "Smooth ground ahead"
  :pebbles => "Pebbles ahead"
  :root    => "A tree root ahead"
  :pothole => "A pothole ahead"
}

// A headline and a sentence.
pub fn ending(card: RideCard, how: Ending) -> (Text, Text) {
  pair = pairs.of_ride(card)
  match how {
    :won => (
      "{pair.child} can ride a bike!",
      "Upright at the finish, and the last three stretches alone. {pair.both()} win.",
    )
    :fell => (
      "{pair.child} took a tumble",
      "It happened on stretch {card.ridden}. Nothing worse than a grazed knee.",
    )
    :not_alone => (
      "{pair.parent} held on too long",
      "{pair.child} finished upright, but didn't ride the last three stretches alone.",
    )
    :called_off => (
      "This ride was called off",
      "{pair.both()} had ridden {card.ridden.with_noun("stretch", "stretches")}.",
    )
  }
}
