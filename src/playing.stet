// Playing a ride, and watching its replay.
import calls
import server/backend { User }
import server/store
import ../share/awards { Award }
import ../share/riding { Grip, Move }
import ../share/shouts { Shout, Shouted }
import ./access
import ./game { Game }
import ./rides { RideCard }
import ./sight { Replay, Seat, Sight }
import ./stars
import ./state { State }
import ./tour_cards { TourCard }

// `replay` is there for the two riders, once the ride is over.
pub data RidePage {
  card: RideCard,
  sight: Sight,
  awards: List<Award>,
  heard: List<Shouted>,
  replay: Replay?,
  tour: TourCard?,
  may_call_off: Bool,
  may_pair: Bool,
}

export query ride(user: User, db: State, id: Text) -> RidePage {
  // Just the outing's friends get the page, and it has what their own seat sees of the saved game.
  claim succeeds == db.may_watch(user.id, id)
  claim if succeeds and db.rides.row(id) is some(saved) {
    result.sight == sight.of(saved.true_game(), saved.true_seat(user.id))
      and result.replay == sight.replay(saved.true_game(), saved.true_seat(user.id))
      and result.card == rides.card(db, user, id)
      and every award: Award {
        result.awards.has(award) == stars.is_due(award, saved.true_game())
      }
  }

  claim if succeeds and db.rides.row(id) is some(saved) {
    result.tour?.id == saved.tour_id
      and (result.tour is not some(tour)
        or (tour.outing_id == saved.outing_id and tour.is_true_for(db, user.id)))
  }

  found = access.ride(db, user, id)
  seen = access.sight_of(user, found)
  proof stars.every_seat_sees_what_is_due(found.true_game(), found.true_seat(user.id))
  RidePage {
    card: rides.card(db, user, id),
    awards: stars.awards(seen),
    sight: seen,
    heard: heard_on(db.call_outs, id),
    replay: access.replay_of(user, found),
    tour: tour_cards.of_ride(db, user, found),
    may_call_off: access.may_call_off(db, user, found),
    may_pair: access.is_host(user, access.outing(db, user, found.outing_id)),
  }
}

// This is given only the calls, so that secrecy.stet can tell that it doesn't depend on a game.
fn heard_on(call_outs: store.Table<(Text, Int, Text), Shout>, id: Str) -> List<Shouted> {
  call_outs.all().under(id).map(row => Shouted { stretch: row.key().1, shout: row.value() })
}

// The ride's game, if the user is in its outing and has this seat, and it's on this stretch.
spec fn turn_of(db: State, user: User, seat: Seat, id: Str, stretch: Int) -> Game? {
  saved = try db.rides.row(id)
  game = saved.true_game()
  is_seated =
    db.friends.row((saved.outing_id, user.id)) is not none and saved.true_seat(user.id) == seat
  if is_seated and not game.is_over() and stretch == game.turns.size + 1 { game } else { none }
}

// `stretch` is the one on the player's screen, counted from 1. A choice that arrives late, or from
// a screen that's out of date, is refused rather than spent on a later stretch.
export mutation choose_grip(user: User, edit db: State, id: Text, stretch: Int, grip: Grip) {
  spec was = turn_of(old db, user, :parent, id, stretch)
  claim succeeds == (was is some(game) and game.after_grip(grip) succeeds)
  claim if succeeds and was is some(game) { db.rides.row(id)?.true_game() == game.after_grip(grip) }

  rides.save_progress(
    edit db,
    id,
    access.after_grip(user, access.ride(db, user, id), stretch, grip),
  )
}

export mutation choose_move(user: User, edit db: State, id: Text, stretch: Int, move: Move) {
  spec was = turn_of(old db, user, :child, id, stretch)
  claim succeeds == (was is some(game) and game.after_move(move) succeeds)
  claim if succeeds and was is some(game) { db.rides.row(id)?.true_game() == game.after_move(move) }

  rides.save_progress(
    edit db,
    id,
    access.after_move(user, access.ride(db, user, id), stretch, move),
  )
}

// Unlike a choice, a call is heard at once, by everyone who is watching.
export mutation call_out(user: User, edit db: State, id: Text, stretch: Int, shout: Shout) {
  spec seat = if shout.is_parents { Seat.parent } else { Seat.child }
  claim succeeds
    == (turn_of(old db, user, seat, id, stretch) is not none
      and (old db).call_outs.row((id, stretch, user.id)) is none)
  claim if succeeds { db.call_outs.row((id, stretch, user.id)) == shout }

  access.check_may_shout(user, access.ride(db, user, id), stretch, shout)
  if db.call_outs.has((id, stretch, user.id)) {
    fail calls.invalid("You've already called out on this stretch.")
  }

  db.call_outs.insert((id, stretch, user.id), shout)
}
