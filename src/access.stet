// Who may see and do what. Queries and mutations get their rows from these functions, and don't
// test the user themselves.
import calls
import server/backend { User }
import server/private_rows { Private }
import ../share/riding { Grip, Move }
import ../share/shouts { Shout }
import ./fair_play
import ./game { Game }
import ./invite_codes
import ./sight { Replay, Seat, Sight }
import ./state { Outing, Ride, State, Tour }

// ## Outings

// The ids of the outings that the user is in, newest first.
pub fn outing_ids(db: State, user: User) -> List<Text> {
  claim every id: Text {
    if db.is_in(user.id, id) { result.has(id) }
  }

  db.friends.all_with_key(it => it.person, user.id).keys().map(key => key.0).sorted().reversed()
}

// To a stranger, an outing is the same as one that doesn't exist.
pub fn outing(db: State, user: User, id: Str) -> Outing {
  claim if succeeds { db.friends.has((id, user.id)) }

  if db.friends.has((id, user.id)) and db.outings.get(id) is some(found) { return found }
  fail calls.not_found("This outing has been deleted, or you aren't in it.")
}

pub fn is_host(user: User, found: Outing) -> Bool { found.host_id == user.id }

pub fn is_you(user: User, person_id: Str) -> Bool { person_id == user.id }

pub fn hosted_outing(db: State, user: User, id: Str) -> Outing {
  claim if succeeds { result.host_id == user.id }

  found = outing(db, user, id)
  if not is_host(user, found) { fail calls.forbidden("Only the host can do that.") }
  found
}

// The outing that the user is about to leave.
pub fn outing_to_leave(db: State, user: User, id: Str) -> Outing {
  found = outing(db, user, id)
  if is_host(user, found) {
    fail calls.forbidden("The host can't leave, but can delete the outing.")
  }

  found
}

// The host decides who is invited, so nobody else is shown the code.
pub fn invite_code(user: User, found: Outing) -> Text? {
  if is_host(user, found) { found.code } else { none }
}

// Anyone who has an outing's code may see what it's called, and join it.
pub fn outing_by_code(db: State, code: Str) -> (Text, Outing) {
  db.outings.find(it => it.code, invite_codes.key_of(code)) else fail calls.invalid(
    "That code doesn't open any outing. Ask your host for the latest one.",
    field: "code",
  )
}

// ## Rides

// The ids of an outing's rides, newest first.
pub fn ride_ids(db: State, user: User, outing_id: Str) -> List<Text> {
  _ = outing(db, user, outing_id)
  db.rides.all_with_key(it => it.outing, outing_id).reversed().keys()
}

// Every friend in an outing may watch its rides.
pub fn ride(db: State, user: User, id: Str) -> Ride {
  claim if succeeds { db.friends.has((result.outing_id, user.id)) }

  if db.rides.get(id) is some(found) and db.friends.has((found.outing_id, user.id)) { return found }
  fail calls.not_found("This ride has been deleted, or you aren't in its outing.")
}

pub fn seat(user: User, found: Ride) -> Seat {
  claim (result is :parent) == (user.id == found.parent_id)
  claim (result is :child) == (user.id == found.child_id)

  if user.id == found.parent_id { return :parent }
  if user.id == found.child_id { :child } else { :onlooker }
}

pub fn may_call_off(db: State, user: User, found: Ride) -> Bool {
  seat(user, found) is not :onlooker or db.is_hosted_by(found.outing_id, user.id)
}

// ## Tours

// The ids of an outing's tours, oldest first.
pub fn tour_ids(db: State, user: User, outing_id: Str) -> List<Text> {
  claim if succeeds { result.size == db.tours.count_under(outing_id) }
  claim if succeeds {
    (every id: Text {
      result.has(id) == (db.tours.row((outing_id, id)) is not none)
    })
      and every i, id in result {
        every later in i + 1..result.size { id < result[later] }
      }
  }

  _ = outing(db, user, outing_id)
  db.tours.all().under(outing_id).keys().map(key => key.1)
}

// Every friend in an outing may see its tours.
pub fn tour(db: State, user: User, outing_id: Str, id: Str) -> Tour {
  _ = outing(db, user, outing_id)
  db.tours.get((outing_id, id)) else fail calls.not_found("This outing has no such tour.")
}

pub fn is_on(user: User, found: Tour) -> Bool { found.has_rider(user.id) }

// Not even the host can be ready for someone else.
pub fn own_tour(db: State, user: User, outing_id: Str, id: Str) -> Tour {
  found = tour(db, user, outing_id, id)
  if not is_on(user, found) {
    fail calls.forbidden("Only its two riders can be ready for a ride.")
  }

  found
}

pub fn is_ready(user: User, found: Tour) -> Bool { found.ready_id == user.id }

pub fn may_stop(db: State, user: User, outing_id: Str, found: Tour) -> Bool {
  is_on(user, found) or db.is_hosted_by(outing_id, user.id)
}

pub fn tour_to_stop(db: State, user: User, outing_id: Str, id: Str) -> Tour {
  found = tour(db, user, outing_id, id)
  if not may_stop(db, user, outing_id, found) {
    fail calls.forbidden("Only its riders or the host can stop a tour.")
  }

  found
}

// ## Games
// A game never leaves this module unwrapped. Callers get what their seat sees of it, or else the
// ride as it is after their action, to save.

fn game_of(found: Ride) -> Game {
  found.game.read(private_rows.read_as(found.game.owner)) else panic("that's its owner")
}

fn with_game(found: Ride, game: Game) -> Ride {
  Ride { ..found, game: Private(found.outing_id, game) }
}

pub fn sight_of(user: User, found: Ride) -> Sight { sight.of(game_of(found), seat(user, found)) }

pub fn replay_of(user: User, found: Ride) -> Replay? {
  sight.replay(game_of(found), seat(user, found))
}

pub fn after_grip(user: User, found: Ride, stretch: Int, grip: Grip) -> Ride {
  if seat(user, found) is not :parent {
    fail calls.forbidden("Only the parent can hold on or let go.")
  }

  with_game(found, game_on(found, stretch).after_grip(grip))
}

pub fn after_move(user: User, found: Ride, stretch: Int, move: Move) -> Ride {
  if seat(user, found) is not :child {
    fail calls.forbidden("Only the child can ride the bicycle.")
  }

  with_game(found, game_on(found, stretch).after_move(move))
}

pub fn check_may_shout(user: User, found: Ride, stretch: Int, shout: Shout) {
  if seat(user, found) != if shout.is_parents { Seat.parent } else { Seat.child } {
    fail calls.forbidden("That isn't yours to say on this ride.")
  }

  game_of(found).check_on(stretch)
}

fn game_on(found: Ride, stretch: Int) -> Game {
  game = game_of(found)
  game.check_on(stretch)
  game
}

pub fn called_off(db: State, user: User, found: Ride) -> Ride {
  claim if succeeds {
    result == Ride { ..found, game: result.game }
      and result.true_game().is_over()
      and fair_play.is_calling_off(found.true_game(), result.true_game())
  }

  if not may_call_off(db, user, found) {
    fail calls.forbidden("Only its riders or the host can call a ride off.")
  }

  with_game(found, game_of(found).called_off())
}
