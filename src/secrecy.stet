// Proves that the routes give away no secret of a game, and that they show no outsider's name.
// Nothing calls this code.
//
// Each proof calls an export on any two states that differ only in what's hidden from the user, and
// shows that they get the same reply or the same refusal. Add one for each new export that opens a
// game.
import server/backend { User }
import ../share/riding { Grip, Move }
import ../share/shouts { Shout }
import ./playing
import ./rides
import ./sight
import ./stars
import ./state { Ride, State }
import ./tour_cards
import ./tours

// The two states are the same but for their games, and those agree on all that the user may know.
spec fn differ_only_in_secrets(user: User, a: State, b: State) -> Bool {
  identical(a, State { ..b, rides: a.rides }) and every id: Text {
    match (a.rides.row(id), b.rides.row(id)) {
      (some(one), some(other)) =>
        identical(one, Ride { ..other, game: one.game }) and games_agree(user, a, one, other)
      (one, other) => one is none and other is none
    }
  }
}

// The whole game is hidden from someone outside its outing, and none of it from its riders once
// it's over.
spec fn games_agree(user: User, db: State, one: Ride, other: Ride) -> Bool {
  (seat, a, b) = (one.true_seat(user.id), one.true_game(), other.true_game())
  if db.friends.row((one.outing_id, user.id)) is none { return true }
  if seat is not :onlooker and a.is_over() { identical(a, b) } else { sight.agree_for(seat, a, b) }
}

proof fn sights_agree(user: User, a: State, b: State, id: Str) {
  require differ_only_in_secrets(user, a, b)
  claim if a.rides.row(id) is some(one)
      and b.rides.row(id) is some(other)
      and a.friends.row((one.outing_id, user.id)) is not none {
    seat = one.true_seat(user.id)
    sight.of(one.true_game(), seat) == sight.of(other.true_game(), seat)
  }

  if a.rides.row(id) is some(one) and b.rides.row(id) is some(other) {
    seat = one.true_seat(user.id)
    if sight.agree_for(seat, one.true_game(), other.true_game()) {
      sight.sight_keeps_secrets(seat, one.true_game(), other.true_game())
    }
  }
}

proof fn stars_agree(user: User, a: State, b: State, id: Str) {
  require differ_only_in_secrets(user, a, b)
  claim if a.may_watch(user.id, id)
      and a.rides.row(id) is some(one)
      and b.rides.row(id) is some(other) {
    stars.due(one.true_game()) == stars.due(other.true_game())
  }

  sights_agree(user, a, b, id)
  if a.rides.row(id) is some(one) and b.rides.row(id) is some(other) {
    stars.every_seat_sees_what_is_due(one.true_game(), one.true_seat(user.id))
    stars.every_seat_sees_what_is_due(other.true_game(), one.true_seat(user.id))
  }
}

type Outcome<T, E> = replied(T) | refused(E)

fn outcome<T, E>(call: fn() -> T fails E) -> Outcome<T, E> {
  :replied(call() catch refusal { return :refused(refusal) })
}

// ## Queries

// The lists of rides claim that each of their items is this card, and say which cards they have.
pub fn card_keeps_secrets(user: User, a: State, b: State, id: Text) -> ProofOnly<Bool>
    fails nothing {
  proved require differ_only_in_secrets(user, a, b)
  claim result

  proof sights_agree(user, a, b, id)
  one = outcome(() => rides.card(a, user, id))
  other = outcome(() => rides.card(b, user, id))
  proof_only(identical(one, other))
}

// The board and the list of your own tours claim the same of this card.
pub fn tour_card_keeps_secrets(
  user: User,
  a: State,
  b: State,
  outing_id: Text,
  id: Text,
) -> ProofOnly<Bool> fails nothing {
  proved require differ_only_in_secrets(user, a, b)
  claim result

  if a.tours.get((outing_id, id)) is some(tour) {
    prove every ride_id in tour.ride_ids {
      if a.may_watch(user.id, ride_id)
          and a.rides.row(ride_id) is some(one)
          and b.rides.row(ride_id) is some(other) {
        stars.due(one.true_game()) == stars.due(other.true_game())
      }
    } by {
      stars_agree(user, a, b, ride_id)
    }
  }

  one = outcome(() => tour_cards.card(a, user, outing_id, id))
  other = outcome(() => tour_cards.card(b, user, outing_id, id))
  proof_only(identical(one, other))
}

pub fn ride_page_keeps_secrets(user: User, a: State, b: State, id: Text) -> ProofOnly<Bool>
    fails nothing {
  proved require differ_only_in_secrets(user, a, b)
  claim result

  proof sights_agree(user, a, b, id)
  _ = card_keeps_secrets(user, a, b, id)
  if a.rides.get(id) is some(ride) and ride.tour_id is some(tour_id) {
    _ = tour_card_keeps_secrets(user, a, b, ride.outing_id, tour_id)
  }

  one = outcome(() => playing.ride(user, a, id))
  other = outcome(() => playing.ride(user, b, id))
  proof_only(identical(one, other))
}

// ## Mutations

// Nobody can probe for a secret by seeing whether an action is refused, or how.

pub fn grip_keeps_secrets(
  user: User,
  edit a: State,
  edit b: State,
  id: Text,
  stretch: Int,
  grip: Grip,
) -> ProofOnly<Bool> fails nothing {
  proved require differ_only_in_secrets(user, a, b)
  claim result

  proof sights_agree(user, a, b, id)
  one = outcome(() => playing.choose_grip(user, edit a, id, stretch, grip))
  other = outcome(() => playing.choose_grip(user, edit b, id, stretch, grip))
  proof_only(identical(one, other))
}

pub fn move_keeps_secrets(
  user: User,
  edit a: State,
  edit b: State,
  id: Text,
  stretch: Int,
  move: Move,
) -> ProofOnly<Bool> fails nothing {
  proved require differ_only_in_secrets(user, a, b)
  claim result

  proof sights_agree(user, a, b, id)
  one = outcome(() => playing.choose_move(user, edit a, id, stretch, move))
  other = outcome(() => playing.choose_move(user, edit b, id, stretch, move))
  proof_only(identical(one, other))
}

pub fn call_keeps_secrets(
  user: User,
  edit a: State,
  edit b: State,
  id: Text,
  stretch: Int,
  shout: Shout,
) -> ProofOnly<Bool> fails nothing {
  proved require differ_only_in_secrets(user, a, b)
  claim result

  proof sights_agree(user, a, b, id)
  one = outcome(() => playing.call_out(user, edit a, id, stretch, shout))
  other = outcome(() => playing.call_out(user, edit b, id, stretch, shout))
  proof_only(identical(one, other))
}

pub fn calling_off_keeps_secrets(
  user: User,
  edit a: State,
  edit b: State,
  id: Text,
) -> ProofOnly<Bool> fails nothing {
  proved require differ_only_in_secrets(user, a, b)
  claim result

  proof sights_agree(user, a, b, id)
  one = outcome(() => rides.call_off(user, edit a, id))
  other = outcome(() => rides.call_off(user, edit b, id))
  proof_only(identical(one, other))
}

pub fn stopping_keeps_secrets(
  user: User,
  edit a: State,
  edit b: State,
  outing_id: Text,
  id: Text,
) -> ProofOnly<Bool> fails nothing {
  proved require differ_only_in_secrets(user, a, b)
  claim result

  one = outcome(() => tours.stop(user, edit a, outing_id, id))
  other = outcome(() => tours.stop(user, edit b, outing_id, id))
  proof_only(identical(one, other))
}

// ## Names
// Someone who isn't in an outing can still change their name, which mustn't show there.

// The two states are the same but for the names of people who aren't in this ride's outing.
spec fn differ_only_in_outsiders_names(a: State, b: State, ride_id: Str) -> Bool {
  identical(a, State { ..b, names: a.names }) and every person_id: Text {
    if a.may_watch(person_id, ride_id) { identical(a.names.row(person_id), b.names.row(person_id)) }
  }
}

pub fn card_ignores_outsiders(user: User, a: State, b: State, id: Text) -> ProofOnly<Bool>
    fails nothing {
  proved require differ_only_in_outsiders_names(a, b, id)
  claim result

  one = outcome(() => rides.card(a, user, id))
  other = outcome(() => rides.card(b, user, id))
  proof_only(identical(one, other))
}

pub fn ride_page_ignores_outsiders(user: User, a: State, b: State, id: Text) -> ProofOnly<Bool>
    fails nothing {
  proved require differ_only_in_outsiders_names(a, b, id)
  claim result

  _ = card_ignores_outsiders(user, a, b, id)
  one = outcome(() => playing.ride(user, a, id))
  other = outcome(() => playing.ride(user, b, id))
  proof_only(identical(one, other))
}
