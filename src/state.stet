// What the server saves, and the rules that it follows. Rows are held in memory, and each change is
// synced to a log on disk before the reply is sent.
import server/members
import server/private_rows { Private }
import server/saved_state
import server/store
import ../share/itinerary { tour_length }
import ../share/paths { Path }
import ../share/shouts { Shout }
import ./fair_play
import ./fair_tours
import ./game { Game }
import ./invite_codes
import ./quotas
import ./roles { Role }
import ./sight { Seat }

// A form shows the message that follows each `where`.
pub type UserName = Text
  where not it.is_blank() and it.char_count() <= 100, "Enter a name of up to 100 characters."

pub type OutingName = Text
  where not it.is_blank() and it.char_count() <= 60, "Name the outing, in up to 60 characters."

// A group of friends who play together.
pub data Outing { name: OutingName, host_id: Text, code: Text }

pub data OutingIndexes { code: store.Index<Text> }

pub OutingIndexes is store.Indexes<Text, Outing> {
  fn add_keys(edit self, _id: Text, outing: Outing) {
    @code.add_unique(invite_codes.key_of(outing.code))
  }
}

// `number` tells friends apart, as a rider's bib does. It's only none in a row that was saved
// before there were numbers, until `numbers.give_out_missing` has run.
pub data Membership { joined: Moment, number: Int? = none }

// `number` is by outing and number. Its keys are unique, so no two friends there share one.
pub data MembershipIndexes { person: store.Index<Text>, number: store.Index<(Text, Int)> }

pub MembershipIndexes is store.Indexes<(Text, Text), Membership> {
  fn add_keys(edit self, key: (Text, Text), membership: Membership) {
    @person.add(key.1)
    if membership.number is some(number) { @number.add_unique((key.0, number)) }
  }
}

// Only access.stet and the rules below can look inside `game`.
pub data Ride {
  outing_id: Text,
  parent_id: Text,
  child_id: Text,
  path: Path,
  started: Moment,
  game: Private<Game>,
  tour_id: Text? = none,  // This is none for a single ride.
} where parent_id != child_id

// What's inside `game`, for claims. Code can't call this.
pub spec fn Ride.true_game(self) -> Game {
  @game.read(private_rows.read_as(@game.owner)) else never
}

pub spec fn Ride.true_seat(self, user_id: Str) -> Seat {
  if user_id == @parent_id { :parent } else if user_id == @child_id { :child } else { :onlooker }
}

// `under_way` is by outing and rider. Its keys are unique, so nobody is on two rides at once there.
// `rider` is the same, with the rides that are over too.
pub data RideIndexes {
  outing: store.Index<Text>,
  rider: store.Index<(Text, Text)>,
  under_way: store.Index<(Text, Text)>,
}

pub RideIndexes is store.Indexes<Text, Ride> {
  fn add_keys(edit self, _id: Text, ride: Ride) {
    @outing.add(ride.outing_id)
    @rider.add((ride.outing_id, ride.parent_id))
    @rider.add((ride.outing_id, ride.child_id))
    if ride.game.read_for_index(@under_way).is_over() { return }
    @under_way.add_unique((ride.outing_id, ride.parent_id))
    @under_way.add_unique((ride.outing_id, ride.child_id))
  }
}

// `order` counts the tours that have finished in its outing, from 1. A clock could be put back.
pub type TourEnding = finished(order: Int) | stopped

// Its stars aren't saved, since they follow from its rides.
pub data Tour {
  first_id: Text,  // the parent on rides 1, 3 and 5
  second_id: Text,
  ride_ids: List<Text>,    // of those that have begun, in order
  ready_id: Text? = none,  // The second rider to be ready starts the ride, so there are never two.
  ending: TourEnding? = none,
}
  where first_id != second_id
    and 1 <= ride_ids.size <= tour_length
    and (ready_id is none or ready_id == first_id or ready_id == second_id)
    and (ready_id is none or (ending is none and ride_ids.size < tour_length))

pub fn Tour.has_rider(self, person_id: Str) -> Bool {
  person_id == @first_id or person_id == @second_id
}

pub fn Tour.has_riders_of(self, ride: Ride) -> Bool {
  @has_rider(ride.parent_id) and @has_rider(ride.child_id)
}

pub fn Tour.latest_ride_id(self) -> Str { @ride_ids[@ride_ids.size - 1] }

pub fn Tour.partner_of(self, rider_id: Str) -> Str {
  claim if @has_rider(rider_id) { result != rider_id and @has_rider(result) }

  if rider_id == @first_id { @second_id } else { @first_id }
}

// The parent and the child of the ride with this number.
pub fn Tour.seats(self, number: Int) -> (Text, Text) {
  // The rules and the code both call this, so only this claim would notice a mistake in it.
  claim if number is 1 | 3 | 5 { result.0 == @first_id and result.1 == @second_id }
  claim if number is 2 | 4 | 6 { result.0 == @second_id and result.1 == @first_id }

  if number % 2 == 1 { (@first_id, @second_id) } else { (@second_id, @first_id) }
}

// `under_way` is by outing and rider. Its keys are unique, so nobody is on two tours at once there.
// `finished` is by outing.
pub data TourIndexes { under_way: store.Index<(Text, Text)>, finished: store.Index<Text> }

pub TourIndexes is store.Indexes<(Text, Text), Tour> {
  fn add_keys(edit self, key: (Text, Text), tour: Tour) {
    if tour.ending is some(:finished(_)) { @finished.add(key.0) }
    if tour.ending is not none { return }
    @under_way.add_unique((key.0, tour.first_id))
    @under_way.add_unique((key.0, tour.second_id))
  }
}

// A table that users can add to needs a limit in quotas.stet, unless another table's bounds it.
pub type State {
  // By user id. Show these to others, and not email addresses.
  pub names: store.Table<Text, UserName> = store.Table(),
  pub outings: store.Table<Text, Outing, store.InMemory, OutingIndexes> = store.Table(),

  // By outing and person. The host has a row too.
  pub friends: store.Table<(Text, Text), Membership, store.InMemory, MembershipIndexes> =
    store.Table(),

  // By outing and person: the name that they had when they last went from it. Only those who have
  // ridden there get a row, so the limit on rides bounds these.
  pub parting_names: store.Table<(Text, Text), Text> = store.Table(),

  pub rides: store.Table<Text, Ride, store.InMemory, RideIndexes> = store.Table(),

  // By ride, stretch and speaker.
  pub call_outs: store.Table<(Text, Int, Text), Shout> = store.Table(),

  // By outing and id, so an outing's are oldest first. Each has a ride, so that limit bounds these.
  pub tours: store.Table<(Text, Text), Tour, store.InMemory, TourIndexes> = store.Table(),
}

pub State is store.Tables

// Whether this ride exists, in an outing that this person is in. Their role makes no difference.
pub spec fn State.may_watch(self, user_id: Str, ride_id: Str) -> Bool {
  @rides.row(ride_id) is some(ride) and @is_in(user_id, ride.outing_id)
}

pub spec fn State.is_in(self, user_id: Str, outing_id: Str) -> Bool {
  @outings.row(outing_id) is not none and @friends.row((outing_id, user_id)) is not none
}

// Whether this ride is under way in this outing, with this person as its parent or its child.
pub spec fn State.is_riding(self, user_id: Str, outing_id: Str, ride_id: Str) -> Bool {
  @rides.row(ride_id) is some(ride)
    and ride.outing_id == outing_id
    and ride.true_seat(user_id) is not :onlooker
    and not ride.true_game().is_over()
}

// The id of the ride that this person is on in this outing, if any.
pub fn State.current_ride(self, outing_id: Str, person_id: Str) -> Text? {
  claim every id: Text { (result == some(id)) == @is_riding(person_id, outing_id, id) }

  @rides.find(it => it.under_way, (outing_id, person_id)).map(((id, _)) => copy id)
}

// Everyone may know this, so it asks the index and doesn't open the game.
pub fn State.is_under_way(self, ride_id: Str) -> Bool {
  claim result == (@rides.row(ride_id) is some(ride) and not ride.true_game().is_over())

  @rides.get(ride_id) is some(ride) and @current_ride(ride.outing_id, ride.parent_id) == ride_id
}

pub spec fn State.is_touring(self, user_id: Str, outing_id: Str, tour_id: Str) -> Bool {
  @tours.row((outing_id, tour_id)) is some(tour)
    and (tour.first_id == user_id or tour.second_id == user_id)
    and tour.ending is none
}

// The id of the tour that this person is on in this outing, if any, between its rides too.
pub fn State.current_tour(self, outing_id: Str, person_id: Str) -> Text? {
  claim every id: Text {
    (result == some(id)) == @is_touring(person_id, outing_id, id)
  }

  @tours.find(it => it.under_way, (outing_id, person_id)).map(((key, _)) => copy key.1)
}

pub const database = saved_state.Database<State>.new()

// Users sign in with an email address that they've shown is theirs. Their session is in a cookie.
pub const store_options: saved_state.Options = saved_state.Options {
  members: members.Options {
    token_transport: :cookie,
    names: :confirmed_emails,
    // So that an admin who leaves can be removed by another. Any admin can then demote or disable
    // the rest, so say that in your README.
    top_role: Role.admin.rank(),
  },
}

pub State is saved_state.Stored {
  keeps_members = true
  keeps_jobs = true
  staff_role = Role.staff.rank()  // The lowest rank for an export that takes `Staff`.

  // This runs after every change, whichever mutation, job or sign-up made it. If a rule is broken,
  // nothing is saved. state.tests breaks each of them on purpose.
  fn rules(before: State, after: State, edit tx: saved_state.Tx) {
    State { names, outings, friends, parting_names, rides, call_outs, tours } = after

    only_own_name = names.all_changes(before.names, (member_id, _, _) => member_id == tx.user_id)
    tx.guard_rule(
      "only staff can set someone else's name",
      only_own_name or tx.role >= Role.staff.rank(),
    )

    only_host = outings.all_old_rows(before.outings, outing => outing.host_id == tx.user_id)
      and outings.all_new_values(before.outings, outing => outing.host_id, id => id == tx.user_id)
    kept_only_host = tx.keeps_rule("only its host can start, change or delete an outing", only_host)
    proved require kept_only_host

    by_choice = friends.all_changes(before.friends, (key, was, now) => {
      key.1 == tx.user_id
        or (now is none and before.is_hosted_by(key.0, tx.user_id))
        or is_first_number(was, now)
    })

    kept_by_choice = tx.keeps_rule(
      "you join an outing yourself, and only you or its host can take you out",
      by_choice,
    )
    proved require kept_by_choice

    numbered = friends.all_changes(before.friends, (_, was, now) => {
      number = (now else return true).number
      number is not none and (was?.number is none or was?.number == number)
    })

    kept_numbered =
      tx.keeps_rule("whoever joins gets a number, and keeps it until they go", numbered)
    proved require kept_numbered

    host_pairs =
      rides.all_changes(before.rides, (_, was, now) => before.may_arrange(tx.user_id, was, now))
    kept_host_pairs = tx.keeps_rule(
      "only the host makes a single ride or deletes any, and a ride's two friends never change",
      host_pairs,
    )
    proved require kept_host_pairs

    tour_is_fair = tours.all_changes(before.tours, (key, was, now) => {
      fair_tours.may_change(before, after, tx.user_id, key, was, now)
    })

    kept_tour_fair = tx.keeps_rule(
      "only the host starts a tour, and it only goes on when both are ready",
      tour_is_fair,
    )
    proved require kept_tour_fair

    in_order = rides.all_changes(before.rides, (id, was, now) => {
      was is not none or fair_tours.follows_itinerary(before, after, id, now else return true)
    })

    kept_in_order = tx.keeps_rule("a tour's new ride is its next one", in_order)
    proved require kept_in_order

    six_at_most = rides.all_changes(before.rides, (id, _, now) => {
      fair_tours.ends_with_last_ride(after, id, now else return true)
    })

    kept_six_at_most = tx.keeps_rule("a tour ends when its sixth ride does", six_at_most)
    proved require kept_six_at_most

    rides_apart = rides.all_changes(before.rides, (_, was, now) => {
      was is not none or fair_tours.is_on_no_other_tour(after, now else return true)
    })

    tours_apart = tours.all_changes(before.tours, (key, was, now) => {
      was is not none or fair_tours.were_free(before, key.0, now else return true)
    })

    kept_apart = tx.keeps_rule(
      "nobody is on a tour and on another tour or a ride outside it",
      rides_apart and tours_apart,
    )
    proved require kept_apart

    // This can look inside a game, which a helper of its own may not (see main.stet).
    is_fair = rides.all_changes(before.rides, (_, old_ride, new_ride) => {
      ride = new_ride else return true
      now = ride.game.read(private_rows.read_as(ride.game.owner)) else return false
      previous = old_ride else return fair_play.is_fresh(now)
      was = previous.game.read(private_rows.read_as(previous.game.owner)) else return false
      (by_parent, by_child) = (tx.user_id == ride.parent_id, tx.user_id == ride.child_id)
      (by_parent or by_child or before.is_hosted_by(ride.outing_id, tx.user_id))
        and fair_play.keeps_history(was, now)
        and fair_play.rides_by_the_rules(was, now)
        and fair_play.respects_choices(was, now, by_parent, by_child)
    })

    kept_fair = tx.keeps_rule("a game only goes forward, by its own riders' choices", is_fair)
    proved require kept_fair

    own_words = call_outs.all_changes(before.call_outs, (key, old_shout, new_shout) => {
      new_shout is none or (old_shout is none and key.2 == tx.user_id)
    })

    kept_own_words = tx.keeps_rule("nobody's words are made up or changed", own_words)
    proved require kept_own_words

    in_turn = call_outs.all_changes(before.call_outs, (key, _, new_shout) => {
      shout = new_shout else return true
      ride = before.rides.get(key.0) else return false
      game = ride.game.read(private_rows.read_as(ride.game.owner)) else return false
      speaker_id = if shout.is_parents { ride.parent_id } else { ride.child_id }
      key.2 == speaker_id and not game.is_over() and key.1 == game.turns.size + 1
    })

    kept_in_turn =
      tx.keeps_rule("a call is a rider's own line, on the stretch that they're on", in_turn)
    proved require kept_in_turn

    rides_last = rides.all_changes(before.rides, (_, was, now) => {
      now is not none or (was is some(ride) and not outings.has(ride.outing_id))
    })

    calls_last = call_outs.all_changes(before.call_outs, (key, _, shout) => {
      shout is not none or not rides.has(key.0)
    })

    kept_until_deleted = tx.keeps_rule(
      "a ride is only deleted with its outing, and a call with its ride",
      rides_last and calls_last,
    )
    proved require kept_until_deleted

    outing_exists = friends.all_changes(before.friends, (key, _, membership) => {
      membership is none or outings.has(key.0)
    })

    kept_outing_exists = tx.keeps_rule("nobody joins an outing that doesn't exist", outing_exists)
    proved require kept_outing_exists

    host_stays = friends.all_changes(before.friends, (key, _, membership) => {
      membership is not none or not after.is_hosted_by(key.0, key.1)
    })

    host_joins = outings.all_changes(before.outings, (id, _, outing) => {
      outing is not some(kept) or friends.has((id, kept.host_id))
    })

    kept_host_in = tx.keeps_rule("the host is always in their outing", host_stays and host_joins)
    proved require kept_host_in

    // If the whole outing goes, the next rule has its rides go too.
    ride_ended = friends.all_changes(before.friends, (key, _, membership) => {
      membership is not none
        or not outings.has(key.0)
        or rides.count_by(it => it.under_way, key) == 0
    })

    kept_ride_ended = tx.keeps_rule("nobody goes from an outing with a ride under way", ride_ended)
    proved require kept_ride_ended

    tour_ended = friends.all_changes(before.friends, (key, _, membership) => {
      membership is not none or not outings.has(key.0) or after.current_tour(key.0, key.1) is none
    })

    kept_tour_ended = tx.keeps_rule("nobody goes from an outing with a tour under way", tour_ended)
    proved require kept_tour_ended

    name_is_saved = friends.all_changes(before.friends, (key, _, membership) => {
      membership is not none
        or not after.has_ridden(key.0, key.1)
        or not outings.has(key.0)
        or parting_names.get(key) == (before.names.get(key.1) else "")
    })

    name_stays = parting_names.all_changes(before.parting_names, (key, _, name) => {
      if name is none { return not outings.has(key.0) }
      before.friends.has(key) and not friends.has(key) and after.has_ridden(key.0, key.1)
    })

    kept_parting_name = tx.keeps_rule(
      "a rider who goes leaves the name that they had, and nothing else changes it",
      name_is_saved and name_stays,
    )
    proved require kept_parting_name

    outings_emptied = outings.all_changes(before.outings, (id, _, outing) => {
      outing is not none
        or (friends.count_under(id) + rides.count_by(it => it.outing, id) == 0
          and parting_names.count_under(id) + tours.count_under(id) == 0)
    })

    rides_emptied = rides.all_changes(before.rides, (id, _, ride) => {
      ride is not none or call_outs.count_under(id) == 0
    })

    kept_emptied =
      tx.keeps_rule("what's deleted leaves no rows behind", outings_emptied and rides_emptied)
    proved require kept_emptied

    // These two look only at new rows, so that someone who is over a limit can still play and
    // leave.
    few_outings = friends.all_changes(before.friends, (key, was, _) => {
      was is not none or after.outing_count(key.1) <= quotas.max_outings
    })

    kept_few_outings = tx.keeps_rule("nobody is in too many outings", few_outings)
    proved require kept_few_outings

    few_rides = rides.all_changes(before.rides, (_, was, now) => {
      if was is not none { return true }
      outing = outings.get((now else return true).outing_id) else return false
      after.hosted_ride_count(outing.host_id) <= quotas.max_hosted_rides
    })

    kept_few_rides = tx.keeps_rule("no host keeps too many rides", few_rides)
    proved require kept_few_rides
  }
}

// Whether this change only gives a number to a row that was saved without one.
fn is_first_number(was: Membership?, now: Membership?) -> Bool {
  now is some(membership) and was == Membership { ..membership, number: none }
}

pub fn State.has_ridden(self, outing_id: Str, person_id: Str) -> Bool {
  // The rules and the code both call this, so only this claim would notice a mistake in it.
  claim result == any id: Text {
    @rides.row(id) is some(ride)
      and ride.outing_id == outing_id
      and ride.true_seat(person_id) is not :onlooker
  }

  @rides.count_by(it => it.rider, (outing_id, person_id)) > 0
}

pub fn State.outing_count(self, user_id: Str) -> Int { @friends.count_by(it => it.person, user_id) }

pub fn State.finished_tour_count(self, outing_id: Str) -> Int {
  @tours.count_by(it => it.finished, outing_id)
}

pub fn State.hosted_ride_count(self, user_id: Str) -> Int {
  @friends
    .all_with_key(it => it.person, user_id)
    .keys()
    .filter(key => @is_hosted_by(key.0, user_id))
    .sum(key => @rides.count_by(it => it.outing, key.0))
}

pub fn State.is_hosted_by(self, outing_id: Str, user_id: Str) -> Bool {
  // The rules and the code both call this, so only this claim would notice a mistake in it.
  claim result == (@outings.row(outing_id)?.host_id == user_id)

  @outings.get(outing_id) is some(outing) and outing.host_id == user_id
}

// A ride is none before it's made, and after it's deleted. Who may make a tour's ride is up to the
// rules in fair_tours.stet.
fn State.may_arrange(self, user_id: Str, old_ride: Ride?, new_ride: Ride?) -> Bool {
  match (old_ride, new_ride) {
    (none, some(ride)) => (@is_hosted_by(ride.outing_id, user_id) or ride.tour_id is not none)
      and @friends.has((ride.outing_id, ride.parent_id))
      and @friends.has((ride.outing_id, ride.child_id))
    (some(was), some(ride)) => ride == Ride { ..was, game: ride.game }
    (some(was), none) => @is_hosted_by(was.outing_id, user_id)
    (none, none) => true
  }
}
