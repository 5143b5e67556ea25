// What the server saves, and the questions that can be asked of it. Rows are held in memory, and
// each change is synced to a log on disk before the reply is sent.
import server/members
import server/private_rows { Private }
import server/saved_state
import server/store
import ../share/itinerary { tour_length }
import ../share/paths { Path }
import ../share/shouts { Shout }
import ./game { Game }
import ./invite_codes
import ./roles { Role }
import ./sight { Seat }
import ./state_rules

// A form shows the message that follows each `where`.
pub type UserName = Text
  where not it.is_blank() and it.char_count() <= 100, "Enter a name of up to 100 characters."

pub type OutingName = Text
  where not it.is_blank() and it.char_count() <= 60, "Name the outing, in up to 60 characters."

// A group of friends who play together.
pub data Outing { name: OutingName, host_id: Text, code: Text }

pub data OutingIndexes { code: store.Index<Text> }

pub OutingIndexes is store.Indexes<Text, Outing> {
  fn add_keys(edit self, _id: Text, outing: Outing) {
    @code.add_unique(invite_codes.key_of(outing.code))
  }
}

// `number` tells friends apart, as a rider's bib does. It's only none in a row that was saved
// before there were numbers, until `numbers.give_out_missing` has run.
pub data Membership { joined: Moment, number: Int? = none }

// `number` is by outing and number. Its keys are unique, so no two friends there share one.
pub data MembershipIndexes { person: store.Index<Text>, number: store.Index<(Text, Int)> }

pub MembershipIndexes is store.Indexes<(Text, Text), Membership> {
  fn add_keys(edit self, key: (Text, Text), membership: Membership) {
    @person.add(key.1)
    if membership.number is some(number) { @number.add_unique((key.0, number)) }
  }
}

// Only access.stet and state_rules.stet can look inside `game`.
pub data Ride {
  outing_id: Text,
  parent_id: Text,
  child_id: Text,
  path: Path,
  started: Moment,
  game: Private<Game>,
  tour_id: Text? = none,  // This is none for a single ride.
} where parent_id != child_id

// What's inside `game`, for claims. Code can't call this.
pub spec fn Ride.true_game(self) -> Game {
  @game.read(private_rows.read_as(@game.owner)) else never
}

pub spec fn Ride.true_seat(self, user_id: Str) -> Seat {
  if user_id == @parent_id { :parent } else if user_id == @child_id { :child } else { :onlooker }
}

// `under_way` is by outing and rider. Its keys are unique, so nobody is on two rides at once there.
// `rider` is the same, with the rides that are over too.
pub data RideIndexes {
  outing: store.Index<Text>,
  rider: store.Index<(Text, Text)>,
  under_way: store.Index<(Text, Text)>,
}

pub RideIndexes is store.Indexes<Text, Ride> {
  fn add_keys(edit self, _id: Text, ride: Ride) {
    @outing.add(ride.outing_id)
    @rider.add((ride.outing_id, ride.parent_id))
    @rider.add((ride.outing_id, ride.child_id))
    if ride.game.read_for_index(@under_way).is_over() { return }
    @under_way.add_unique((ride.outing_id, ride.parent_id))
    @under_way.add_unique((ride.outing_id, ride.child_id))
  }
}

// `order` counts the tours that have finished in its outing, from 1. A clock could be put back.
pub type TourEnding = finished(order: Int) | stopped

// Its stars aren't saved, since they follow from its rides.
pub data Tour {
  first_id: Text,  // the parent on rides 1, 3 and 5
  second_id: Text,
  ride_ids: List<Text>,    // of those that have begun, in order
  ready_id: Text? = none,  // The second rider to be ready starts the ride, so there are never two.
  ending: TourEnding? = none,
}
  where first_id != second_id
    and 1 <= ride_ids.size <= tour_length
    and (ready_id is none or ready_id == first_id or ready_id == second_id)
    and (ready_id is none or (ending is none and ride_ids.size < tour_length))

pub fn Tour.has_rider(self, person_id: Str) -> Bool {
  person_id == @first_id or person_id == @second_id
}

pub fn Tour.has_riders_of(self, ride: Ride) -> Bool {
  @has_rider(ride.parent_id) and @has_rider(ride.child_id)
}

pub fn Tour.latest_ride_id(self) -> Str { @ride_ids[@ride_ids.size - 1] }

pub fn Tour.partner_of(self, rider_id: Str) -> Str {
  claim if @has_rider(rider_id) { result != rider_id and @has_rider(result) }

  if rider_id == @first_id { @second_id } else { @first_id }
}

// The parent and the child of the ride with this number.
pub fn Tour.seats(self, number: Int) -> (Text, Text) {
  // The rules and the code both call this, so only this claim would notice a mistake in it.
  claim if number is 1 | 3 | 5 { result.0 == @first_id and result.1 == @second_id }
  claim if number is 2 | 4 | 6 { result.0 == @second_id and result.1 == @first_id }

  if number % 2 == 1 { (@first_id, @second_id) } else { (@second_id, @first_id) }
}

// `under_way` is by outing and rider. Its keys are unique, so nobody is on two tours at once there.
// `finished` is by outing.
pub data TourIndexes { under_way: store.Index<(Text, Text)>, finished: store.Index<Text> }

pub TourIndexes is store.Indexes<(Text, Text), Tour> {
  fn add_keys(edit self, key: (Text, Text), tour: Tour) {
    if tour.ending is some(:finished(_)) { @finished.add(key.0) }
    if tour.ending is not none { return }
    @under_way.add_unique((key.0, tour.first_id))
    @under_way.add_unique((key.0, tour.second_id))
  }
}

// A table that users can add to needs a limit in quotas.stet, unless another table's bounds it.
pub type State {
  // By user id. Show these to others, and not email addresses.
  pub names: store.Table<Text, UserName> = store.Table(),
  pub outings: store.Table<Text, Outing, store.InMemory, OutingIndexes> = store.Table(),

  // By outing and person. The host has a row too.
  pub friends: store.Table<(Text, Text), Membership, store.InMemory, MembershipIndexes> =
    store.Table(),

  // By outing and person: the name that they had when they last went from it. Only those who have
  // ridden there get a row, so the limit on rides bounds these.
  pub parting_names: store.Table<(Text, Text), Text> = store.Table(),

  pub rides: store.Table<Text, Ride, store.InMemory, RideIndexes> = store.Table(),

  // By ride, stretch and speaker.
  pub call_outs: store.Table<(Text, Int, Text), Shout> = store.Table(),

  // By outing and id, so an outing's are oldest first. Each has a ride, so that limit bounds these.
  pub tours: store.Table<(Text, Text), Tour, store.InMemory, TourIndexes> = store.Table(),
}

pub State is store.Tables

// ## Questions about outings

pub spec fn State.is_in(self, user_id: Str, outing_id: Str) -> Bool {
  @outings.row(outing_id) is not none and @friends.row((outing_id, user_id)) is not none
}

pub fn State.is_hosted_by(self, outing_id: Str, user_id: Str) -> Bool {
  // The rules and the code both call this, so only this claim would notice a mistake in it.
  claim result == (@outings.row(outing_id)?.host_id == user_id)

  @outings.get(outing_id) is some(outing) and outing.host_id == user_id
}

pub fn State.outing_count(self, user_id: Str) -> Int { @friends.count_by(it => it.person, user_id) }

// ## Questions about rides

// Whether this ride exists, in an outing that this person is in. Their role makes no difference.
pub spec fn State.may_watch(self, user_id: Str, ride_id: Str) -> Bool {
  @rides.row(ride_id) is some(ride) and @is_in(user_id, ride.outing_id)
}

// Whether this ride is under way in this outing, with this person as its parent or its child.
pub spec fn State.is_riding(self, user_id: Str, outing_id: Str, ride_id: Str) -> Bool {
  @rides.row(ride_id) is some(ride)
    and ride.outing_id == outing_id
    and ride.true_seat(user_id) is not :onlooker
    and not ride.true_game().is_over()
}

// The id of the ride that this person is on in this outing, if any.
pub fn State.current_ride(self, outing_id: Str, person_id: Str) -> Text? {
  claim every id: Text { (result == some(id)) == @is_riding(person_id, outing_id, id) }

  @rides.find(it => it.under_way, (outing_id, person_id)).map(((id, _)) => copy id)
}

// Everyone may know this, so it asks the index and doesn't open the game.
pub fn State.is_under_way(self, ride_id: Str) -> Bool {
  claim result == (@rides.row(ride_id) is some(ride) and not ride.true_game().is_over())

  @rides.get(ride_id) is some(ride) and @current_ride(ride.outing_id, ride.parent_id) == ride_id
}

pub fn State.has_ridden(self, outing_id: Str, person_id: Str) -> Bool {
  // The rules and the code both call this, so only this claim would notice a mistake in it.
  claim result == any id: Text {
    @rides.row(id) is some(ride)
      and ride.outing_id == outing_id
      and ride.true_seat(person_id) is not :onlooker
  }

  @rides.count_by(it => it.rider, (outing_id, person_id)) > 0
}

pub fn State.hosted_ride_count(self, user_id: Str) -> Int {
  @friends
    .all_with_key(it => it.person, user_id)
    .keys()
    .filter(key => @is_hosted_by(key.0, user_id))
    .sum(key => @rides.count_by(it => it.outing, key.0))
}

// ## Questions about tours

pub spec fn State.is_touring(self, user_id: Str, outing_id: Str, tour_id: Str) -> Bool {
  @tours.row((outing_id, tour_id)) is some(tour)
    and (tour.first_id == user_id or tour.second_id == user_id)
    and tour.ending is none
}

// The id of the tour that this person is on in this outing, if any, between its rides too.
pub fn State.current_tour(self, outing_id: Str, person_id: Str) -> Text? {
  claim every id: Text {
    (result == some(id)) == @is_touring(person_id, outing_id, id)
  }

  @tours.find(it => it.under_way, (outing_id, person_id)).map(((key, _)) => copy key.1)
}

pub fn State.finished_tour_count(self, outing_id: Str) -> Int {
  @tours.count_by(it => it.finished, outing_id)
}

// ## The store

pub const database = saved_state.Database<State>.new()

// Users sign in with an email address that they've shown is theirs. Their session is in a cookie.
pub const store_options: saved_state.Options = saved_state.Options {
  members: members.Options {
    token_transport: :cookie,
    names: :confirmed_emails,
    // So that an admin who leaves can be removed by another. The price is that any admin can demote
    // or disable the rest.
    top_role: Role.admin.rank(),
  },
}

pub State is saved_state.Stored {
  keeps_members = true
  keeps_jobs = true
  staff_role = Role.staff.rank()  // The lowest rank for an export that takes `Staff`.

  // This runs after every change, whichever mutation, job or sign-up made it. If a rule is broken,
  // nothing is saved, and the log names the first.
  fn rules(before: State, after: State, edit tx: saved_state.Tx) {
    // A new table won't compile until it's listed here, as a reminder to give it rules.
    State { names: _, outings: _, friends: _, parting_names: _, rides: _, call_outs: _, tours: _ } =
      after

    state_rules.about_accounts(before, after, edit tx)
    state_rules.about_friends(before, after, edit tx)
    state_rules.about_parting(before, after, edit tx)
    state_rules.about_rides(before, after, edit tx)
    state_rules.about_calls(before, after, edit tx)
    state_rules.about_tours(before, after, edit tx)
    state_rules.about_deleting(before, after, edit tx)
    state_rules.about_quotas(before, after, edit tx)
    proved require true  // The top of state_rules.stet says why.
  }
}
