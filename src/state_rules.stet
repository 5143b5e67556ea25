// The rules that every change to the saved data has to pass, with a function for each subject.
// `State.rules` runs them all, and state_rules.tests and fair_tours.tests break each on purpose.
//
// The proofs force an awkward shape. `keeps_rule` only tests a rule as the server runs. To have
// every route prove it too, its answer is given a name, which the next line requires. And a
// function only hands such lines on to the routes if it has one of its own, so `State.rules` ends
// with one that asks for nothing more.
import server/private_rows
import server/saved_state { Tx }
import ./fair_play
import ./fair_tours
import ./quotas
import ./roles { Role }
import ./state { Membership, Ride, State }

// ## Accounts

pub fn about_accounts(before: State, after: State, edit tx: Tx) {
  only_own_name = after.names.all_changes(before.names, (id, _, _) => id == tx.user_id)
  tx.guard_rule(
    "only staff can set someone else's name",
    only_own_name or tx.role >= Role.staff.rank(),
  )
}

// ## Outings and their friends

pub fn about_friends(before: State, after: State, edit tx: Tx) {
  State { outings, friends, .. } = after

  only_host = outings.all_old_rows(before.outings, outing => outing.host_id == tx.user_id)
    and outings.all_new_values(before.outings, outing => outing.host_id, id => id == tx.user_id)
  kept_only_host = tx.keeps_rule("only its host can start, change or delete an outing", only_host)
  proved require kept_only_host

  joins_by_choice = friends.all_changes(before.friends, (key, was, now) => {
    key.1 == tx.user_id
      or (now is none and before.is_hosted_by(key.0, tx.user_id))
      or is_first_number(was, now)
  })

  kept_joins_by_choice = tx.keeps_rule(
    "you join an outing yourself, and only you or its host can take you out",
    joins_by_choice,
  )
  proved require kept_joins_by_choice

  number_stays = friends.all_changes(before.friends, (_, was, now) => {
    number = (now else return true).number
    number is not none and (was?.number is none or was?.number == number)
  })

  kept_number_stays =
    tx.keeps_rule("whoever joins gets a number, and keeps it until they go", number_stays)
  proved require kept_number_stays

  outing_exists = friends.all_changes(before.friends, (key, _, membership) => {
    membership is none or outings.has(key.0)
  })

  kept_outing_exists = tx.keeps_rule("nobody joins an outing that doesn't exist", outing_exists)
  proved require kept_outing_exists

  host_stays = friends.all_changes(before.friends, (key, _, membership) => {
    membership is not none or not after.is_hosted_by(key.0, key.1)
  })

  host_joins = outings.all_changes(before.outings, (id, _, outing) => {
    outing is not some(kept) or friends.has((id, kept.host_id))
  })

  kept_host_in = tx.keeps_rule("the host is always in their outing", host_stays and host_joins)
  proved require kept_host_in
}

// Whether this change only gives a number to a row that was saved without one.
fn is_first_number(was: Membership?, now: Membership?) -> Bool {
  now is some(membership) and was == Membership { ..membership, number: none }
}

// ## Leaving and being removed
// If the whole outing goes, the rules about deleting have its rides, tours and names go too.

pub fn about_parting(before: State, after: State, edit tx: Tx) {
  State { outings, friends, parting_names, rides, .. } = after

  leaves_no_ride = friends.all_changes(before.friends, (key, _, membership) => {
    membership is not none or not outings.has(key.0) or rides.count_by(it => it.under_way, key) == 0
  })

  kept_leaves_no_ride =
    tx.keeps_rule("nobody goes from an outing with a ride under way", leaves_no_ride)
  proved require kept_leaves_no_ride

  leaves_no_tour = friends.all_changes(before.friends, (key, _, membership) => {
    membership is not none or not outings.has(key.0) or after.current_tour(key.0, key.1) is none
  })

  kept_leaves_no_tour =
    tx.keeps_rule("nobody goes from an outing with a tour under way", leaves_no_tour)
  proved require kept_leaves_no_tour

  name_is_saved = friends.all_changes(before.friends, (key, _, membership) => {
    membership is not none
      or not after.has_ridden(key.0, key.1)
      or not outings.has(key.0)
      or parting_names.get(key) == (before.names.get(key.1) else "")
  })

  name_stays = parting_names.all_changes(before.parting_names, (key, _, name) => {
    if name is none { return not outings.has(key.0) }
    before.friends.has(key) and not friends.has(key) and after.has_ridden(key.0, key.1)
  })

  kept_parting_name = tx.keeps_rule(
    "a rider who goes leaves the name that they had, and nothing else changes it",
    name_is_saved and name_stays,
  )
  proved require kept_parting_name
}

// ## Rides

pub fn about_rides(before: State, after: State, edit tx: Tx) {
  host_pairs = after.rides.all_changes(
    before.rides,
    (_, was, now) => may_arrange(before, tx.user_id, was, now),
  )
  kept_host_pairs = tx.keeps_rule(
    "only the host makes a single ride or deletes any, and a ride's two friends never change",
    host_pairs,
  )
  proved require kept_host_pairs

  game_is_fair = after.rides.all_changes(before.rides, (_, old_ride, new_ride) => {
    ride = new_ride else return true
    now = ride.game.read(private_rows.read_as(ride.game.owner)) else return false
    previous = old_ride else return fair_play.is_fresh(now)
    was = previous.game.read(private_rows.read_as(previous.game.owner)) else return false
    (by_parent, by_child) = (tx.user_id == ride.parent_id, tx.user_id == ride.child_id)
    (by_parent or by_child or before.is_hosted_by(ride.outing_id, tx.user_id))
      and fair_play.keeps_history(was, now)
      and fair_play.rides_by_the_rules(was, now)
      and fair_play.respects_choices(was, now, by_parent, by_child)
  })

  kept_game_is_fair =
    tx.keeps_rule("a game only goes forward, by its own riders' choices", game_is_fair)
  proved require kept_game_is_fair
}

// A ride is none before it's made, and after it's deleted. Who may make a tour's ride is up to the
// rules about tours.
fn may_arrange(db: State, user_id: Str, old_ride: Ride?, new_ride: Ride?) -> Bool {
  match (old_ride, new_ride) {
    (none, some(ride)) => (db.is_hosted_by(ride.outing_id, user_id) or ride.tour_id is not none)
      and db.friends.has((ride.outing_id, ride.parent_id))
      and db.friends.has((ride.outing_id, ride.child_id))
    (some(was), some(ride)) => ride == Ride { ..was, game: ride.game }
    (some(was), none) => db.is_hosted_by(was.outing_id, user_id)
    (none, none) => true
  }
}

// ## Calls

pub fn about_calls(before: State, after: State, edit tx: Tx) {
  own_words = after.call_outs.all_changes(before.call_outs, (key, old_shout, new_shout) => {
    new_shout is none or (old_shout is none and key.2 == tx.user_id)
  })

  kept_own_words = tx.keeps_rule("nobody's words are made up or changed", own_words)
  proved require kept_own_words

  fits_seat_and_stretch = after.call_outs.all_changes(before.call_outs, (key, _, new_shout) => {
    shout = new_shout else return true
    ride = before.rides.get(key.0) else return false
    game = ride.game.read(private_rows.read_as(ride.game.owner)) else return false
    speaker_id = if shout.is_parents { ride.parent_id } else { ride.child_id }
    key.2 == speaker_id and not game.is_over() and key.1 == game.turns.size + 1
  })

  kept_fits_seat_and_stretch = tx.keeps_rule(
    "a call is a rider's own line, on the stretch that they're on",
    fits_seat_and_stretch,
  )
  proved require kept_fits_seat_and_stretch
}

// ## Tours

pub fn about_tours(before: State, after: State, edit tx: Tx) {
  State { rides, tours, .. } = after

  tour_is_fair = tours.all_changes(before.tours, (key, was, now) => {
    fair_tours.may_change(before, after, tx.user_id, key, was, now)
  })

  kept_tour_is_fair = tx.keeps_rule(
    "only the host starts a tour, and it only goes on when both are ready",
    tour_is_fair,
  )
  proved require kept_tour_is_fair

  new_ride_is_next = rides.all_changes(before.rides, (id, was, now) => {
    was is not none or fair_tours.follows_itinerary(before, after, id, now else return true)
  })

  kept_new_ride_is_next = tx.keeps_rule("a tour's new ride is its next one", new_ride_is_next)
  proved require kept_new_ride_is_next

  sixth_ride_ends_tour = rides.all_changes(before.rides, (id, _, now) => {
    fair_tours.ends_with_last_ride(after, id, now else return true)
  })

  kept_sixth_ride_ends_tour =
    tx.keeps_rule("a tour ends when its sixth ride does", sixth_ride_ends_tour)
  proved require kept_sixth_ride_ends_tour

  free_for_ride = rides.all_changes(before.rides, (_, was, now) => {
    was is not none or fair_tours.is_on_no_other_tour(after, now else return true)
  })

  free_for_tour = tours.all_changes(before.tours, (key, was, now) => {
    was is not none or fair_tours.were_free(before, key.0, now else return true)
  })

  kept_riders_free = tx.keeps_rule(
    "nobody is on a tour and on another tour or a ride outside it",
    free_for_ride and free_for_tour,
  )
  proved require kept_riders_free
}

// ## Deleting

pub fn about_deleting(before: State, after: State, edit tx: Tx) {
  State { outings, friends, parting_names, rides, call_outs, tours, .. } = after

  ride_goes_with_outing = rides.all_changes(before.rides, (_, was, now) => {
    now is not none or (was is some(ride) and not outings.has(ride.outing_id))
  })

  call_goes_with_ride = call_outs.all_changes(before.call_outs, (key, _, shout) => {
    shout is not none or not rides.has(key.0)
  })

  kept_nothing_goes_alone = tx.keeps_rule(
    "a ride is only deleted with its outing, and a call with its ride",
    ride_goes_with_outing and call_goes_with_ride,
  )
  proved require kept_nothing_goes_alone

  outings_emptied = outings.all_changes(before.outings, (id, _, outing) => {
    outing is not none
      or (friends.count_under(id) + rides.count_by(it => it.outing, id) == 0
        and parting_names.count_under(id) + tours.count_under(id) == 0)
  })

  rides_emptied = rides.all_changes(before.rides, (id, _, ride) => {
    ride is not none or call_outs.count_under(id) == 0
  })

  kept_emptied =
    tx.keeps_rule("what's deleted leaves no rows behind", outings_emptied and rides_emptied)
  proved require kept_emptied
}

// ## Quotas
// These look only at new rows, so that someone who is over a limit can still play and leave.

pub fn about_quotas(before: State, after: State, edit tx: Tx) {
  within_outing_quota = after.friends.all_changes(before.friends, (key, was, _) => {
    was is not none or after.outing_count(key.1) <= quotas.max_outings
  })

  kept_outing_quota = tx.keeps_rule("nobody is in too many outings", within_outing_quota)
  proved require kept_outing_quota

  within_ride_quota = after.rides.all_changes(before.rides, (_, was, now) => {
    if was is not none { return true }
    outing = after.outings.get((now else return true).outing_id) else return false
    after.hosted_ride_count(outing.host_id) <= quotas.max_hosted_rides
  })

  kept_ride_quota = tx.keeps_rule("no host keeps too many rides", within_ride_quota)
  proved require kept_ride_quota
}
