// One outing, with its friends and its rides.
import avatar { Avatar }
import browser
import icons { Icon }
import router
import widgets/dialog
import widgets/toasts
import ../../share/names
import ../../src/board
import ../../src/outings { Friend }
import ../../src/rides { RideCard }
import ../../src/tour_cards { TourCard }
import ./bibs { bib, bib_and_name }
import ./layout { Shell }
import ./pairing_form { PairingForm }
import ./ride_lists { PastRides, RidesUnderWay, ToursBetweenRides }
import ./tour_board { TourBoard }
import ./tour_progress { is_between_rides }

view OutingScreen(id: Text) at "/outings/{id}" in Shell {
  var removing: Friend? = none
  live outing = await Server.outings.one(id)
  live all_rides = await Server.rides.in_outing(id)
  live standings = await Server.board.in_outing(id)
  live touring = @standings.filter(it => it.tour.ending is none).map(it => copy it.tour)
  live resting = @touring.filter(tour => tour.is_mine and is_between_rides(tour))
  live under_way = @all_rides.filter(ride => ride.ending is none)
  live past = @all_rides.filter(ride => ride.ending is not none)
  live free = @outing.friends.filter(friend => {
    not @under_way.any(ride => is_on_ride(ride, friend))
      and not @touring.any(tour => is_on_tour(tour, friend))
  })

  <title>{names.shown(@outing.name)}</title>
  <header>
    <hgroup><h1>{names.shown(@outing.name)}</h1><p class="tally">{tally(@past)}</p></hgroup>
  </header>
  <div class="outing">
    <div class="stack">
      if not @resting.is_empty() { <ToursBetweenRides tours={@resting}/> }
      if not @under_way.is_empty() { <RidesUnderWay rides={@under_way} tours={@touring}/> }
      if @outing.is_hosting {
        <PairingForm outing_id={id} free={@free}/>
      } else if @resting.is_empty() and @under_way.all(ride => ride.seat is :onlooker) {
        <p class="empty">
          "Your ride will appear here as soon as the host pairs you with someone."
        </p>
      }
      if not @standings.is_empty() { <TourBoard standings={@standings}/> }
      if not @past.is_empty() {
        <section class="card stack">
          <h2>"Past rides"</h2>
          <PastRides rides={@past}/>
        </section>
      }
    </div>
    <aside class="stack">
      if @outing.code is some(code) { <Invitation outing_id={id} code={code}/> }
      <section class="card stack" aria-label="Friends">
        <h2>"Who's here"</h2>
        <ul class="list friends" tabindex="-1">
          for friend in @outing.friends {
            <FriendRow
              friend={friend}
              may_remove={@outing.is_hosting and not friend.is_host}
              on.remove={@removing = friend}
            />
          }
        </ul>
      </section>
      if @outing.is_hosting { <DeleteButton id={id}/> } else { <LeaveButton id={id}/> }
    </aside>
  </div>
  if @removing is some(friend) {
    <RemovalDialog outing_id={id} friend={friend} on.close={@removing = none}/>
  }
}

fn is_on_ride(ride: RideCard, friend: Friend) -> Bool {
  friend.id == ride.parent.id or friend.id == ride.child.id
}

fn is_on_tour(tour: TourCard, friend: Friend) -> Bool {
  friend.id == tour.first.id or friend.id == tour.second.id
}

// A ride that was called off doesn't count against anyone.
fn tally(past: [RideCard]) -> Text {
  played = past.count(ride => ride.ending != some(:called_off))
  if played == 0 { return "Nobody has finished a ride yet." }
  "{past.count(ride => ride.ending == some(:won))} of {played.with_noun("ride", "rides")} won."
}

view Invitation(outing_id: Str, code: Str) {
  <section class="card stack" aria-label="Invitation">
    <hgroup><h2>"Invite friends"</h2><p>"Read out this code, or send them the link."</p></hgroup>
    <p class="invite-code">{code}</p>
    <div class="row">
      <button
        on.click={
          if await Clipboard.write("{window.origin}/join/{code}") {
            toasts.show("The link is ready to paste.", kind: :success)
          } else {
            toasts.show("The link couldn't be copied. Give them the code instead.", kind: :error)
          }
        }
      >
        <Icon name={icons.link}/>
        "Copy the link"
      </button>
      <NewCodeButton outing_id={outing_id}/>
    </div>
  </section>
}

view NewCodeButton(outing_id: Str) {
  <button
    class="ghost"
    on.click={
      detail = "The old code and its link stop working. Everyone who has joined stays."
      if await dialog.confirm("Get a new code?", detail: detail, accept: "Change the code") {
        await Server.outings.change_code(outing_id)
      }
    }
  >
    <Icon name={icons.refresh_cw}/>
    "Get a new code"
  </button>
}

view FriendRow(friend: Friend, may_remove: Bool, on.remove) {
  <li>
    <span class="bib">{bib(friend)}</span>
    <Avatar name={friend.name}/>
    <div class="name">{names.shown(friend.name)}</div>
    <span class="badges">
      if friend.is_you { <span class="badge you">"You"</span> }
      if friend.is_host { <span class="badge primary">"Host"</span> }
    </span>
    if may_remove {
      <button
        class="ghost icon small"
        aria-label="Remove {bib_and_name(friend)}"
        on.click={on.remove()}
      >
        <Icon name={icons.x}/>
      </button>
    }
  </li>
}

// This isn't `dialog.confirm`, whose question would go with the friend's row if they left
// meanwhile.
view RemovalDialog(outing_id: Str, friend: Friend, on.close) {
  <dialog.AlertDialog aria-label="Remove {bib_and_name(friend)}?" on.close={on.close()}>
    <h2>"Remove {bib_and_name(friend)}?"</h2>
    <p>
      "Any ride that they're on is called off, any tour is stopped, and the outing gets a new code."
    </p>
    <footer>
      <button autofocus on.click={on.close()}>"Cancel"</button>
      <button
        class="danger"
        on.click={
          await Server.outings.remove_friend(outing_id, friend.id)
          await on.close()
        }
      >
        "Remove"
      </button>
    </footer>
  </dialog.AlertDialog>
}

view LeaveButton(id: Str) {
  <button
    class="ghost"
    on.click={
      detail = "Any ride that you're on is called off, and any tour is stopped. You'll need the code to come back."
      if await dialog.confirm(
        "Leave this outing?",
        detail: detail,
        accept: "Leave",
        is_destructive: true,
      ) {
        await Server.outings.leave(id)
        router.replace("/")
      }
    }
  >
    "Leave the outing"
  </button>
}

view DeleteButton(id: Str) {
  <button
    class="ghost"
    on.click={
      detail = "All of its rides, replays and tours go too, for everyone."
      if await dialog.confirm(
        "Delete this outing?",
        detail: detail,
        accept: "Delete",
        is_destructive: true,
      ) {
        await Server.outings.delete(id)
        router.replace("/")
      }
    }
  >
    "Delete the outing"
  </button>
}
