// A ride, as its parent, its child or an onlooker sees it.
import icons { Icon }
import router
import tab
import widgets/dialog
import ../../share/riding { Ending, alone_to_win, full_balance, stretch_count }
import ../../src/playing { RidePage }
import ../../src/rides { RideCard }
import ../../src/sight { Sight }
import ./choices { ChildChoices, ParentChoices }
import ./layout { Shell }
import ./meters { AloneMeter, BalanceMeter, BreathMeter }
import ./narration
import ./ride_header { RideHeader }
import ./ride_stars { RideStars }
import ./scene { Behind, Picture, Scene }
import ./shouting { Bubbles }
import ./tour_panel { TourPanel }
import ./trail { Mark, Trail }
import ./turn_panel { TurnPanel }

// A second tap may begin half a second after the first, and the finger then has to lift.
const double_tap_time = 700ms

view RideScreen(id: Text) at "/rides/{id}" in Shell {
  live ride = await Server.playing.ride(id)
  live my_rides = await Server.rides.mine()
  live card = @ride.card
  live seen = @ride.sight
  live prompt = if @card.is_my_turn { "Your turn · " } else { "" }
  live is_my_tour_ride_over = @ride.tour?.is_mine == true and @seen.ending is not none
  var was_riding = @card.seat is not :onlooker and @seen.ending is none
  live has_just_ended = @was_riding and @seen.ending is not none

  // The ending takes the choices' place, perhaps under a finger that's about to tap again.
  task show_ending {
    run while @has_just_ended

    if @is_my_tour_ride_over { Window.scroll_to(tour_panel.panel_id) }
    await sleep(double_tap_time)
    @was_riding = false
  }

  // A hidden tab doesn't follow changes, but that's when a rider is watching its title.
  task keep_title_fresh {
    run while not tab.visible and @card.seat is not :onlooker and @card.ending is none

    loop {
      await sleep(10s)
      Server.refresh()
    }
  }

  <title>"{@prompt}{ride_header.title_of(@card)}"</title>
  <div
    class="ride"
    class.tour-by-outcome={@is_my_tour_ride_over}
    class.untappable={@has_just_ended}
  >
    <RideHeader card={@card}>
      if @ride.may_call_off and @seen.ending is none {
        <CallOffButton id={id} is_on_tour={@ride.tour is not none}/>
      }
    </RideHeader>
    if @ride.tour is some(tour) { <TourPanel key={id} ride_id={id} tour={tour}/> }
    <div class="card stage">
      <Scene picture={picture_of(@card, @seen)}>
        if @seen.ending is none {
          <Bubbles heard={@ride.heard} stretch={@seen.steps.size + 1} lingers={true}/>
        }
      </Scene>
      <Trail
        marks={marks_of(@seen)}
        current={if @seen.ending is none { @seen.steps.size } else { none }}
        grip_label="Glimpse"
        has_bumps={@card.seat is :parent}
        has_balance={@card.seat is :child}
      />
    </div>
    if @seen.ending is some(ending) {
      next = @my_rides.first_where(other => other.outing_id == @card.outing_id)
      <Outcome ride={@ride} ending={ending} next={next}/>
    } else {
      <TurnPanel card={@card} seen={@seen} heard={@ride.heard}/>
    }
  </div>
}

fn picture_of(card: RideCard, seen: Sight) -> Picture {
  Picture {
    path: card.path,
    ridden: seen.steps.size,
    behind: who_is_behind(seen),
    bumps: if seen.own is :parent(own) { own.bumps } else { [] },
    last_move: seen.steps.last()?.move,
    balance: if seen.own is :child(own) {
      Int(own.balances.last() else full_balance)
    } else {
      none
    },
    fate: scene.fate_of(seen.ending),
  }
}

// The parent sees where they are now. Everyone else sees them only while the child looks back.
fn who_is_behind(seen: Sight) -> Behind {
  if seen.ending == some(:won) { return :away(alone_to_win) }
  if seen.own is :parent(own) {
    if own.choice == some(:hold) { return :holding }
    return if own.alone == 0 and own.choice is none { :ready } else { :away(own.alone) }
  }

  match seen.steps.last()?.glimpse {
    some(:hold) => :holding
    some(:let_go) => :away(1)
    none => :unseen
  }
}

fn marks_of(seen: Sight) -> List<Mark> {
  List.filled_by(stretch_count, at => Mark {
    bump: if seen.own is :parent(own) { own.bumps.get(at) } else { none },
    move: seen.steps.get(at)?.move,
    grip: seen.steps.get(at)?.glimpse,
    balance: if seen.own is :child(own) { own.balances.get(at).map(it => Int(it)) } else { none },
  })
}

fn is_touring(ride: RidePage) -> Bool { ride.tour is some(tour) and tour.ending is none }

// `next` is the ride that the viewer has since been paired for, if any.
view Outcome(ride: RidePage, ending: Ending, next: RideCard?) {
  live card = ride.card
  live words = narration.ending(@card, ending)

  <section class="card outcome" class.won={ending is :won} role="status">
    <hgroup><h2>{@words.0}</h2><p>{@words.1}</p></hgroup>
    <div class="row">
      if ride.replay is not none {
        <a class="button primary" href="/rides/{@card.id}/replay">
          <Icon name={icons.play}/>"Watch the replay"
        </a>
      }
      if next is some(other) {
        <a class="button" href="/rides/{other.id}">"Go to your next ride"</a>
      } else if ride.may_pair and not is_touring(ride) {
        <button
          on.click={
            id = await Server.rides.pair(
              @card.outing_id, @card.child.id, @card.parent.id, @card.path,
            )
            router.push("/rides/{id}")
          }
        >
          "Swap places and ride again"
        </button>
      } else {
        <a class="button" href="/outings/{@card.outing_id}">"Back to the outing"</a>
      }
    </div>
    if @card.stars is some(stars) { <RideStars stars={stars} awards={ride.awards}/> }
  </section>
}

view CallOffButton(id: Str, is_on_tour: Bool) {
  <button
    class="ghost small"
    on.click={
      detail = "It ends for both riders, and can't be picked up again."
        + if is_on_tour {
          " It earns no stars, and still counts as one of the tour's six."
        } else {
          ""
        }
      if await dialog.confirm(
        "Call off this ride?",
        detail: detail,
        accept: "Call it off",
        decline: "Keep riding",
        is_destructive: true,
      ) {
        await Server.rides.call_off(id)
      }
    }
  >
    "Call off"
  </button>
}
