// A ride, as its parent, its child or an onlooker sees it.
import widgets/dialog
import ../../share/riding { alone_to_win, full_balance, stretch_count }
import ../../src/playing
import ../../src/rides { RideCard }
import ../../src/sight { Sight }
import ./hidden_tab
import ./layout { Shell }
import ./outcome { Outcome }
import ./ride_frame { RideFrame }
import ./ride_header { RideHeader }
import ./scene { Behind, Picture, Scene }
import ./shouting { Bubbles }
import ./trail { Mark, Trail }
import ./turn_panel { TurnPanel }

view RideScreen(id: Text) at "/rides/{id}" in Shell {
  live ride = await Server.playing.ride(id)
  live my_rides = await Server.rides.mine()
  live card = @ride.card
  live seen = @ride.sight
  live prompt = if @card.is_my_turn { "Your turn · " } else { "" }
  live _refreshing = hidden_tab.refreshing(@card.seat is not :onlooker and @card.ending is none)

  <title>"{@prompt}{ride_header.title_of(@card)}"</title>
  <RideFrame ride={@ride}>
    view header() {
      <RideHeader card={@card}>
        if @ride.may_call_off and @seen.ending is none {
          <CallOffButton id={id} is_on_tour={@ride.tour is not none}/>
        }
      </RideHeader>
    }
    view stage() {
      <Scene picture={picture_of(@card, @seen)}>
        if @seen.ending is none {
          <Bubbles heard={@ride.heard} stretch={@seen.steps.size + 1} lingers={true}/>
        }
      </Scene>
      <Trail
        marks={marks_of(@seen)}
        current={if @seen.ending is none { @seen.steps.size } else { none }}
        grip_label="Glimpse"
        has_bumps={@card.seat is :parent}
        has_balance={@card.seat is :child}
      />
    }
    view foot() {
      if @seen.ending is some(ending) {
        next = @my_rides.first_where(other => other.outing_id == @card.outing_id)
        <Outcome ride={@ride} ending={ending} next={next}/>
      } else {
        <TurnPanel card={@card} seen={@seen} heard={@ride.heard}/>
      }
    }
  </RideFrame>
}

fn picture_of(card: RideCard, seen: Sight) -> Picture {
  Picture {
    path: card.path,
    ridden: seen.steps.size,
    behind: who_is_behind(seen),
    bumps: if seen.own is :parent(own) { own.bumps } else { [] },
    last_move: seen.steps.last()?.move,
    balance: if seen.own is :child(own) {
      Int(own.balances.last() else full_balance)
    } else {
      none
    },
    fate: scene.fate_of(seen.ending),
  }
}

// The parent sees where they are now. Everyone else sees them only while the child looks back.
fn who_is_behind(seen: Sight) -> Behind {
  if seen.ending == some(:won) { return :away(alone_to_win) }
  if seen.own is :parent(own) {
    if own.choice == some(:hold) { return :holding }
    return if own.alone == 0 and own.choice is none { :ready } else { :away(own.alone) }
  }

  match seen.steps.last()?.glimpse {
    some(:hold) => :holding
    some(:let_go) => :away(1)
    none => :unseen
  }
}

fn marks_of(seen: Sight) -> List<Mark> {
  List.filled_by(stretch_count, at => Mark {
    bump: if seen.own is :parent(own) { own.bumps.get(at) } else { none },
    move: seen.steps.get(at)?.move,
    grip: seen.steps.get(at)?.glimpse,
    balance: if seen.own is :child(own) { own.balances.get(at).map(it => Int(it)) } else { none },
  })
}

view CallOffButton(id: Str, is_on_tour: Bool) {
  <button
    class="ghost small"
    on.click={
      detail = "It ends for both riders, and can't be picked up again."
        + if is_on_tour {
          " It earns no stars, and still counts as one of the tour's six."
        } else {
          ""
        }
      if await dialog.confirm(
        "Call off this ride?",
        detail: detail,
        accept: "Call it off",
        decline: "Keep riding",
        is_destructive: true,
      ) {
        await Server.rides.call_off(id)
      }
    }
  >
    "Call off"
  </button>
}
