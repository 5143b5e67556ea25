// What's under the picture during a ride: how things stand, and the choice to make next.
import ../../share/riding { full_balance, stretch_count }
import ../../share/shouts { Shouted }
import ../../src/rides { RideCard }
import ../../src/sight { OwnSight, Sight }
import ./choices { ChildChoices, ParentChoices }
import ./meters { AloneMeter, BalanceMeter, BreathMeter }
import ./narration
import ./ride_outlook { RideOutlook }
import ./shouting { Echo, ShoutButtons }

// How long the bicycle takes to cover a stretch.
const rolling_time = 900ms

pub view TurnPanel(card: RideCard, seen: Sight, heard: List<Shouted>) {
  live stretch = seen.steps.size + 1

  <div class="turn">
    <section class="card stack" aria-label="So far">
      <p class="story" role="status">{narration.last_stretch(card, seen)}</p>
      <OwnMeters own={seen.own}/>
      if card.outlook is some(outlook) { <RideOutlook outlook={outlook}/> }
    </section>
    <section class="card stack" aria-label="This stretch">
      <hgroup>
        <h2>{heading(@stretch, seen.own)}</h2>
        <p role="status">{narration.waiting_for(card, seen)}</p>
      </hgroup>
      if card.seat is not :onlooker {
        <ShoutButtons
          id={card.id}
          stretch={@stretch}
          is_parent={card.seat is :parent}
          heard={heard}
        />
        <Echo
          heard={heard}
          stretch={@stretch}
          caller={if card.seat is :parent { card.child } else { card.parent }}
          is_from_parent={card.seat is :child}
        />
        <OwnChoices id={card.id} stretch={@stretch} own={seen.own}/>
      }
    </section>
  </div>
}

fn heading(stretch: Int, own: OwnSight) -> Text {
  place: Text = "Stretch {stretch} of {stretch_count}"
  :parent(parents) = own else return place
  "{place} · {narration.bump_ahead(parents.bumps[stretch - 1])}"
}

view OwnMeters(own: OwnSight) {
  <div class="row">
    if own is :parent(parents) {
      <BreathMeter breath={parents.breath}/><AloneMeter alone={parents.alone}/>
    }
    if own is :child(childs) {
      <BalanceMeter balance={childs.balances.last() else full_balance}/>
    }
  </div>
}

view OwnChoices(id: Str, stretch: Int, own: OwnSight) {
  var arrived_at = stretch
  live is_rolling = @arrived_at != stretch

  task roll {
    restart on stretch

    await sleep(rolling_time)
    @arrived_at = stretch
  }

  if own is :parent(parents) {
    <ParentChoices id={id} stretch={stretch} own={parents} is_rolling={@is_rolling}/>
  }
  if own is :child(childs) {
    <ChildChoices id={id} stretch={stretch} own={childs} is_rolling={@is_rolling}/>
  }
}
