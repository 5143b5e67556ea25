// The buttons by which each player seals their choice for a stretch.
import icons { Icon }
import widgets/dialog
import ../../share/riding {
  Bump, Grip, Move, alone_to_win, look_cost, steadying_gain, stretch_count,
}
import ../../src/playing
import ../../src/sight { ChildSight, ParentSight }
import ./trail { GripIcon, MoveIcon }

// `stretch` counts from 1. `is_rolling` holds the buttons while the bicycle moves, so that the
// second half of a double click can't choose for the next stretch.
pub view ParentChoices(id: Str, stretch: Int, own: ParentSight, is_rolling: Bool) {
  live bump = own.bumps.get(stretch - 1) else :smooth
  live is_home_straight = stretch > stretch_count - alone_to_win

  fn choose(grip: Grip) {
    // The ride may move on while the question is open.
    seen_stretch = stretch
    if grip is :hold and @is_home_straight {
      detail = "You can only win if the last three stretches are ridden alone."
      if not await dialog.confirm(
        "Hold on, and give up the win?",
        detail: detail,
        accept: "Hold on anyway",
      ) {
        return
      }
    }

    await Server.playing.choose_grip(id, seen_stretch, grip)
  }

  <div class="choices">
    for grip in Grip.all {
      is_winded = grip is :hold and own.breath == 0 and own.choice != some(:hold)
      <Choice
        label={grip.label}
        hint={
          if is_winded {
            "You're out of breath."
          } else {
            grip_hint(grip, @bump, @is_home_straight)
          }
        }
        is_chosen={own.choice == some(grip)}
        is_open={own.choice is none and not is_rolling and not is_winded}
        on.choose={await choose(grip)}
      >
        <GripIcon grip={grip}/>
      </Choice>
    }
  </div>
}

table grip_hint(grip: Grip, bump: Bump, is_home_straight: Bool) -> Text {
  :hold   | _       | true => "Resets the count, too late to win."
  :hold   | :smooth | _    => "Takes a breath and resets the count, with no bump to stop."
  :hold   | _       | _    => "Stops the bump. Takes a breath and resets the count."
  :let_go | :smooth | _    => "One more stretch alone, on smooth ground."
  :let_go | _       | _    => "One more stretch alone, with a jolt of {bump.jolt}."
}

pub view ChildChoices(id: Str, stretch: Int, own: ChildSight, is_rolling: Bool) {
  <div class="choices">
    for move in Move.all {
      <Choice
        label={move.label}
        hint={move_hint(move)}
        is_chosen={own.choice == some(move)}
        is_open={own.choice is none and not is_rolling}
        on.choose={await Server.playing.choose_move(id, stretch, move)}
      >
        <MoveIcon move={move}/>
      </Choice>
    }
  </div>
}

pub table move_hint(move: Move) -> Text {
  :pedal     => "Ride through. A jolt costs just its size."
  :steady    => "Win back {steadying_gain} if all is calm, but a jolt costs double."
  :look_back => "See the truth. Costs {look_cost} balance, on top of any jolt."
}

// This isn't `disabled`, which would take the keyboard's focus away on every stretch.
view Choice(label: Str, hint: Str, is_chosen: Bool, is_open: Bool, on.choose, children: view()) {
  <button
    class="plain choice"
    aria-label={label}
    aria-description={hint}
    aria-pressed={is_chosen}
    aria-disabled={not is_open}
    on.click={if is_open { await on.choose() }}
  >
    <span class="picture">
      if is_chosen { <Icon name={icons.lock}/> } else { children() }
    </span>
    <strong>{label}</strong>
    <small>{hint}</small>
  </button>
}
