// The twelve stretches side by side, with whatever the viewer may know about each.
import icons { Icon }
import ../../share/riding { Bump, Grip, Move, alone_to_win, stretch_count }

// A part is none if it's hidden from the viewer, or hasn't happened yet.
pub data Mark { bump: Bump? = none, move: Move? = none, grip: Grip? = none, balance: Int? = none }

pub view Trail(
  marks: List<Mark>,
  current: Int?,
  grip_label: Str,
  has_bumps: Bool,
  has_balance: Bool,
) {
  <div class="trail">
    <div class="legend" aria-hidden="true">
      <span>"Stretch"</span>
      if has_bumps { <span>"Bump"</span> }
      <span>"Child"</span>
      <span>{grip_label}</span>
      if has_balance { <span>"Balance"</span> }
    </div>
    <ol aria-label="The path">
      for at, mark in marks key at {
        <li
          data-tip={describe(at, mark)}
          aria-current={if current == some(at) { "step" }}
          class.home-straight={at >= stretch_count - alone_to_win}
        >
          <span class="sr-only">{describe(at, mark)}</span>
          <span class="count" aria-hidden="true">"{at + 1}"</span>
          if has_bumps {
            <span class="ground" aria-hidden="true"><BumpSign bump={mark.bump else :smooth}/></span>
          }
          <span aria-hidden="true">
            if mark.move is some(move) { <MoveIcon move={move}/> }
          </span>
          <span aria-hidden="true">
            if mark.grip is some(grip) {
              <span class="grip grip-{grip.name}"><GripIcon grip={grip}/></span>
            } else if mark.move is not none {
              <span class="unknown">"?"</span>
            }
          </span>
          if has_balance {
            <span class="level" aria-hidden="true">
              if mark.balance is some(balance) { "{balance}" }
            </span>
          }
        </li>
      }
    </ol>
  </div>
}

fn describe(at: Int, mark: Mark) -> Text {
  var parts: List<Text> = ["Stretch {at + 1}"]
  if mark.bump is some(bump) { parts.push(bump.label) }
  if mark.move is some(move) { parts.push(move.past) }
  if mark.grip is some(grip) { parts.push(grip.past) }
  if mark.balance is some(balance) { parts.push("Balance {balance}") }
  parts.join(" · ")
}

// A bump's size, on a mound that's as high as it is bad.
pub view BumpSign(bump: Bump) {
  <span class="bump bump-{bump.name}">
    if bump is not :smooth { "{bump.jolt}" }
  </span>
}

pub view MoveIcon(move: Move) {
  match move {
    :pedal => <Icon name={icons.bike}/>
    :steady => <Icon name={icons.scale}/>
    :look_back => <Icon name={icons.eye}/>
  }
}

pub view GripIcon(grip: Grip) {
  match grip {
    :hold => <Icon name={icons.hand_grab}/>
    :let_go => <Icon name={icons.wind}/>
  }
}
