// The picture of a ride. The bicycle stays in the middle, and the park slides past it.
import ../../share/paths { Path }
import ../../share/riding { Bump, Ending, Move, full_balance }
import ./figures { Cyclist, FallenCyclist, Mist, Parent, Stance }
import ./scenery { Backdrop, Ground }

// `away` has how many stretches it is since they let go.
pub type Behind = unseen | holding | ready | away(Int)

pub type Fate = riding | fallen | triumphant

pub table fate_of(ending: Ending?) -> Fate {
  some(:won)  => :triumphant
  some(:fell) => :fallen
  else        => :riding
}

// All that the picture shows. What the viewer mayn't see is left empty, none or `:unseen`.
pub data Picture {
  path: Path,
  ridden: Int,
  behind: Behind,
  bumps: List<Bump> = [],
  last_move: Move? = none,
  balance: Int? = none,
  fate: Fate = :riding,
}

// The less balance the child has, the wider the bicycle sways. Anyone who mayn't see the balance
// gets the sway of this one, which is gentle and never changes, so it gives nothing away.
const stand_in_balance = 7

pub view Scene(picture: Picture, children: view()) {
  <div class="scene path-{picture.path.name}">
    <svg
      viewBox="-500 -240 1000 280"
      preserveAspectRatio="xMidYMax slice"
      role="img"
      aria-label={describe(picture)}
    >
      <Backdrop path={picture.path} ridden={picture.ridden}/>
      <Ground ridden={picture.ridden} bumps={picture.bumps}/>
      if picture.behind is :unseen {
        <Mist/>
      } else {
        <g class="follower" style.translate="{-distance(picture.behind)}px">
          <Parent stance={stance(picture)} stride={picture.ridden}/>
        </g>
      }
      if picture.fate is :fallen {
        <FallenCyclist/>
      } else {
        <g class="sway sway-{(full_balance - (picture.balance else stand_in_balance)) / 3}">
          <Cyclist ridden={picture.ridden} is_looking_back={picture.last_move == some(:look_back)}/>
        </g>
      }
      if picture.fate is :triumphant { <Confetti/> }
    </svg>
    children()
  </div>
}

// How far behind the bicycle the parent is drawn. They stop short of a phone's edge.
table distance(behind: Behind) -> Int {
  :away(stretches) => 125 + 25 * min(stretches, 4)
  :ready           => 112
  else             => 88
}

fn stance(picture: Picture) -> Stance {
  if picture.fate is :triumphant { return :cheering }
  if picture.behind is :away(_) { :watching } else { :reaching }
}

fn describe(picture: Picture) -> Text {
  child: Str = match picture.fate {
    :fallen => "The child has fallen off"
    :triumphant => "The child rides over the finish line"
    :riding => if picture.last_move == some(:look_back) {
      "The child looks back"
    } else {
      "The child looks ahead"
    }
  }

  parent: Str = match picture.behind {
    :unseen => "out of sight"
    :holding => "holding on"
    :ready => "close behind"
    :away(_) => "standing back"
  }

  "{child}, with the parent {parent}."
}

view Confetti() {
  for piece in 0..40 {
    <rect
      class="confetti"
      x={piece * 173 % 900 - 450}
      y={piece * 67 % 200 - 250}
      width="7"
      height="11"
      fill="hsl({piece * 47} 80% 60%)"
      style.animation-delay="{-piece * 230}ms"
    />
  }
}
