// The rules, as a newcomer needs them.
import icons { Icon }
import widgets/dialog
import ../../share/awards { Award, last_starred_stretch }
import ../../share/riding { Bump, Grip, Move, full_balance }
import ./choices { move_hint }
import ./ride_stars { AwardList }
import ./trail { BumpSign, GripIcon, MoveIcon }

pub view Rules() {
  <div class="rules">
    <section>
      <h3>"Win together"</h3>
      <p>
        "The path has twelve stretches. On each, you both choose in secret, and then the bicycle rolls on."
      </p>
      <p>
        "You win by finishing upright, with "
        <strong>"the last three stretches ridden alone."</strong>
        " Any hold resets that count."
      </p>
      <p>"You can call out to each other, and you needn't tell the truth. The replay will."</p>
    </section>
    <section>
      <h3>"The parent"</h3>
      <p>"Only you see the bumps, and how hard each one jolts."</p>
      <p class="bumps">
        for bump in Bump.all if bump is not :smooth {
          <span><BumpSign bump={bump}/>{bump.label}</span>
        }
      </p>
      <ul>
        for grip in Grip.all {
          <li>
            <GripIcon grip={grip}/><span><strong>"{grip.label}. "</strong>{grip_rule(grip)}</span>
          </li>
        }
      </ul>
    </section>
    <section>
      <h3>"The child"</h3>
      <p>
        "Only you see your balance. It starts at {full_balance}, and you fall at 0. A jolt may be a bump or just your own wobble, which no hand can stop."
      </p>
      <ul>
        for move in Move.all {
          <li>
            <MoveIcon move={move}/><span><strong>"{move.label}. "</strong>{move_hint(move)}</span>
          </li>
        }
      </ul>
    </section>
    <section>
      <h3>"Stars"</h3>
      <p>"A ride that's won earns up to five stars, and any other earns none."</p>
      <AwardList awards={Award.all}/>
      <p>"Only a look back on stretches 1 to {last_starred_stretch} earns a star."</p>
    </section>
    <section>
      <h3>"Tours"</h3>
      <p>
        "The host can send a pair on a tour of six rides, two on each path. You swap seats every time, and the next ride starts once you're both ready."
      </p>
      <p>
        "A ride that's lost or called off is spent, and the tour goes on. Finish all six, and your stars earn a place on the outing's board. A tour that's stopped gets no place."
      </p>
    </section>
  </div>
}

table grip_rule(grip: Grip) -> Str {
  :hold   => "The bump costs nothing, but you only have breath for five holds."
  :let_go => "The child feels the bump, and rides one more stretch alone."
}

pub view RulesButton() {
  var is_open = false

  <button class="ghost small" aria-label="How to play" on.click={@is_open = true}>
    <Icon name={icons.circle_question_mark}/>
    <span class="wide-only">"How to play"</span>
  </button>
  if @is_open {
    <dialog.Dialog class="rules-dialog" aria-label="How to play" on.close={@is_open = false}>
      <header class="row">
        <h2>"How to play"</h2>
        <button class="end" on.click={@is_open = false}>"Got it"</button>
      </header>
      <Rules/>
    </dialog.Dialog>
  }
}
