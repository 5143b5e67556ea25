// The park. The ground under the bicycle is at (0, 0), and farther layers slide by more slowly.
import ../../share/paths { Path }
import ../../share/riding { Bump, stretch_count }

const stretch_length = 200

pub view Backdrop(path: Path, ridden: Int) {
  <circle class="sun" cx="330" cy="-165" r="26"/>
  <g class="layer" style.translate="{-ridden * 40}px">
    for i in 0..5 {
      <path
        class="cloud"
        transform="translate({i * 330 - 420} {i * 37 % 40 - 158})"
        d="M0 0a16 16 0 0 1 14-24a22 22 0 0 1 41-5a15 15 0 0 1 17 29z"
      />
      <ellipse class="hill" cx={i * 400 - 480} cy="-30" rx="290" ry={75 + i % 2 * 35}/>
    }
  </g>
  <rect class="grass" x="-700" y="-58" width="1400" height="100"/>
  <g class="layer" style.translate="{-ridden * 120}px">
    for i in 0..14 {
      <g transform="translate({i * 190 + i * 53 % 70 - 560} {i % 3 * 5 - 48})">
        <Landmark path={path} number={i}/>
      </g>
    }
  </g>
}

view Landmark(path: Path, number: Int) {
  match (path, number % 3) {
    (:duck_pond, 1) => <Pond/>
    (:quarry, 0 | 1) => <path
      class="rock"
      transform="scale({1 + number % 2} {1 + number % 2})"
      d="M-30 3l8-24l18-10l20 9l14 25z"
    />
    else => <Tree has_apples={path is :orchard}/>
  }
}

view Tree(has_apples: Bool) {
  <rect class="trunk" x="-5" y="-50" width="10" height="52" rx="3"/>
  <path class="leaves" d="M-24-38a24 24 0 0 1-8-45a33 33 0 0 1 64 0a24 24 0 0 1-8 45z"/>
  if has_apples { <path class="apples" d="M-24-60h0M-6-88h0M8-56h0M22-76h0"/> }
}

view Pond() {
  <ellipse class="water" cy="6" rx="75" ry="12"/>
  for x in [-28, 14] {
    <g transform="translate({x} 5)">
      <path class="beak" d="M10-15l7 2l-7 3z"/>
      <path class="duck" d="M-13-9q7 3 14 1a6 6 0 1 1 8 0q2 9-9 9q-12 0-13-10z"/>
    </g>
  }
}

pub view Ground(ridden: Int, bumps: List<Bump>) {
  <rect class="way" x="-700" y="-20" width="1400" height="34"/>
  <g class="layer stretches" style.translate="{-ridden * stretch_length}px">
    for at in 0..stretch_count {
      <g transform="translate({at * stretch_length + 115} 0)">
        if bumps.get(at) is some(bump) { <BumpShape bump={bump}/> }
        <text class="numeral" y="34">"{at + 1}"</text>
      </g>
    }
    <g transform="translate({stretch_count * stretch_length - 45} 0)"><FinishLine/></g>
  </g>
}

view BumpShape(bump: Bump) {
  match bump {
    :smooth => {}
    :pebbles => <path class="shape-pebbles" d="M-22 2h5M-8-8h3M0 5h6M14-4h5"/>
    :root => <path
      class="shape-root"
      d="M-30-22h22q4 12 18 16t24 20q-14-8-28-10q-4 6-14 9q4-6 3-12q-18-6-25-23z"
    />
    :pothole => <path class="shape-pothole" d="M-34-2l10-9l20-3l24 2l14 9l-9 10l-24 3l-25-3z"/>
  }
}

view FinishLine() {
  <path class="tape" d="M0-20v34"/>
  <path class="pole" d="M0-20v-175"/>
  <path class="flag" d="M0-195h92l-14 17l14 17h-92z"/>
  <text class="flag-text" x="39" y="-172">"Finish"</text>
}
