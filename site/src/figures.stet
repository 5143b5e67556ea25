// The people in the picture. Each stands on the ground at (0, 0), and faces right.

pub view Cyclist(ridden: Int, is_looking_back: Bool) {
  <ellipse class="shadow" cy="1" rx="58" ry="4"/>

  // A new key starts the legs' animation again on each stretch.
  <path key={ridden} class="leg far pedalling" d="M-14-60L2-42L-10-20h8"/>
  <Bicycle ridden={ridden}/>
  <path key={ridden} class="leg pedalling" d="M-14-60L10-52L4-28h8"/>
  <path class="jumper" d="M-14-66L-5-90"/>
  <path class="sleeve" d="M-4-90L8-77L21-73"/>
  <g transform="translate(0 -112) scale({if is_looking_back { -1 } else { 1 }} 1)"><ChildHead/></g>
}

pub view FallenCyclist() {
  <g transform="translate(62 4) scale(1 .32) skewX(-25)"><Bicycle ridden={0}/></g>
  <path class="leg" d="M-20-6L0-20L14-3l6-6"/>
  <path class="jumper" d="M-22-10L-22-36"/>
  <path class="sleeve" d="M-22-36L-10-26L0-24"/>
  <g transform="translate(-20 -58) rotate(12)"><ChildHead/></g>
  <text class="stars" x="-20" y="-84">"✦ ✶ ✦"</text>
}

view ChildHead() {
  <circle class="skin" r="14"/>
  <path class="helmet" d="M-16 0a16 17 0 0 1 31-7l7 3z"/>
  <circle class="eye" cx="7" cy="2" r="1.8"/>
  <path class="mouth" d="M4 8q3 2 6 0"/>
}

view Bicycle(ridden: Int) {
  for x in [-34, 34] {
    <g transform="translate({x} -22)">
      <path
        class="spokes"
        style.rotate="{ridden * 500}deg"
        d="M-20 0h40M-10-17l20 34M-10 17l20-34"
      />
      <circle class="tyre" r="20"/>
    </g>
  }
  <path class="tubes" d="M-34-22H-4L23-54H-13zM-4-22L-15-58M34-22L19-70"/>
  <path class="fittings" d="M-25-58h17M19-71l7-3"/>
}

pub type Stance = reaching | watching | cheering

// A new `stride` makes them run for a moment.
pub view Parent(stance: Stance, stride: Int) {
  <ellipse class="shadow" cy="1" rx="32" ry="4"/>
  if stance is :reaching {
    <path key={stride} class="trousers far running" d="M0-68L-10-36L-32-14l6 10"/>
    <path key={stride} class="trousers running" d="M0-68L20-40L14-5h10"/>
    <path class="coat" d="M0-72L24-108"/>
    <path class="arm" d="M26-108L42-80L60-63"/>
    <circle class="skin" cx="63" cy="-60" r="6"/>
    <g transform="translate(40 -132) rotate(14)"><ParentHead/></g>
  } else {
    <path key={stride} class="trousers far running" d="M0-70L-8-5h10"/>
    <path key={stride} class="trousers running" d="M0-70L9-5h10"/>
    if stance is :cheering { <path class="arm far" d="M-2-118L-22-140L-26-168"/> }
    <path class="coat" d="M0-74V-116"/>
    if stance is :cheering {
      <path class="arm" d="M4-118L28-138L34-166"/>
    } else {
      <path class="arm" d="M2-116L18-96L38-108"/>
      <circle class="skin" cx="41" cy="-111" r="6"/>
    }
    <g transform="translate(3 -145)"><ParentHead/></g>
  }
}

view ParentHead() {
  <circle class="skin" r="15"/>
  <path class="hair" d="M-14 8a16 17 0 1 1 28-15q-12 3-18-2q-1 12-10 17z"/>
  <circle class="eye" cx="8" cy="0" r="1.8"/>
  <path class="mouth" d="M4 7q4 2 7 0"/>
}

// Hides the place where the parent may or may not be.
pub view Mist() {
  <g class="mist">
    <path d="M-70-8h-130a38 38 0 0 1-22-68a44 44 0 0 1 40-62a46 46 0 0 1 84-6a38 38 0 0 1 36 54a42 42 0 0 1-8 82z"/>
    <text x="-140" y="-58">"?"</text>
  </g>
}
