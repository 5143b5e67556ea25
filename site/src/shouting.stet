// Calling out to the other rider.
import ../../share/names
import ../../share/shouts { Shout, Shouted }
import ../../src/playing
import ../../src/rides { Rider }

// What the parent, or else the child, called out on this stretch.
pub fn on_stretch(heard: [Shouted], stretch: Int, is_parent: Bool) -> Shout? {
  heard.first_where(it => it.stretch == stretch and it.shout.is_parents == is_parent)?.shout
}

pub view ShoutButtons(id: Str, stretch: Int, is_parent: Bool, heard: List<Shouted>) {
  live said = on_stretch(heard, stretch, is_parent)

  <div class="shouts" role="group" aria-label="Call out">
    <span class="muted">"Call out"</span>
    for shout in Shout.all if shout.is_parents == is_parent {
      <button
        class="small"
        aria-pressed={@said == some(shout)}
        aria-disabled={@said is not none}
        on.click={if @said is none { await Server.playing.call_out(id, stretch, shout) }}
      >
        {shout.words}
      </button>
    }
  </div>
}

// The call that's in the parent's bubble, or else the child's. It lingers for one more stretch,
// since the other rider's choice may have ended its own straight away.
fn in_the_air(heard: [Shouted], stretch: Int, is_parent: Bool, lingers: Bool) -> Shouted? {
  if on_stretch(heard, stretch, is_parent) is some(shout) { return Shouted { stretch, shout } }
  if not lingers { return none }
  Shouted { stretch: stretch - 1, shout: try on_stretch(heard, stretch - 1, is_parent) }
}

// Speech bubbles, to go over the picture.
pub view Bubbles(heard: List<Shouted>, stretch: Int, lingers: Bool) {
  <div class="bubbles" aria-live="polite">
    for is_parent in [true, false] {
      call = in_the_air(heard, stretch, is_parent, lingers) else continue
      <p
        key={call.stretch}
        class={if is_parent { "bubble from-parent" } else { "bubble from-child" }}
        class.lingering={call.stretch < stretch}
      >
        {call.shout.words}
      </p>
    }
  </div>
}

// The other rider's call again, for a rider who has scrolled past the picture. Its room is kept
// while there's no call, so that one moves nothing. A screen reader is told by the bubble.
pub view Echo(heard: List<Shouted>, stretch: Int, caller: Rider, is_from_parent: Bool) {
  <div class="echo">
    if in_the_air(heard, stretch, is_from_parent, true) is some(call) {
      <p key={call.stretch} class.lingering={call.stretch < stretch} aria-hidden="true">
        <span class="caller">"{names.shown(caller.name)}: "</span>
        <strong>{call.shout.words}</strong>
      </p>
    }
  </div>
}
