// Calling out to the other rider.
import ../../share/shouts { Shout, Shouted }
import ../../src/playing

// What the parent, or else the child, called out on this stretch.
pub fn on_stretch(heard: [Shouted], stretch: Int, is_parent: Bool) -> Shout? {
  heard.first_where(it => it.stretch == stretch and it.shout.is_parents == is_parent)?.shout
}

pub view ShoutButtons(id: Str, stretch: Int, is_parent: Bool, heard: List<Shouted>) {
  live said = on_stretch(heard, stretch, is_parent)

  <div class="shouts" role="group" aria-label="Call out">
    <span class="muted">"Call out"</span>
    for shout in Shout.all if shout.is_parents == is_parent {
      <button
        class="small"
        aria-pressed={@said == some(shout)}
        aria-disabled={@said is not none}
        on.click={if @said is none { await Server.playing.call_out(id, stretch, shout) }}
      >
        {shout.words}
      </button>
    }
  </div>
}

// Speech bubbles, to go over the picture. A call lingers for one more stretch, since the other
// rider's choice may have ended its own straight away.
pub view Bubbles(heard: List<Shouted>, stretch: Int, lingers: Bool) {
  <div class="bubbles" aria-live="polite">
    for is_parent in [true, false] {
      fresh = on_stretch(heard, stretch, is_parent)
      earlier = if lingers { on_stretch(heard, stretch - 1, is_parent) } else { none }
      shout = fresh else earlier else continue
      <p
        key={shout}
        class={if is_parent { "bubble from-parent" } else { "bubble from-child" }}
        class.fading={fresh is none}
      >
        {shout.words}
      </p>
    }
  </div>
}
