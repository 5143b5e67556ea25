// The figures that a player keeps an eye on.
import ../../share/riding { alone_to_win, full_balance, max_holds }

pub view BalanceMeter(balance: Int) {
  <Meter
    label="Balance"
    figure="{balance} of {full_balance}"
    filled={balance}
    size={full_balance}
    tone={if balance <= 3 { :danger } else { :balance }}
  />
}

pub view BreathMeter(breath: Int) {
  <Meter
    label="Breath"
    figure="{breath.with_noun("hold", "holds")} left"
    filled={breath}
    size={max_holds}
    tone={:holding}
  />
}

pub view AloneMeter(alone: Int) {
  <Meter
    label="Ridden alone"
    figure="{alone} in a row"
    filled={alone}
    size={alone_to_win}
    tone={:alone}
  />
}

type Tone = balance | danger | holding | alone

view Meter(label: Str, figure: Str, filled: Int, size: Int, tone: Tone) {
  <div class="gauge tone-{tone.name}">
    <p><span>"{label}: "</span><strong>{figure}</strong></p>
    <div class="pips" aria-hidden="true">
      for pip in 0..size { <span class.filled={pip < filled}></span> }
    </div>
  </div>
}
