// The replay, where the two riders at last see what the other one knew.
import icons { Icon }
import ../../share/riding { full_balance, max_holds, stretch_count }
import ../../share/shouts { Shouted }
import ../../src/rides { RideCard }
import ../../src/sight { Frame, Replay }
import ./layout { Shell }
import ./meters { AloneMeter, BalanceMeter, BreathMeter }
import ./pairs
import ./replay_story
import ./ride_header { RideHeader }
import ./scene { Picture, Scene }
import ./shouting { Bubbles }
import ./tour_panel { TourPanel }
import ./trail { Mark, Trail }
import ../../src/playing

const time_per_stretch = 3s

view ReplayScreen(id: Text) at "/rides/{id}/replay" in Shell {
  live ride = await Server.playing.ride(id)
  live card = @ride.card

  <title>"Replay · {pairs.of_ride(@card).both()}"</title>
  <div class="ride">
    <RideHeader card={@card}><a class="button small" href="/rides/{id}">"Done"</a></RideHeader>
    if @ride.tour is some(tour) { <TourPanel key={id} ride_id={id} tour={tour}/> }
    if @ride.replay is some(replay) {
      <Player card={@card} replay={replay} heard={@ride.heard}/>
    } else {
      <p class="empty">"The replay is just for the two riders, once their ride is over."</p>
    }
  </div>
}

view Player(card: RideCard, replay: Replay, heard: List<Shouted>) {
  var ridden = 0
  var is_playing = true
  live length = replay.frames.size
  live so_far = replay.frames[..min(@ridden, @length)].map(frame => copy frame)

  task advance {
    run while @is_playing

    while @ridden < @length {
      await sleep(time_per_stretch)
      @ridden += 1
    }

    @is_playing = false
  }

  fn go_to(position: Int) {
    @is_playing = false
    @ridden = position.clamp(0, @length)
  }

  fn play_or_pause() {
    if @ridden == @length { @ridden = 0 }
    @is_playing = not @is_playing
  }

  <div class="card stage">
    <Scene picture={picture_of(card, replay, @so_far)}>
      <Bubbles heard={heard} stretch={@ridden} lingers={false}/>
    </Scene>
    <Trail
      marks={marks_of(replay, @so_far)}
      current={@ridden - 1}
      grip_label="Parent"
      has_bumps={true}
      has_balance={true}
    />
  </div>
  <section class="card player" aria-label="Replay">
    <div class="controls">
      <button
        class="primary icon"
        aria-label={if @is_playing { "Pause" } else { "Play" }}
        on.click={play_or_pause()}
      >
        if @is_playing { <Icon name={icons.pause}/> } else { <Icon name={icons.play}/> }
      </button>
      <button class="ghost icon" aria-label="Previous stretch" on.click={go_to(@ridden - 1)}>
        <Icon name={icons.step_back}/>
      </button>
      <input
        type="range"
        aria-label="Stretch"
        min="0"
        max={@length}
        value={@ridden}
        on.input={go_to(value)}
      />
      <button class="ghost icon" aria-label="Next stretch" on.click={go_to(@ridden + 1)}>
        <Icon name={icons.step_forward}/>
      </button>
    </div>
    <p class="story" role="status">{replay_story.of_stretch(card, @so_far, heard)}</p>
    <Gauges so_far={@so_far}/>
  </section>
  if @ridden == @length { <Summary card={card} replay={replay} heard={heard}/> }
}

view Gauges(so_far: List<Frame>) {
  <div class="gauges">
    <BalanceMeter balance={so_far.last()?.balance else full_balance}/>
    <BreathMeter breath={max_holds - so_far.count(frame => frame.grip is :hold)}/>
    <AloneMeter alone={so_far.last()?.alone else 0}/>
  </div>
}

view Summary(card: RideCard, replay: Replay, heard: List<Shouted>) {
  live frames = replay.frames

  <section class="card summary" aria-label="How it went">
    <h2>{replay_story.last_word(card, replay)}</h2>
    <dl class="stats">
      <div>
        <dt>"Ridden alone"</dt>
        <dd>"{@frames.count(frame => frame.grip is :let_go)} of {@frames.size}"</dd>
      </div>
      <div><dt>"Looks back"</dt><dd>"{@frames.count(frame => frame.move is :look_back)}"</dd></div>
      <div><dt>"White lies"</dt><dd>"{replay_story.white_lies(@frames, heard)}"</dd></div>
    </dl>
  </section>
}

fn picture_of(card: RideCard, replay: Replay, so_far: [Frame]) -> Picture {
  frame = so_far.last()
    else return Picture { path: card.path, ridden: 0, behind: :ready, bumps: replay.bumps }
  Picture {
    path: card.path,
    ridden: so_far.size,
    behind: if frame.grip is :hold { :holding } else { :away(frame.alone) },
    bumps: replay.bumps,
    last_move: frame.move,
    balance: Int(frame.balance),
    fate: if so_far.size == replay.frames.size { scene.fate_of(replay.ending) } else { :riding },
  }
}

fn marks_of(replay: Replay, so_far: [Frame]) -> List<Mark> {
  List.filled_by(stretch_count, at => Mark {
    bump: replay.bumps.get(at),
    move: so_far.get(at)?.move,
    grip: so_far.get(at)?.grip,
    balance: so_far.get(at).map(frame => Int(frame.balance)),
  })
}
