// Lays out a ride's page, and does all that has to happen there as the ride ends.
import ../../src/playing { RidePage }
import ./tour_panel { TourPanel }

// A second tap may begin half a second after the first, and the finger then has to lift.
const double_tap_time = 700ms

const panel_id = "tour"

// From the top, it has the `header`, any tour's panel, the `stage` with the picture, and the
// `foot`, which has the choices and then the outcome.
pub view RideFrame(ride: RidePage, header: view(), stage: view(), foot: view()) {
  live is_over = ride.card.ending is not none

  // A tour's riders need its Ready next, so the stage goes above the panel, which is then next to
  // the outcome. The style sheet does that, since drawing the panel in another place would make it
  // forget whether to follow the tour to its next ride.
  live is_tour_by_outcome = @is_over and ride.tour?.is_mine == true

  // The outcome takes the choices' place, perhaps under a finger that's about to tap again. So a
  // rider who was at their choices can't tap it until it has settled.
  var was_at_choices = ride.card.seat is not :onlooker and not @is_over
  live is_settling = @is_over and @was_at_choices

  task settle {
    run while @is_settling

    if @is_tour_by_outcome { Window.scroll_to(panel_id) }
    await sleep(double_tap_time)
    @was_at_choices = false
  }

  <div class="ride" class.tour-by-outcome={@is_tour_by_outcome} class.untappable={@is_settling}>
    header()
    if ride.tour is some(tour) {
      <TourPanel key={ride.card.id} id={panel_id} ride_id={ride.card.id} tour={tour}/>
    }
    <div class="card stage">stage()</div>
    foot()
  </div>
}
