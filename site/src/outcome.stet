// How a ride ended, and where to go from there.
import icons { Icon }
import router
import ../../share/riding { Ending }
import ../../src/playing { RidePage }
import ../../src/rides { RideCard }
import ./narration
import ./ride_stars { RideStars }

// `next` is the ride that the viewer has since been paired for, if any.
pub view Outcome(ride: RidePage, ending: Ending, next: RideCard?) {
  live card = ride.card
  live words = narration.ending(@card, ending)
  live is_tour_going_on = ride.tour is some(tour) and tour.ending is none

  <section class="card outcome" class.won={ending is :won} role="status">
    <hgroup><h2>{@words.0}</h2><p>{@words.1}</p></hgroup>
    <div class="row">
      if ride.replay is not none {
        <a class="button primary" href="/rides/{@card.id}/replay">
          <Icon name={icons.play}/>"Watch the replay"
        </a>
      }
      if next is some(other) {
        <a class="button" href="/rides/{other.id}">"Go to your next ride"</a>
      } else if ride.may_pair and not @is_tour_going_on {
        <button
          on.click={
            id = await Server.rides.pair(
              @card.outing_id, @card.child.id, @card.parent.id, @card.path,
            )
            router.push("/rides/{id}")
          }
        >
          "Swap places and ride again"
        </button>
      } else {
        <a class="button" href="/outings/{@card.outing_id}">"Back to the outing"</a>
      }
    </div>
    if @card.stars is some(stars) { <RideStars stars={stars} awards={ride.awards}/> }
  </section>
}
