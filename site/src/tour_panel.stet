// What a ride's page and its replay show of its tour, and how its riders go on.
import router
import widgets/dialog
import ../../share/itinerary { LaterRide }
import ../../src/tour_cards { TourCard }
import ../../src/tours
import ./hidden_tab
import ./pairs
import ./tour_progress { is_between_rides, latest_ride }
import ./tour_words

pub view TourPanel(ride_id: Str, tour: TourCard, ...section) {
  // Someone who opens an earlier ride has come to look at it, and is left there.
  var began_as_latest = latest_ride(tour).id == ride_id
  live latest_id = latest_ride(tour).id
  live is_latest = @latest_id == ride_id
  live _refreshing = hidden_tab.refreshing(tour.is_mine and @is_latest and is_between_rides(tour))

  task go_to_next_ride {
    run while tour.is_mine and @began_as_latest and not @is_latest

    router.push("/rides/{@latest_id}")
  }

  <section class="tour" class.card={is_between_rides(tour)} aria-label="Tour" ...>
    <hgroup>
      <h2>{tour_words.progress(tour, ride_id)}</h2>
      <p role="status">
        match tour.ending {
          some(:finished(_)) => "The tour is finished."
          some(:stopped) => "The tour was stopped."
          none => if @is_latest and is_between_rides(tour) { {tour_words.who_is_ready(tour)} }
        }
      </p>
    </hgroup>
    <div class="row">
      if tour.ending is not none {
        <a class="button" href="/outings/{tour.outing_id}">"See the board"</a>
      } else if not @is_latest {
        <a class="button" href="/rides/{@latest_id}">"Go to ride {tour.rides.size}"</a>
      } else if tour.is_mine and is_between_rides(tour) {
        <ReadyButton tour={tour}/>
      }
      if tour.may_stop { <StopButton tour={tour}/> }
    </div>
  </section>
}

view ReadyButton(tour: TourCard) {
  <button
    class="primary"
    disabled={tour.is_ready}
    on.click={
      number = LaterRide.of(tour.rides.size + 1) else panic("a tour ends with its sixth ride")
      await Server.tours.ready(tour.outing_id, tour.id, number)
    }
  >
    "Ready for the next ride"
  </button>
}

pub view StopButton(tour: TourCard, ...button) {
  <button
    class="small"
    on.click={
      detail = "Any ride of it that's under way is called off. It keeps its stars, but gets no place and can't be picked up again."
      if await dialog.confirm(
        "Stop the tour of {pairs.of_tour(tour).both()}?",
        detail: detail,
        accept: "Stop it",
        decline: "Keep going",
        is_destructive: true,
      ) {
        await Server.tours.stop(tour.outing_id, tour.id)
      }
    }
    ...
  >
    "Stop the tour"
  </button>
}
