// An outing's tours, in the order that the server ranks them, so no column can be sorted.
import fields
import icons { Icon }
import extra/data_table
import ../../src/board { Standing }
import ../../src/tour_cards { TourCard }
import ./pairs
import ./ride_stars
import ./tour_panel { StopButton }

data Row { at: Int, id: Text, place: Text, riders: Text, total: Int }

Row is fields.Fields

fn row_of(at: Int, standing: Standing) -> Row {
  tour = standing.tour
  place: Text = match (standing.place, tour.ending) {
    (some(number), _) => "{number}"
    (none, none) => "Under way"
    else => "Stopped"
  }

  Row { at, id: tour.id, place, riders: pairs.of_tour(tour).both(), total: tour.stars }
}

pub view TourBoard(standings: List<Standing>) {
  live columns = [
    data_table.column("riders", "Riders", sortable: false),
    data_table.column("place", "Place", sortable: false),
    data_table.column("rides", "Rides", sortable: false, has_data: false),
    data_table.column("total", "Total", sortable: false, numeric: true),
  ]
  live rows = List.filled_by(standings.size, at => row_of(at, standings[at]))
  live table = data_table.table(@rows, row => row.id, @columns)

  <section class="card stack board">
    <h2>"The board"</h2>
    <data_table.Table table={@table} label="The board">
      view cell(row, field) {
        tour = standings.get(row.at)?.tour else return
        match field {
          "riders" => <div class="pair">
            <span class="riders">{row.riders}</span>
            if tour.may_stop {
              <StopButton tour={tour} aria-label="Stop the tour of {row.riders}"/>
            }
          </div>
          "rides" => <RideLinks tour={tour}/>
          "total" => <strong class="total">{ride_stars.in_words(row.total)}</strong>
          else => <span class="place">{row.place}</span>
        }
      }
    </data_table.Table>
    if @table.page_count > 1 { <data_table.Footer table={@table}/> }
  </section>
}

view RideLinks(tour: TourCard) {
  <span class="ride-links">
    for at, ride in tour.rides {
      if ride.stars is some(stars) {
        <a
          href="/rides/{ride.id}"
          class.starred={stars > 0}
          aria-label="Ride {at + 1}, {ride_stars.in_words(stars)}"
        >
          "{stars}"
        </a>
      } else {
        <a href="/rides/{ride.id}" aria-label="Ride {at + 1}, under way">
          <Icon name={icons.bike}/>
        </a>
      }
    }
  </span>
}
