// Rides as they're listed: a card for each that's under way or that a tour is waiting for, and a
// table of those that are over.
import fields
import icons { Icon }
import extra/data_table
import widgets/relative_time { RelativeTime }
import ../../share/names
import ../../share/riding { stretch_count }
import ../../src/rides { RideCard }
import ../../src/tour_cards { TourCard }
import ./pairs
import ./ride_outlook { MostStars }
import ./tour_progress { latest_ride }
import ./tour_words

// `tours` are those that are under way.
pub view RidesUnderWay(rides: List<RideCard>, tours: List<TourCard>, names_outing: Bool = false) {
  <ul class="rides">
    for ride in rides.sorted_by(it => it.seat is :onlooker) {
      pair = pairs.of_ride(ride)
      is_mine = ride.seat is not :onlooker
      <li class="card" class.mine={is_mine}>
        <div class="who">
          <strong>{pair.teaching()}</strong>
          <small>
            if names_outing { "{names.shown(ride.outing_name)} · " }
            "{ride.path.label} · Stretch {ride.ridden + 1} of {stretch_count}"
          </small>
          if tours.first_where(it => latest_ride(it).id == ride.id) is some(tour) {
            <small>{tour_words.progress(tour, ride.id)}</small>
          }
        </div>
        if ride.outlook is some(outlook) { <MostStars outlook={outlook}/> }
        if ride.is_my_turn { <span class="badge warning">"Your turn"</span> }
        if is_mine {
          <a class="button primary" href="/rides/{ride.id}">"Ride as the {ride.seat.name}"</a>
        } else {
          <a class="button" href="/rides/{ride.id}" aria-label="Watch {pair.both()}">"Watch"</a>
        }
        <div class="track" aria-hidden="true">
          <span style.width="{ride.ridden * 100 / stretch_count}%"><Icon name={icons.bike}/></span>
        </div>
      </li>
    }
  </ul>
}

// The viewer's own tours, whose latest rides are over.
pub view ToursBetweenRides(tours: List<TourCard>, names_outing: Bool = false) {
  <ul class="rides">
    for tour in tours {
      latest_id = latest_ride(tour).id
      <li class="card mine">
        <div class="who">
          <strong>"{pairs.of_tour(tour).both()} are on a tour"</strong>
          <small>
            if names_outing { "{names.shown(tour.outing_name)} · " }
            {tour_words.progress(tour, latest_id)}
          </small>
          <small>{tour_words.who_is_ready(tour)}</small>
        </div>
        <a class="button primary" href="/rides/{latest_id}">"Go to your tour"</a>
      </li>
    }
  </ul>
}

data PastRide {
  id: Text,
  parent: Text,
  child: Text,
  path: Text,
  result: Text,
  stars: Int?,
  started: Moment,
}

PastRide is fields.Fields

fn past_ride(ride: RideCard) -> PastRide {
  PastRide {
    id: ride.id,
    parent: ride.parent.name,
    child: ride.child.name,
    path: ride.path.label,
    result: match ride.ending else :called_off {
      :won => "Won"
      :fell => "Fell on stretch {ride.ridden}"
      :not_alone => "Held too long"
      :called_off => "Called off"
    },
    stars: ride.stars,
    started: ride.started,
  }
}

pub view PastRides(rides: List<RideCard>) {
  live columns = [
    data_table.column("result", "Result"),
    data_table.column("parent", "Parent"),
    data_table.column("child", "Child"),
    data_table.column("path", "Path"),
    data_table.column("stars", "Stars", numeric: true),
    data_table.column("started", "Started"),
  ]
  live table = data_table.table(rides.map(past_ride), row => row.id, @columns)

  <data_table.Table table={@table} label="Past rides">
    view cell(row, field) {
      match field {
        "result" => <a class="row-link" class.won={row.result == "Won"} href="/rides/{row.id}">
          {row.result}
        </a>
        "parent" => "{names.shown(row.parent)}"
        "child" => "{names.shown(row.child)}"
        "started" => <RelativeTime at={row.started} is_past={true}/>
        else => "{@table.cell_text(row, field)}"
      }
    }
  </data_table.Table>
  if @table.page_count > 1 { <data_table.Footer table={@table}/> }
}
