// The heading of a ride and of its replay. `children` are the screen's buttons.
import icons { Icon }
import ../../share/names
import ../../src/rides { RideCard }
import ./pairs

pub fn title_of(card: RideCard) -> Text {
  pair = pairs.of_ride(card)
  if card.ending is none { pair.teaching() } else { "{pair.both()}'s ride" }
}

fn viewers_part(card: RideCard) -> Text {
  if card.seat is :onlooker { return "You're watching" }
  if card.ending is none { "You're the {card.seat.name}" } else { "You were the {card.seat.name}" }
}

pub view RideHeader(card: RideCard, children: view()) {
  <header>
    <a
      class="button ghost icon"
      href="/outings/{card.outing_id}"
      aria-label="Back to {names.shown(card.outing_name)}"
    >
      <Icon name={icons.arrow_left}/>
    </a>
    <hgroup><h1>{title_of(card)}</h1><p>"{card.path.label} · {viewers_part(card)}"</p></hgroup>
    children()
  </header>
}
