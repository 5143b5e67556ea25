// The stars that a ride under way can still earn.
import icons { Icon }
import ../../share/awards { last_starred_stretch }
import ../../src/outlook { Chance, Outlook }
import ./ride_stars

pub view MostStars(outlook: Outlook) {
  <span class="most-stars">
    if outlook.most_stars == 0 {
      "No stars this time"
    } else {
      <Icon name={icons.star}/>"Up to {ride_stars.in_words(outlook.most_stars)}"
    }
  </span>
}

pub view RideOutlook(outlook: Outlook) {
  <div class="outlook" role="status">
    <strong><MostStars outlook={outlook}/></strong>
    if outlook.most_stars > 0 {
      <LookBackStar goal="See a hold" chance={outlook.seeing_hold}/>
      <LookBackStar goal="See a letting go" chance={outlook.seeing_letting_go}/>
    }
  </div>
}

view LookBackStar(goal: Str, chance: Chance) {
  <p>
    "{goal} "
    <span class="badge" class.success={chance is :done} class.warning={chance is :open}>
      {mark(chance)}
    </span>
  </p>
}

table mark(chance: Chance) -> Text {
  :done   => "Done"
  :open   => "By stretch {last_starred_stretch}"
  :missed => "Missed"
}
