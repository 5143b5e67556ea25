// The stars of a ride that's over, and what earned them.
import icons { Icon }
import ../../share/awards { Award }

pub fn in_words(stars: Int) -> Text { stars.with_noun("star", "stars") }

pub view RideStars(stars: Int, awards: List<Award>) {
  <div class="ride-stars">
    <p class="count">
      <span class="drawn" aria-hidden="true">
        for at in 0..Award.all.sum(award => award.stars) {
          <span class.lit={at < stars}><Icon name={icons.star}/></span>
        }
      </span>
      <strong>{in_words(stars)}</strong>
    </p>
    if awards.is_empty() {
      <p class="muted">"Only a ride that's won earns stars."</p>
    } else {
      <AwardList awards={awards}/>
    }
  </div>
}

pub view AwardList(awards: List<Award>) {
  <ul class="awards">
    for award in awards { <li>"{in_words(award.stars)} for {award.reason}"</li> }
  </ul>
}
