// The six rides of a tour, which are numbered from 1.
import ./paths { Path }

pub const tour_length = 6

// A ride that starts when both riders are ready for it.
pub type LaterRide = Int where 2 <= it <= tour_length

pub table path_of(number: Int) -> Path {
  1..=2 => :duck_pond
  3..=4 => :orchard
  else  => :quarry
}

// The store's rules and the code both call that, so only this claim would notice a mistake in it.
claim [1, 2, 3, 4, 5, 6].map(path_of)
  == [:duck_pond, :duck_pond, :orchard, :orchard, :quarry, :quarry]
