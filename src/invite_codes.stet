// The codes by which friends join an outing. One is short enough to read out across a room, and
// too long to guess.

// This leaves out the letters and digits that are easily mistaken for one another.
const alphabet = "23456789ABCDEFGHJKMNPQRSTVWXYZ"

// Returns a code such as K7QM-2X9D-HB4T.
pub fn draw() -> Text { "{draw_group()}-{draw_group()}-{draw_group()}" }

fn draw_group() -> Text {
  List.filled_by(4, _ => "{Char(alphabet[Random.below(alphabet.size)])}").join("")
}

// What a code is looked up by. Only its letters and digits count, in either case.
pub fn key_of(typed: Str) -> Text {
  typed.upper_ascii().bytes.filter(byte => byte is '0'..='9' | 'A'..='Z').utf8_lossy()
}

expect key_of(" k7qm 2x9d ") == "K7QM2X9D" and key_of("K7QM-2X9D") == "K7QM2X9D"
