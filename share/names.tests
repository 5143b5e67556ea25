// What Unicode's rules for ordering text make of a character.
type Kind = neutral_or_rightward | leftward | mark | paragraph_end

// Both ends of each run of marks, and letters and digits from each block of leftward scripts.
const samples: List<(Char, Kind)> = [
  ('a', :neutral_or_rightward),
  ('4', :neutral_or_rightward),
  ('(', :neutral_or_rightward),
  ('語', :neutral_or_rightward),
  ('\u{200c}', :neutral_or_rightward),  // Persian names need this non-joiner.
  ('\u{5d0}', :leftward),
  ('\u{627}', :leftward),
  ('\u{664}', :leftward),
  ('\u{8a0}', :leftward),
  ('\u{fb1d}', :leftward),
  ('\u{fefc}', :leftward),
  ('\u{10800}', :leftward),
  ('\u{1e900}', :leftward),
  ('\u{61c}', :mark),
  ('\u{200e}', :mark),
  ('\u{200f}', :mark),
  ('\u{202a}', :mark),
  ('\u{202e}', :mark),
  ('\u{2066}', :mark),
  ('\u{2069}', :mark),
  ('\n', :paragraph_end),
  ('\u{1c}', :paragraph_end),
  ('\u{85}', :paragraph_end),
  ('\u{2029}', :paragraph_end),
]

test "a name keeps its letters, is isolated if any runs leftward, and can't get out" (
  picks: List<u8>,
) {
  parts = picks.map(pick => samples[Int(pick) % samples.size])
  drawn = parts
    .map(((char, kind)) => match kind {
      :mark => Text("")
      :paragraph_end => " "
      else => "{char}"
    })
    .join("")
  expect shown(parts.map(part => "{part.0}").join(""))
    == if parts.any(part => part.1 is :leftward) { "\u{2068}{drawn}\u{2069}" } else { drawn }
}
