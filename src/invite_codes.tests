// Nothing slows a guesser down, and the built server answers some 60,000 guesses a second. This
// counts the letters and digits that really turn up in each place.
test "guessing 100,000 codes a second would take over a year to open any of 100,000 outings" {
  keys = List.filled_by(2_000, _ => key_of(draw()))
  expect Set.of(keys).size == keys.size and keys.all(key => key.size == keys[0].size)

  var possible = 1.0
  for at in 0..keys[0].size { possible *= F64(Set.of(keys.map(key => key[at])).size) }

  days = possible / 100_000.0 / 100_000.0 / 86_400.0
  expect days > 365.0
}

// The claim on `outings.join` calls `key_of` too, so it would share a mistake there. Each part is a
// place in the alphabet, whether that's typed in lower case, and what's typed after it.
test "a code's key is its letters and digits, whatever their case and whatever is between them" (
  parts: List<(u8, Bool, Char)>,
) {
  var key = "", typed = ""
  for (place, is_lower, between) in parts {
    symbol: Text = "{Char(alphabet[Int(place) % alphabet.size])}"
    key.add(symbol)
    typed.add(if is_lower { symbol.lower_ascii() } else { symbol })
    if between is not ('0'..='9' | 'A'..='Z' | 'a'..='z') { typed.push_char(between) }
  }

  expect key_of(typed) == key
}
