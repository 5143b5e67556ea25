// Nothing slows a guesser down, and the built server answers some 60,000 guesses a second. This
// counts the letters and digits that really turn up in each place.
test "guessing 100,000 codes a second would take over a year to open any of 100,000 outings" {
  keys = List.filled_by(2_000, _ => key_of(draw()))
  expect Set.of(keys).size == keys.size and keys.all(key => key.size == keys[0].size)

  var possible = 1.0
  for at in 0..keys[0].size { possible *= F64(Set.of(keys.map(key => key[at])).size) }

  days = possible / 100_000.0 / 100_000.0 / 86_400.0
  expect days > 365.0
}
