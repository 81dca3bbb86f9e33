// Signs that Unicode calls letters, but that people type beside numbers.
import ./helpers { described, one_word_model }

test "a temperature, an ordinal or a dose causes no switch" {
  model = one_word_model(6)
  expect described(model, "ababa ababa 39º 1ª 5µ") == "A 0..24 (10)"
  expect described(model, "ababa 39º") == "A 0..10 (5)"
}

test "the Greek mu is a letter, and so is one in a drawn face" {
  model = one_word_model(6)
  expect described(model, "ababa ababa 5\u{3bc}") == "A 0..12 (10), unknown 12..15 (1)"
  expect described(model, `ababa ababa ¯\_(ツ)_/¯`) == "A 0..12 (10), unknown 12..25 (1)"
}
