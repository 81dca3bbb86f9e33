// Signs that Unicode calls letters, but that people type beside numbers.
import random
import unicode
import ../spotter { Model, Sample }
import ./helpers/answers { described }
import ./helpers/generators { messy_text }
import ./helpers/models { samples }
import ./helpers/shorthand { one_word_model }

test "a temperature, an ordinal or a dose causes no switch" {
  model = one_word_model(6)
  expect described(model, "ababa ababa 39º 1ª 5µ") == "A 0..24 (10)"
  expect described(model, "ababa 39º") == "A 0..10 (5)"
}

test "the Greek mu is a letter, and so is one in a drawn face" {
  model = one_word_model(6)
  expect described(model, "ababa ababa 5\u{3bc}") == "A 0..12 (10), unknown 12..15 (1)"
  expect described(model, `ababa ababa ¯\_(ツ)_/¯`) == "A 0..12 (10), unknown 12..25 (1)"
}

// The keys of a Western keyboard beyond ASCII, less its spaces and its real letters, which are
// those that have an upper case of their own alphabet.
fn signs() -> List<Char> {
  List.filled_by(0x5f, i => Char(u8(0xa1 + i))).filter(c => {
    upper = unicode.upper("{c}").char_list()[0]
    not (unicode.category(upper) is :uppercase_letter and unicode.script(upper) is :latin)
  })
}

// Puts signs in the same places for any choice of them.
fn sprinkled(text: Str, choices: [Char], seed: Int) -> Text {
  var rng = random.new(seed), result = ""
  for c in text.chars {
    result.push_char(c)
    if rng.below(6) == 0 { result.push_char(choices[rng.below(1000) % choices.size]) }
  }

  result
}

test "any sign on the keyboard acts as the degree sign does, in a message or a sample" (seed: u32) {
  reports = [signs(), ['°']].map(choices => {
    model = Model.train(samples(2)
      .map(each => Sample { ..each, text: sprinkled(each.text, choices, seed) }))
    List.filled_by(6, i => model.label(sprinkled(messy_text(3, Int(seed) * 6 + i), choices, seed)))
  })

  expect reports[0] == reports[1]
}
