// Which characters count as letters: signs are skipped, even some that Unicode calls letters, and
// styled letters count but aren't read as plain ones.
import random
import unicode
import ../spotter { Conversation, Model, Sample, Share }
import ./helpers/answers { described, label_of_each_letter, routed }
import ./helpers/generators { alphabets, messy_text, seeds }
import ./helpers/models { english, languages, model_of, samples, zulu }
import ./helpers/shorthand { one_word_model }
import ./helpers/unicode_properties { is_styled_letter }

test "a temperature, an ordinal or a dose causes no switch" {
  model = one_word_model(6)
  expect described(model, "ababa ababa 39º 1ª 5µ") == "A 0..24 (10)"
  expect described(model, "ababa 39º") == "A 0..10 (5)"
}

test "the Greek mu is a letter, and so is one in a drawn face" {
  model = one_word_model(6)
  expect described(model, "ababa ababa 5\u{3bc}") == "A 0..12 (10), unknown 12..15 (1)"
  expect described(model, `ababa ababa ¯\_(ツ)_/¯`) == "A 0..12 (10), unknown 12..25 (1)"
}

test "other letters that are typed as units are still letters" {
  model = one_word_model(6)
  expect described(model, "ababa ababa 5ℓ") == "A 0..12 (10), unknown 12..16 (1)"
  expect described(model, "ababa ababa 10\u{3a9}") == "A 0..12 (10), unknown 12..16 (1)"
  expect described(model, "ababa ababa 39ᵒ") == "A 0..12 (10), unknown 12..17 (1)"
}

// The keys of a Western keyboard beyond ASCII, less its spaces and its real letters, which are
// those that have an upper case of their own alphabet.
fn signs() -> List<Char> {
  List.filled_by(0x5f, i => Char(u8(0xa1 + i))).filter(c => {
    upper = unicode.upper("{c}").char_list()[0]
    not (unicode.category(upper) is :uppercase_letter and unicode.script(upper) is :latin)
  })
}

// Puts signs in the same places for any choice of them.
fn sprinkled(text: Str, choices: [Char], seed: Int) -> Text {
  var rng = random.new(seed), result = ""
  for c in text.chars {
    result.push_char(c)
    if rng.below(6) == 0 { result.push_char(choices[rng.below(1000) % choices.size]) }
  }

  result
}

test "any sign on the keyboard acts as the degree sign does, in a message or a sample" (seed: u32) {
  reports = [signs(), ['°']].map(choices => {
    model = Model.train(samples(2)
      .map(each => Sample { ..each, text: sprinkled(each.text, choices, seed) }))
    List.filled_by(6, i => model.label(sprinkled(messy_text(3, Int(seed) * 6 + i), choices, seed)))
  })

  expect reports[0] == reports[1]
}

test "digits and punctuation change no letter's label, wherever they're put" (seed: u32) {
  model = model_of(3)
  fillers = ["0", "0800567567", ".", "?!", "'", "-", "(", "“", "…", "٣", "。"]
  var rng = random.new(seed)
  for text in seeds(seed).map(each => messy_text(4, each)) {
    var sprinkled = ""
    for c in text.chars {
      if rng.below(4) == 0 { sprinkled.add(fillers[rng.below(fillers.size)]) }
      sprinkled.push_char(c)
      if c == ' ' and rng.below(4) == 0 { sprinkled.add("12:30 -- ".repeat(rng.below(20))) }
    }

    expect label_of_each_letter(model, sprinkled) == label_of_each_letter(model, text)
    expect model.label(sprinkled).spans.size
      == max(model.label(text).spans.size, min(sprinkled.size, 1))
  }
}

test "a blank or an apostrophe causes no switch, even one that Unicode calls a letter" {
  model = model_of(3)
  text = languages[0].text(8, 1)
  sign = each("\u{3164}", "\u{ffa0}", "\u{2bc}", "\u{2c6}_\u{2c6}")
  expect model.label("{text} {sign}").shares == model.label(text).shares
}

test "the Afrikaans article is the same word however its apostrophe is typed" {
  model = Model.train([
    Sample { language: "Afrikaans", text: "ek het 'n probleem met 'n vriend en 'n kind" },
    Sample { language: "English", text: "I have a problem with a friend and a child" },
  ])

  article = each("'n", "’n", "\u{149}", "\u{2bc}n")
  expect model.label("ek het {article} kind en {article}").shares
    == [Share { label: :language(0), letters: 13, percent: 100 }]
}

test "circled letters are unknown, and raise a doubt" {
  model = Model.train([english, zulu])
  message = "please help me ⓝⓖⓘⓒⓔⓛⓐ ⓤⓝⓖⓘⓢⓘⓩⓔ"
  expect described(model, message) == "English 0..15 (12), unknown 15..61 (15)"
  routing = routed(model, message)
  expect routing.team.map(member => member.name) == ["P"] and routing.is_doubtful

  var conversation = Conversation.new(model)
  for byte in message.bytes { expect conversation.push([byte]) == [] }
  expect conversation.finish() == model.label(message)
}

test "squared letters are unknown, and one that's an emoji isn't counted" {
  expect described(Model.train([english, zulu]), "please help me 🅽🅶🅸🅲🅴🅻🅰 🆄🅽🅶🅸🆂🅸🆉🅴")
    == "English 0..15 (12), unknown 15..76 (14)"
}

test "emoji, flags, circled digits and signs aren't letters" {
  expect described(Model.train([english, zulu]), "please help me 🅰\u{fe0f} 🆘 🇿🇦 ① ©")
    == "English 0..43 (12)"
}

test "a word in any style of any letter is counted, and is unknown unless a sample has it" {
  set_time_limit(120s)
  latin = [english, zulu]
  others = alphabets[1..].map(letters => Sample { language: letters, text: letters })
  model = Model.train(each(latin[..1], latin[..], (latin + others)[..]))
  for code in 0..0x2_0000 {
    c = Char.of(u32(code)) else continue
    if not is_styled_letter(c) { continue }
    message = "please help me " + "{c}".repeat(5)
    expect described(model, message) == "English 0..15 (12), unknown 15..{message.size} (5)"
  }
}

test "a sample can teach styled letters, and they aren't plain ones" {
  model = Model.train([english, Sample { language: "Circled", text: "ⓝⓖⓘⓒⓔⓛⓐ ⓤⓝⓖⓘⓢⓘⓩⓔ" }])
  expect described(model, "ⓝⓖⓘⓒⓔⓛⓐ") == "Circled 0..21 (7)"
  expect described(model, "ngicela") == "unknown 0..7 (7)"
}
