// Which label a text gets: its own language or unknown, and how the penalty changes that.
import random
import ../made_up
import ../spotter { Label, Model, Sample }
import ./helpers/answers { described, label_of_each_letter }
import ./helpers/models { languages, model_of, sample_of, samples }
import ./helpers/shorthand { one_word_model }

test "each of eleven languages is found where it begins" {
  var message = "", expected = List<Text>()
  for language in languages {
    (start, phrase) = (message.size, language.text(8, 1))
    message.add(phrase + ". ")
    letters = phrase.replace(" ", "").char_count()
    expected.push("{language.name} {start}..{message.size} ({letters})")
  }

  expect described(model_of(11, words: 600), message) == expected.join(", ")
}

test "in phrases of four to twelve words, at least 98 letters in 100 get their own language" {
  model = model_of(11)
  var rng = random.new(1), text = "", expected = List<Label>()
  for seed in 1..=300 {
    language = rng.below(11)
    phrase = languages[language].text(rng.between(4, 12), seed)
    text.add(phrase + " ")
    expected.append(List.filled(phrase.replace(" ", "").char_count(), Label.language(language)))
  }

  var right = 0
  for i, label in label_of_each_letter(model, text) { right += Int(label == expected[i]) }
  expect right * 100 >= expected.size * 98
}

fn is_unknown(model: Model, text: Str) -> Bool {
  model.label(text).spans.map(span => span.label) == [:unknown]
}

test "a lone letter, a foreign alphabet and a mashed keyboard are unknown" {
  model = model_of(each(1, 11))
  for letter in "abcdefghijklmnopqrstuvwxyz".chars { expect is_unknown(model, "{letter}") }
  expect is_unknown(model, "Мне нужна помощь, пожалуйста. ".repeat(10))
  expect is_unknown(model, "助けてください".repeat(20))
  expect is_unknown(model, "sdfgh qwrtp zxcvb lkjhg ".repeat(10))
}

test "a language that wasn't sampled is nearly all unknown" {
  model = model_of(11)
  var unknown = 0
  for seed in 100..120 {
    shares = model.label(made_up.invent("Other", seed).text(100, 1)).shares
    unknown += shares.sum(share => if share.label is :unknown { share.percent } else { 0 })
  }

  expect unknown / 20 >= 90
}

test "text that fits two languages alike is unknown" {
  twins = samples(2) + [Sample { ..samples(1)[0], language: "Twin" }]
  model = Model.train(twins)
  expect is_unknown(model, languages[0].text(40, 1))
  mixed = "{languages[0].text(5, 1)} {languages[1].text(5, 1)}"
  expect model.label(mixed).spans.map(span => span.label) == [:unknown, :language(1)]
}

test "only whitespace ends a word, so a language can hide behind an emoji or a symbol" {
  model = Model.train([sample_of("A", "abab ".repeat(200)), sample_of("B", "kiki ".repeat(200))])
  before = "abab abab abab abab"
  expect described(model, "{before} kiki") == "A 0..20 (16), B 20..24 (4)"
  joined = "{before}{each("😭", "©", ",")}kiki"
  expect model.label(joined).shares == model.label("{before}kiki").shares
  expect not described(model, joined).contains("B")
}

test "a higher penalty passes over a short phrase" {
  model = model_of(2, words: 600)
  text = "{languages[0].text(20, 1)} {languages[1].text(3, 1)} {languages[0].text(20, 2)}"
  expect model.label(text).spans.size == 3
  expect model.label(text, switch_penalty: 1000).spans.size == 1
}

test "the lowest penalty finds one word, and the highest leaves a short mixed message unknown" {
  model = one_word_model(6)
  message = "ababa ababa cdcdc ababa ababa"
  expect described(model, message, penalty: 10) == "A 0..12 (10), B 12..18 (5), A 18..29 (10)"
  expect described(model, message, penalty: 1000) == "unknown 0..29 (25)"
}

test "a very high penalty makes the switches late" {
  model = model_of(3, words: 600)
  text = "{languages[0].text(300, 1)} {languages[1].text(200, 1)} {languages[0].text(300, 2)}"
  [exact, late] = [100, 1000].map(penalty => {
    model.label(text, penalty).spans.map(span => text[..span.start].count(" "))
  }) else panic("there are two penalties")

  expect exact == [0, 300, 500]
  expect late == [0, 300, 514]
}

test "a few words can't switch between close relatives, if the penalty is high" {
  common = languages[0].text(600, 0)
  model = Model.train([
    sample_of("A", common + " abab".repeat(9)),
    sample_of("B", common + " kiki".repeat(9)),
  ])

  // Nothing here comes near 1,000 bits, but each pair of words puts its language in the lead.
  either = languages[0].text(10, 1)
  text = "abab " + "{either} kiki kiki {either} abab abab ".repeat(5)
  expect model.label(text, switch_penalty: 1000).spans.size == 1
}
