import ./tests/helpers/answers { described }
import ./tests/helpers/models { languages, model_of }

fn one(language: Str, text: Str) -> Sample { Sample { language, text } }

test "each of eleven languages is found where it begins" {
  var message = "", expected = List<Text>()
  for language in languages {
    (start, phrase) = (message.size, language.text(8, 1))
    message.add(phrase + ". ")
    letters = phrase.replace(" ", "").char_count()
    expected.push("{language.name} {start}..{message.size} ({letters})")
  }

  expect described(model_of(11, words: 600), message) == expected.join(", ")
}

test "an empty message has no spans, and one with no letters is unknown" {
  model = model_of(2, words: 600)
  expect described(model, "") == ""
  expect described(model, "082 555-0100 !?") == "unknown 0..15 (0)"
}

test "a span is returned as soon as the delay has passed" {
  first = languages[0].text(5, 1) + " "
  var conversation = Conversation.new(model_of(2, words: 600))
  expect conversation.push(first + languages[1].text(delay + 1, 1)) == []
  expect conversation.push(" ").map(span => (span.start, span.end)) == [(0, first.size)]
}

test "the label of the span that's still open is known after the delay" {
  var conversation = Conversation.new(model_of(2, words: 600))
  _ = conversation.push(languages[1].text(delay, 1) + " ")
  expect conversation.current_label() is none
  _ = conversation.push(languages[1].text(1, 2) + " ")
  expect conversation.current_label() == :language(1)
  _ = conversation.finish()
  expect conversation.current_label() is none
}

test "a message owes nothing to the one before, even half a character" {
  model = model_of(2, words: 600)
  var conversation = Conversation.new(model)
  _ = conversation.push(concat([languages[0].text(20, 1), [0xc5]]))
  _ = conversation.finish()
  next = concat([[0xa1], languages[1].text(3, 1)])
  expect conversation.push(next) == []
  expect conversation.finish() == model.label(next)
}

test "a message has its own shares, and a conversation adds them up" {
  var conversation = Conversation.new(Model.train([one("A", "abab abab"), one("B", "kiki kiki")]))
  _ = conversation.push("abab abab abab 0800 123 456 kiki kiki kiki kiki kiki")
  expect conversation.shares() == []
  expect conversation.finish().shares == [
    Share { label: :language(1), letters: 20, percent: 63 },
    Share { label: :language(0), letters: 12, percent: 37 },
  ]

  _ = conversation.push("abab ".repeat(17))
  expect conversation.finish().shares == [Share { label: :language(0), letters: 68, percent: 100 }]
  expect conversation.shares().map(share => (share.label, share.percent))
    == [(:language(0), 80), (:language(1), 20)]
}

test "a higher penalty passes over a short phrase" {
  model = model_of(2, words: 600)
  text = "{languages[0].text(20, 1)} {languages[1].text(3, 1)} {languages[0].text(20, 2)}"
  expect model.label(text).spans.size == 3
  expect model.label(text, switch_penalty: 1000).spans.size == 1
}

test "a very high penalty makes the switches late" {
  model = model_of(3, words: 600)
  text = "{languages[0].text(300, 1)} {languages[1].text(200, 1)} {languages[0].text(300, 2)}"
  [exact, late] = [100, 1000].map(penalty => {
    model.label(text, penalty).spans.map(span => text[..span.start].count(" "))
  }) else panic("there are two penalties")

  expect exact == [0, 300, 500]
  expect late == [0, 300, 514]
}

test "only whitespace ends a word, so a language can hide behind an emoji or a symbol" {
  model = Model.train([one("A", "abab ".repeat(200)), one("B", "kiki ".repeat(200))])
  before = "abab abab abab abab"
  expect described(model, "{before} kiki") == "A 0..20 (16), B 20..24 (4)"
  joined = "{before}{each("😭", "©", ",")}kiki"
  expect model.label(joined).shares == model.label("{before}kiki").shares
  expect not described(model, joined).contains("B")
}

test "a few words can't switch between close relatives, if the penalty is high" {
  common = languages[0].text(600, 0)
  model = Model.train([one("A", common + " abab".repeat(9)), one("B", common + " kiki".repeat(9))])

  // Nothing here comes near 1,000 bits, but each pair of words puts its language in the lead.
  either = languages[0].text(10, 1)
  text = "abab " + "{either} kiki kiki {either} abab abab ".repeat(5)
  expect model.label(text, switch_penalty: 1000).spans.size == 1
}

test "samples that name the same language are learned together" {
  model = Model.train([one("A", "aba aba"), one("B", "kik kik"), one("A", "ono ono")])
  expect model.languages == ["A", "B"]
  expect described(model, "aba aba ono ono ono") == "A 0..19 (15)"
}

test "samples that can't make a model are refused" {
  expect Model.train([]) fails :no_samples
  expect Model.train([one("A", "aba"), one("B", "1, 2")]) fails :no_letters("B")
  expect Model.train([one("unknown", "aba")]) fails :reserved_name
  expect Model.train(List.filled_by(12, i => one("{i}", "aba"))) fails :too_many_languages
}

test "a conversation can be filled to its last byte" {
  var conversation = Conversation.new(model_of(2, words: 600))
  conversation.size = max_size - 3
  expect conversation.push("a b") == []
  expect conversation.finish().shares == [Share { label: :unknown, letters: 2, percent: 100 }]
}

test "any sample that has a letter makes a model" (first: Text, second: Text) {
  model = Model.train([one("A", first + " a"), one("B", "b " + second)])
  expect model.label(second + " a").spans
    .all(span => ["A", "B", "unknown"].has(model.name(span.label)))
}

test "a sample can mix letters from all over Unicode" {
  var sample = ""
  for code in 0..0x3_2000 by 61 {
    if Char.of(u32(code)) is some(c) { sample.add("{c}{c}{c} ") }
  }

  expect Model.train([one("All", sample)]).languages == ["All"]
}
