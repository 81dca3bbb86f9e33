import ./tests/helpers/answers { described }
import ./tests/helpers/models { languages, model_of, sample_of }

test "a span is returned as soon as the delay has passed" {
  first = languages[0].text(5, 1) + " "
  var conversation = Conversation.new(model_of(2, words: 600))
  expect conversation.push(first + languages[1].text(delay + 1, 1)) == []
  expect conversation.push(" ").map(span => (span.start, span.end)) == [(0, first.size)]
}

test "the label of the span that's still open is known after the delay" {
  var conversation = Conversation.new(model_of(2, words: 600))
  _ = conversation.push(languages[1].text(delay, 1) + " ")
  expect conversation.current_label() is none
  _ = conversation.push(languages[1].text(1, 2) + " ")
  expect conversation.current_label() == :language(1)
  _ = conversation.finish()
  expect conversation.current_label() is none
}

test "a message owes nothing to the one before, even half a character" {
  model = model_of(2, words: 600)
  var conversation = Conversation.new(model)
  _ = conversation.push(concat([languages[0].text(20, 1), [0xc5]]))
  _ = conversation.finish()
  next = concat([[0xa1], languages[1].text(3, 1)])
  expect conversation.push(next) == []
  expect conversation.finish() == model.label(next)
}

test "a message has its own shares, and a conversation adds them up" {
  var conversation =
    Conversation.new(Model.train([sample_of("A", "abab abab"), sample_of("B", "kiki kiki")]))
  _ = conversation.push("abab abab abab 0800 123 456 kiki kiki kiki kiki kiki")
  expect conversation.shares() == []
  expect conversation.finish().shares == [
    Share { label: :language(1), letters: 20, percent: 63 },
    Share { label: :language(0), letters: 12, percent: 37 },
  ]

  _ = conversation.push("abab ".repeat(17))
  expect conversation.finish().shares == [Share { label: :language(0), letters: 68, percent: 100 }]
  expect conversation.shares().map(share => (share.label, share.percent))
    == [(:language(0), 80), (:language(1), 20)]
}

test "samples that name the same language are learned together" {
  model =
    Model.train([sample_of("A", "aba aba"), sample_of("B", "kik kik"), sample_of("A", "ono ono")])
  expect model.languages == ["A", "B"]
  expect described(model, "aba aba ono ono ono") == "A 0..19 (15)"
}

test "samples that can't make a model are refused" {
  expect Model.train([]) fails :no_samples
  expect Model.train([sample_of("A", "aba"), sample_of("B", "1, 2")]) fails :no_letters("B")
  expect Model.train([sample_of("unknown", "aba")]) fails :reserved_name
  expect Model.train(List.filled_by(12, i => sample_of("{i}", "aba"))) fails :too_many_languages
}

test "a conversation can be filled to its last byte" {
  var conversation = Conversation.new(model_of(2, words: 600))
  conversation.size = max_size - 3
  expect conversation.push("a b") == []
  expect conversation.finish().shares == [Share { label: :unknown, letters: 2, percent: 100 }]
}

test "any sample that has a letter makes a model" (first: Text, second: Text) {
  model = Model.train([sample_of("A", first + " a"), sample_of("B", "b " + second)])
  expect model.label(second + " a").spans
    .all(span => ["A", "B", "unknown"].has(model.name(span.label)))
}

test "a sample can mix letters from all over Unicode" {
  var sample = ""
  for code in 0..0x3_2000 by 61 {
    if Char.of(u32(code)) is some(c) { sample.add("{c}{c}{c} ") }
  }

  expect Model.train([sample_of("All", sample)]).languages == ["All"]
}
