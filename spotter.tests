// A conversation's calls: when spans are returned, the current label, and the shares. The package's
// other subjects each have a file in tests/.
import random
import ./tests/helpers/answers { label_of_each_letter, send_in_chunks }
import ./tests/helpers/generators { damaged_text, messy_text, seeds }
import ./tests/helpers/models { languages, model_of, sample_of }

test "a span is returned as soon as the delay has passed" {
  first = languages[0].text(5, 1) + " "
  var conversation = Conversation.new(model_of(2, words: 600))
  expect conversation.push(first + languages[1].text(delay + 1, 1)) == []
  expect conversation.push(" ").map(span => (span.start, span.end)) == [(0, first.size)]
}

test "the label of the span that's still open is known after the delay" {
  var conversation = Conversation.new(model_of(2, words: 600))
  _ = conversation.push(languages[1].text(delay, 1) + " ")
  expect conversation.current_label() is none
  _ = conversation.push(languages[1].text(1, 2) + " ")
  expect conversation.current_label() == :language(1)
  _ = conversation.finish()
  expect conversation.current_label() is none
}

test "the current label is that of the next span, and is there once the delay has passed" (
  seed: u32,
) {
  var conversation = Conversation.new(model_of(3)), rng = random.new(seed)
  for each in seeds(seed) {
    // No word here is long enough to be cut, so each space ends exactly one.
    text = List.filled_by(rng.below(12), i => languages[rng.below(4)].text(5, each + i)).join(" ")
    var spans = List<Span>(), promises = List<(Int, Label)>(), words = 0
    for chunk in text.bytes.chunks(1 + rng.below(40)) {
      spans.append(conversation.push(chunk))
      words += chunk.count(byte => byte == ' ')
      expect (conversation.current_label() is not none) == (words > 15)
      if conversation.current_label() is some(label) { promises.push((spans.size, label)) }
    }

    spans.append(conversation.finish().spans)
    for (next, label) in promises { expect spans[next].label == label }
  }
}

test "a message owes nothing to the one before, even half a character" {
  model = model_of(2, words: 600)
  var conversation = Conversation.new(model)
  _ = conversation.push(concat([languages[0].text(20, 1), [0xc5]]))
  _ = conversation.finish()
  next = concat([[0xa1], languages[1].text(3, 1)])
  expect conversation.push(next) == []
  expect conversation.finish() == model.label(next)
}

test "chunks and earlier messages make no difference" (seed: u32) {
  model = model_of(3)
  var conversation = Conversation.new(model)
  for each in seeds(seed) {
    message = damaged_text(4, each)
    expect send_in_chunks(edit conversation, message, each) == model.label(message)
  }
}

test "a message has its own shares, and a conversation adds them up" {
  var conversation =
    Conversation.new(Model.train([sample_of("A", "abab abab"), sample_of("B", "kiki kiki")]))
  _ = conversation.push("abab abab abab 0800 123 456 kiki kiki kiki kiki kiki")
  expect conversation.shares() == []
  expect conversation.finish().shares == [
    Share { label: :language(1), letters: 20, percent: 63 },
    Share { label: :language(0), letters: 12, percent: 37 },
  ]

  _ = conversation.push("abab ".repeat(17))
  expect conversation.finish().shares == [Share { label: :language(0), letters: 68, percent: 100 }]
  expect conversation.shares().map(share => (share.label, share.percent))
    == [(:language(0), 80), (:language(1), 20)]
}

test "the shares are those of the letters in the spans" (seed: u32) {
  model = model_of(3)
  for text in seeds(seed).map(each => messy_text(4, each)) {
    labels = label_of_each_letter(model, text)
    shares = model.label(text).shares
    expect Set.of(shares.map(share => share.label)) == Set.of(labels)
    expect shares.all(share => share.letters == labels.count(label => label == share.label))
    expect shares.sum(share => share.percent) == if labels.is_empty() { 0 } else { 100 }
  }
}

test "conversations that share a model don't disturb each other" {
  model = model_of(3)
  texts = [0, 1].map(i => languages[i].text(30, 1) + " " + languages[2].text(30, i + 1))
  var conversations = texts.map(_ => Conversation.new(model))
  var ended = texts.map(_ => List<Span>())
  for at in 0..max(texts[0].size, texts[1].size) {
    for i, text in texts {
      if at < text.size {
        ended[i].append(conversations[i].push(text.bytes[at..at + 1]))
      }
    }
  }

  for i, text in texts {
    expect ended[i] + conversations[i].finish().spans == model.label(text).spans
  }
}

test "a conversation can be filled to its last byte" {
  var conversation = Conversation.new(model_of(2, words: 600))
  conversation.size = max_size - 3
  expect conversation.push("a b") == []
  expect conversation.finish().shares == [Share { label: :unknown, letters: 2, percent: 100 }]
}
