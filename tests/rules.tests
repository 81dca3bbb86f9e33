// The rules in NOTES.md, tried through the package's public calls.
import random
import unicode
import ../made_up
import ../spotter { Conversation, Label, Model, Sample }
import ./helpers/answers { label_of_each_letter, send_in_chunks }
import ./helpers/generators { damaged_text, messy_text, seeds }
import ./helpers/models { languages, model_of, samples }

test "spans cover any bytes exactly, and neighbors differ" (seed: u32, noise: [u8]) {
  model = model_of(3)
  for message in seeds(seed).map(each => damaged_text(4, each)) + [copy noise] {
    var covered = 0, before: Label? = none
    for span in model.label(message).spans {
      expect span.start == covered and span.end > span.start and span.label != before
      (covered, before) = (span.end, span.label)
    }

    expect covered == message.size
  }
}

test "no span begins inside what a reader sees as one character" (seed: u32, noise: Text) {
  model = model_of(3)
  for text in seeds(seed).map(each => messy_text(4, each)) + [noise] {
    expect model.label(text).spans
      .all(span => unicode.grapheme_start(text, span.start) == span.start)
  }
}

test "a quote, bracket or digit between a space and a word is in that word's span" (seed: u32) {
  model = model_of(3)
  spaces = [" ", "\n", "\u{a0}", " \u{301}", "\t\u{301}", " \u{200d}", ", - ", "( "]
  openers = "\"'(«“[7٣".char_list()
  var rng = random.new(seed), text = "", fronts = List<(Int, Int)>()
  for i in 0..40 {
    text.add(spaces[rng.below(spaces.size)])
    front = text.size
    for _ in 0..1 + rng.below(3) { text.push_char(openers[rng.below(openers.size)]) }
    fronts.push((front, text.size))
    text.add(languages[rng.below(4)].text(1 + rng.below(6), Int(seed) + i))
  }

  spans = model.label(text).spans
  expect spans.size > 1
    and spans.all(span => unicode.grapheme_start(text, span.start) == span.start)
  for (front, letter) in fronts {
    expect spans.any(span => span.start <= front and letter < span.end)
  }
}

test "chunks and earlier messages make no difference" (seed: u32) {
  model = model_of(3)
  var conversation = Conversation.new(model)
  for each in seeds(seed) {
    message = damaged_text(4, each)
    expect send_in_chunks(edit conversation, message, each) == model.label(message)
  }
}

test "the current label is that of the next span, and is there once the delay has passed" (
  seed: u32,
) {
  var conversation = Conversation.new(model_of(3)), rng = random.new(seed)
  for each in seeds(seed) {
    // No word here is long enough to be cut, so each space ends exactly one.
    text = List.filled_by(rng.below(12), i => languages[rng.below(4)].text(5, each + i)).join(" ")
    var spans = List<spotter.Span>(), promises = List<(Int, Label)>(), words = 0
    for chunk in text.bytes.chunks(1 + rng.below(40)) {
      spans.append(conversation.push(chunk))
      words += chunk.count(byte => byte == ' ')
      expect (conversation.current_label() is not none) == (words > 15)
      if conversation.current_label() is some(label) { promises.push((spans.size, label)) }
    }

    spans.append(conversation.finish().spans)
    for (next, label) in promises { expect spans[next].label == label }
  }
}

test "the shares are those of the letters in the spans" (seed: u32) {
  model = model_of(3)
  for text in seeds(seed).map(each => messy_text(4, each)) {
    labels = label_of_each_letter(model, text)
    shares = model.label(text).shares
    expect Set.of(shares.map(share => share.label)) == Set.of(labels)
    expect shares.all(share => share.letters == labels.count(label => label == share.label))
    expect shares.sum(share => share.percent) == if labels.is_empty() { 0 } else { 100 }
  }
}

fn is_unknown(model: Model, text: Str) -> Bool {
  model.label(text).spans.map(span => span.label) == [:unknown]
}

test "a lone letter, a foreign alphabet and a mashed keyboard are unknown" {
  model = model_of(each(1, 11))
  for letter in "abcdefghijklmnopqrstuvwxyz".chars { expect is_unknown(model, "{letter}") }
  expect is_unknown(model, "Мне нужна помощь, пожалуйста. ".repeat(10))
  expect is_unknown(model, "助けてください".repeat(20))
  expect is_unknown(model, "sdfgh qwrtp zxcvb lkjhg ".repeat(10))
}

test "a language that wasn't sampled is nearly all unknown" {
  model = model_of(11)
  var unknown = 0
  for seed in 100..120 {
    shares = model.label(made_up.invent("Other", seed).text(100, 1)).shares
    unknown += shares.sum(share => if share.label is :unknown { share.percent } else { 0 })
  }

  expect unknown / 20 >= 90
}

test "text that fits two languages alike is unknown" {
  twins = samples(2) + [Sample { ..samples(1)[0], language: "Twin" }]
  model = Model.train(twins)
  expect is_unknown(model, languages[0].text(40, 1))
  mixed = "{languages[0].text(5, 1)} {languages[1].text(5, 1)}"
  expect model.label(mixed).spans.map(span => span.label) == [:unknown, :language(1)]
}

test "in phrases of four to twelve words, at least 98 letters in 100 get their own language" {
  model = model_of(11)
  var rng = random.new(1), text = "", expected = List<Label>()
  for seed in 1..=300 {
    language = rng.below(11)
    phrase = languages[language].text(rng.between(4, 12), seed)
    text.add(phrase + " ")
    expected.append(List.filled(phrase.replace(" ", "").char_count(), Label.language(language)))
  }

  var right = 0
  for i, label in label_of_each_letter(model, text) { right += Int(label == expected[i]) }
  expect right * 100 >= expected.size * 98
}

test "conversations that share a model don't disturb each other" {
  model = model_of(3)
  texts = [0, 1].map(i => languages[i].text(30, 1) + " " + languages[2].text(30, i + 1))
  var conversations = texts.map(_ => Conversation.new(model))
  var ended = texts.map(_ => List<spotter.Span>())
  for at in 0..max(texts[0].size, texts[1].size) {
    for i, text in texts {
      if at < text.size {
        ended[i].append(conversations[i].push(text.bytes[at..at + 1]))
      }
    }
  }

  for i, text in texts {
    expect ended[i] + conversations[i].finish().spans == model.label(text).spans
  }
}
