// How spans cover a message, and where each begins.
import random
import unicode
import ../spotter { Conversation, Label, Share }
import ./helpers/answers { described }
import ./helpers/generators { damaged_text, messy_text, seeds }
import ./helpers/models { languages, model_of }
import ./helpers/shorthand { one_word_model }

test "spans cover any bytes exactly, and neighbors differ" (seed: u32, noise: [u8]) {
  model = model_of(3)
  for message in seeds(seed).map(each => damaged_text(4, each)) + [copy noise] {
    var covered = 0, before: Label? = none
    for span in model.label(message).spans {
      expect span.start == covered and span.end > span.start and span.label != before
      (covered, before) = (span.end, span.label)
    }

    expect covered == message.size
  }
}

test "an empty message has no spans, and one with no letters is unknown" {
  model = model_of(2, words: 600)
  expect described(model, "") == ""
  expect described(model, "082 555-0100 !?") == "unknown 0..15 (0)"
}

test "no span begins inside what a reader sees as one character" (seed: u32, noise: Text) {
  model = model_of(3)
  for text in seeds(seed).map(each => messy_text(4, each)) + [noise] {
    expect model.label(text).spans
      .all(span => unicode.grapheme_start(text, span.start) == span.start)
  }
}

test "a quote, bracket or digit between a space and a word is in that word's span" (seed: u32) {
  model = model_of(3)
  spaces = [" ", "\n", "\u{a0}", " \u{301}", "\t\u{301}", " \u{200d}", ", - ", "( "]
  openers = "\"'(«“[7٣".char_list()
  var rng = random.new(seed), text = "", fronts = List<(Int, Int)>()
  for i in 0..40 {
    text.add(spaces[rng.below(spaces.size)])
    front = text.size
    for _ in 0..1 + rng.below(3) { text.push_char(openers[rng.below(openers.size)]) }
    fronts.push((front, text.size))
    text.add(languages[rng.below(4)].text(1 + rng.below(6), Int(seed) + i))
  }

  spans = model.label(text).spans
  expect spans.size > 1
    and spans.all(span => unicode.grapheme_start(text, span.start) == span.start)
  for (front, letter) in fronts {
    expect spans.any(span => span.start <= front and letter < span.end)
  }
}

test "an opening quote goes with the words that it opens, and the shares are of letters" {
  model = one_word_model(6)
  message = `ababa ababa "cdcdc cdcdc" ababa ababa`
  expect described(model, message) == "A 0..12 (10), B 12..26 (10), A 26..37 (10)"
  expect model.label(message).shares == [
    Share { label: :language(0), letters: 20, percent: 67 },
    Share { label: :language(1), letters: 10, percent: 33 },
  ]
}

test "what ends the earlier word, or stands alone, stays with the earlier span" {
  model = one_word_model(6)
  expect described(model, "ababa ababa, - 0800 567 ('cdcdc cdcdc)") == "A 0..24 (10), B 24..38 (10)"
  expect described(model, "ababa ababa( cdcdc cdcdc") == "A 0..13 (10), B 13..24 (10)"
}

test "emoji, digits and invalid bytes go with the word too, however many" {
  model = one_word_model(6)
  expect described(model, "ababa ababa\n“😀2cdcdc cdcdc") == "A 0..12 (10), B 12..31 (10)"
  expect described(model, concat(["ababa ababa ", [0x80, 0xff, 0xe2, 0x80], "cdcdc cdcdc"]))
    == "A 0..12 (10), B 12..27 (10)"
  expect described(model, "ababa ababa {"(".repeat(1000)}cdcdc cdcdc")
    == "A 0..12 (10), B 12..1023 (10)"
}

test "any whitespace counts, and all of it stays with the earlier span" {
  model = one_word_model(6)
  space = each("\t", "\r\n", "  ", "\u{a0}", "\u{2028}", " \u{3000}", "\u{600} ")
  start = 11 + space.size
  expect described(model, "ababa ababa{space}(cdcdc cdcdc")
    == "A 0..{start} (10), B {start}..{start + 12} (10)"
}

test "an unknown span begins in the same way" {
  model = one_word_model(6)
  expect described(model, "ababa ababa [xyxyx xyxyx] #cdcdc cdcdc")
    == "A 0..12 (10), unknown 12..26 (10), B 26..38 (10)"
}

test "the first span begins at 0" {
  model = one_word_model(6)
  expect described(model, `12 (ababa ababa "ababa"`) == "A 0..23 (15)"
}

test "inside a long run, a span begins at its first letter" {
  model = one_word_model(6)
  expect described(model, "ababa {"ab".repeat(16)}({"cd".repeat(16)}")
    == "A 0..39 (37), B 39..71 (32)"
  expect described(model, "ababa ababa ({"cd".repeat(16)}({"ef".repeat(16)}")
    == "A 0..12 (10), B 12..46 (32), C 46..78 (32)"
}

test "what a reader sees as part of the space stays with it" {
  model = one_word_model(6)
  space = each(" ", "\u{a0}")
  joined = each("\u{301}", "\u{200d}", "\u{fe0f}\u{20e3}", "🏽", "\u{93e}\u{301}\u{301}")
  start = 11 + space.size + joined.size
  expect described(model, "ababa ababa{space}{joined}(cdcdc cdcdc")
    == "A 0..{start} (10), B {start}..{start + 12} (10)"
}

test "an accent that doesn't join the whitespace goes with the word" {
  model = one_word_model(6)
  expect described(model, "ababa ababa\n\u{301}cdcdc cdcdc") == "A 0..12 (10), B 12..25 (10)"
  expect described(model, "ababa ababa (\u{301}cdcdc cdcdc") == "A 0..12 (10), B 12..26 (10)"
  expect described(model, "ababa ababa \u{600}\u{301}cdcdc cdcdc") == "A 0..12 (10), B 12..27 (10)"
  expect described(model, concat(["ababa ababa ", [0xcc], "\u{301}cdcdc cdcdc"]))
    == "A 0..12 (10), B 12..26 (10)"
}

test "a span that ends at a quote is returned as soon as the delay has passed" {
  var conversation = Conversation.new(one_word_model(6))
  expect conversation.push("ababa ababa" + " 'cdcdc".repeat(spotter.delay + 1)) == []
  expect conversation.push(" ").map(span => (span.start, span.end)) == [(0, 12)]
}
