// Where a span begins, in cases that were worked out by hand.
import ../spotter { Conversation, Share }
import ./helpers/shorthand { one_word_model }

// The spans on one line. The message is sent whole, and again one byte at a time.
fn spans_of(message: [u8]) -> Text {
  model = one_word_model(6)
  var conversation = Conversation.new(model), spans = List<spotter.Span>()
  for chunk in message.chunks(each(message.size, 1)) { spans.append(conversation.push(chunk)) }
  spans.append(conversation.finish().spans)
  spans.map(span => "{model.name(span.label)} {span.start}..{span.end}").join(", ")
}

test "an opening quote goes with the words that it opens, and the shares are of letters" {
  message = `ababa ababa "cdcdc cdcdc" ababa ababa`
  expect spans_of(message) == "A 0..12, B 12..26, A 26..37"
  expect one_word_model(6).label(message).shares == [
    Share { label: :language(0), letters: 20, percent: 67 },
    Share { label: :language(1), letters: 10, percent: 33 },
  ]
}

test "what ends the earlier word, or stands alone, stays with the earlier span" {
  expect spans_of("ababa ababa, - 0800 567 ('cdcdc cdcdc)") == "A 0..24, B 24..38"
  expect spans_of("ababa ababa( cdcdc cdcdc") == "A 0..13, B 13..24"
}

test "emoji, digits and invalid bytes go with the word too, however many" {
  expect spans_of("ababa ababa\n“😀2cdcdc cdcdc") == "A 0..12, B 12..31"
  expect spans_of(concat(["ababa ababa ", [0x80, 0xff, 0xe2, 0x80], "cdcdc cdcdc"]))
    == "A 0..12, B 12..27"
  expect spans_of("ababa ababa {"(".repeat(1000)}cdcdc cdcdc") == "A 0..12, B 12..1023"
}

test "any whitespace counts, and all of it stays with the earlier span" {
  space = each("\t", "\r\n", "  ", "\u{a0}", "\u{2028}", " \u{3000}", "\u{600} ")
  start = 11 + space.size
  expect spans_of("ababa ababa{space}(cdcdc cdcdc") == "A 0..{start}, B {start}..{start + 12}"
}

test "an unknown span begins in the same way" {
  expect spans_of("ababa ababa [xyxyx xyxyx] #cdcdc cdcdc") == "A 0..12, unknown 12..26, B 26..38"
}

test "the first span begins at 0" { expect spans_of(`12 (ababa ababa "ababa"`) == "A 0..23" }

test "inside a long run, a span begins at its first letter" {
  expect spans_of("ababa {"ab".repeat(16)}({"cd".repeat(16)}") == "A 0..39, B 39..71"
  expect spans_of("ababa ababa ({"cd".repeat(16)}({"ef".repeat(16)}")
    == "A 0..12, B 12..46, C 46..78"
}

test "what a reader sees as part of the space stays with it" {
  space = each(" ", "\u{a0}")
  joined = each("\u{301}", "\u{200d}", "\u{fe0f}\u{20e3}", "🏽", "\u{93e}\u{301}\u{301}")
  start = 11 + space.size + joined.size
  expect spans_of("ababa ababa{space}{joined}(cdcdc cdcdc")
    == "A 0..{start}, B {start}..{start + 12}"
}

test "an accent that doesn't join the whitespace goes with the word" {
  expect spans_of("ababa ababa\n\u{301}cdcdc cdcdc") == "A 0..12, B 12..25"
  expect spans_of("ababa ababa (\u{301}cdcdc cdcdc") == "A 0..12, B 12..26"
  expect spans_of("ababa ababa \u{600}\u{301}cdcdc cdcdc") == "A 0..12, B 12..27"
  expect spans_of(concat(["ababa ababa ", [0xcc], "\u{301}cdcdc cdcdc"])) == "A 0..12, B 12..26"
}

test "a span that ends at a quote is returned as soon as the delay has passed" {
  var conversation = Conversation.new(one_word_model(6))
  expect conversation.push("ababa ababa" + " 'cdcdc".repeat(spotter.delay + 1)) == []
  expect conversation.push(" ").map(span => (span.start, span.end)) == [(0, 12)]
}
