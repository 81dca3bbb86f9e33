// Ways to send a message, and to get an answer that's easy to compare.
import random
import unicode
import ../../spotter {
  Conversation, Counselor, Label, Model, Report, Routing, Span, SwitchPenalty,
  default_switch_penalty,
}
import ./unicode_properties { is_enclosed_letter }

// A message's spans on one line, each with its number of letters. They have to be the same whether
// it's sent whole or one byte at a time.
pub fn described(
  model: Model,
  message: [u8],
  penalty: SwitchPenalty = default_switch_penalty,
) -> Text {
  var conversation = Conversation.new(model, penalty), spans = List<Span>()
  for byte in message { spans.append(conversation.push([byte])) }
  spans.append(conversation.finish().spans)
  expect spans == model.label(message, penalty).spans
  spans.map(span => "{model.name(span.label)} {span.start}..{span.end} ({span.letters})").join(", ")
}

// Who would take a message, if the only counselor is P, who reads English.
pub fn routed(model: Model, message: Str) -> Routing {
  var conversation = Conversation.new(model)
  _ = conversation.push(message)
  _ = conversation.finish()
  conversation.route([Counselor { name: "P", languages: ["English"] }]) catch e { panic("{e}") }
}

// Sends a message in chunks of random sizes, some of them empty, and gathers all of its spans.
pub fn send_in_chunks(edit conversation: Conversation, message: [u8], seed: Int) -> Report {
  var rng = random.stream(seed, 2), spans = List<Span>(), at = 0
  while at < message.size {
    end = min(at + rng.below(1 + (1 << rng.below(9))), message.size)
    spans.append(conversation.push(message[at..end]))
    at = end
  }

  report = conversation.finish()
  Report { spans: spans + report.spans, shares: report.shares }
}

pub fn label_of_each_letter(model: Model, text: Str) -> List<Label> {
  model.label(text).spans.flat_map(span => {
    chars = text[span.start..span.end].char_list()
    List.filled(chars.count(c => unicode.is_letter(c) or is_enclosed_letter(c)), span.label)
  })
}
