// Learns eleven made-up languages, and labels a message that arrives a few bytes at a time.
import spotter { Conversation, Model, Sample, Span }
import ../made_up

fn print_spans(model: Model, message: Str, spans: [Span]) {
  for span in spans {
    Console.print("{model.name(span.label).pad_end(8)}{message[span.start..span.end].trim()}")
  }
}

fn main() {
  languages = made_up.languages()
  samples = languages.map(each => Sample { language: each.name, text: each.text(1000, 0) })
  model = Model.train(samples)

  message = [
    "{languages[2].text(4, 1)}, 0800 567 567, {languages[2].text(3, 2)}.",
    "{languages[7].text(6, 3)}?!",
    "Мне нужна помощь.",
    "{languages[2].text(5, 4)}...",
  ].join(" ")

  var conversation = Conversation.new(model)
  for chunk in message.bytes.chunks(7) { print_spans(model, message, conversation.push(chunk)) }
  report = conversation.finish()
  print_spans(model, message, report.spans)

  Console.print(report.shares.map(share => "{model.name(share.label)} {share.percent}%").join(", "))
}
