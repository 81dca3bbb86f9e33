// Learns eleven made-up languages, labels a message that arrives a few bytes at a time, and finds
// the counselors who can read it.
import spotter { Conversation, Counselor, LanguageLetters, Model, Routing, Sample, Span }
import ../made_up

fn print_spans(model: Model, message: Str, spans: [Span]) {
  for span in spans {
    Console.print("{model.name(span.label).pad_end(8)}{message[span.start..span.end].trim()}")
  }
}

fn listed(counts: [LanguageLetters]) -> Text {
  if counts.is_empty() { return "nothing" }
  counts.map(each => "{each.language} {each.letters}").join(", ")
}

fn print_routing(title: Str, routing: Routing) {
  team = routing.team.map(member => member.name).join(" and ")
  Console.print("{title}: {team} (needs {listed(routing.needed)}; misses {listed(routing.missed)})")
  if routing.is_doubtful { Console.print("Ask which language they prefer.") }
}

fn main() {
  languages = made_up.languages()
  samples = languages.map(each => Sample { language: each.name, text: each.text(1000, 0) })
  model = Model.train(samples)

  message = [
    "{languages[2].text(4, 1)}, 0800 567 567, {languages[2].text(3, 2)}.",
    "{languages[7].text(6, 3)}?!",
    "Мне нужна помощь.",
    "{languages[2].text(5, 4)}...",
  ].join(" ")

  var conversation = Conversation.new(model)
  for chunk in message.bytes.chunks(7) { print_spans(model, message, conversation.push(chunk)) }
  report = conversation.finish()
  print_spans(model, message, report.spans)

  Console.print(report.shares.map(share => "{model.name(share.label)} {share.percent}%").join(", "))

  roster: List<Counselor> = [
    Counselor { name: "Thandi", languages: ["Aruvi", "Chamba"] },
    Counselor { name: "Pieter", languages: ["Hirat"] },
    Counselor { name: "Lerato", languages: ["Chamba", "Hirat"] },
  ]

  print_routing("Everyone is free", conversation.route(roster))
  print_routing("Thandi has it", conversation.route(roster, present: "Thandi"))
  print_routing("Overlooking 50 letters", conversation.route(roster, 50, present: "Thandi"))
}
