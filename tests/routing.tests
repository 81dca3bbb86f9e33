// Who should take a conversation, in cases that were worked out by hand.
import ../spotter {
  Conversation, Counselor, LanguageLetters, Overlook, Routing, RoutingError, Share,
}
import ./helpers/shorthand { message_of, one_word_model, roster_of }

fn conversation_of(messages: [Str]) -> Conversation {
  var conversation = Conversation.new(one_word_model(6))
  for runs in messages {
    _ = conversation.push(message_of(runs))
    _ = conversation.finish()
  }

  conversation
}

fn listed(counts: [LanguageLetters]) -> Text {
  counts.map(each => "{each.language} {each.letters}").join(", ")
}

// The whole answer on one line. It leaves out what's empty, 0 or false, apart from the team.
fn summary(answer: Routing) -> Text {
  var text = "team [{answer.team.map(member => member.name).join(", ")}]"
  if not answer.needed.is_empty() { text.add("; needs {listed(answer.needed)}") }
  if not answer.missed.is_empty() { text.add("; misses {listed(answer.missed)}") }
  if answer.unknown_letters != 0 { text.add("; {answer.unknown_letters} unknown") }
  if answer.is_doubtful { text.add("; doubtful") }
  text
}

fn ask(conversation: Conversation, roster: Str, overlook: Int = 0, present: Str? = none) -> Text {
  summary(conversation.route(roster_of(roster), overlook, present))
}

test "the first counselor who reads it all takes it, unless somebody already has it" {
  conversation = conversation_of(["4A 2B"])
  roster = "P:A Q:BC R:AB S:ABC"
  expect ask(conversation, roster) == "team [R]; needs A 20, B 10"
  expect ask(conversation, roster, present: "P") == "team [P, Q]; needs A 20, B 10"
  expect ask(conversation, roster, present: "Q") == "team [Q, P]; needs A 20, B 10"
  expect ask(conversation, roster, present: "S") == "team [S]; needs A 20, B 10"
}

test "the counselor who reads the most needn't be on the smallest team" {
  expect ask(conversation_of(["3A 3B 3C 3D 1E 2F"]), "P:ABCD Q:ABE R:CDF")
    == "team [R, Q]; needs A 15, B 15, C 15, D 15, F 10, E 5"
}

test "every message counts, and a language that nobody reads is missed" {
  conversation = conversation_of(["4A", "1B 2C"])
  expect ask(conversation, "P:B Q:A") == "team [Q, P]; needs A 20, C 10, B 5; misses C 10"
  expect ask(conversation, "") == "team []; needs A 20, C 10, B 5; misses A 20, C 10, B 5"
}

test "an overlooked language calls nobody in, but is read if that takes no more people" {
  conversation = conversation_of(["6A 1B"])
  expect ask(conversation, "P:A Q:B", 4) == "team [P, Q]; needs A 30, B 5"
  expect ask(conversation, "P:A Q:B", each(5, 100, Int.max_value()))
    == "team [P]; needs A 30; misses B 5"
  expect ask(conversation, "P:A Q:B R:AB", 5) == "team [R]; needs A 30"
}

test "the largest language is needed, even behind unknown text, and a tie goes by the model" {
  expect ask(conversation_of(["2B 2A"]), "P:B Q:A", 10) == "team [Q]; needs A 10; misses B 10"
  expect ask(conversation_of(["2B 5X"]), "P:B", 99) == "team [P]; needs B 10; 25 unknown; doubtful"
}

test "an answer is doubtful if at least half of the letters are unknown" {
  expect ask(conversation_of(["2A 2X"]), "P:A Q:B") == "team [P]; needs A 10; 10 unknown; doubtful"
  expect ask(conversation_of(["3A 2X"]), "P:A Q:B") == "team [P]; needs A 15; 10 unknown"
}

test "with no letters nobody is called, and whoever has the conversation stays" {
  var conversation = conversation_of([])
  expect ask(conversation, "P:A Q:B") == "team []; doubtful"
  _ = conversation.push("0800 567 567")
  _ = conversation.finish()
  expect ask(conversation, "P:A Q:B") == "team []; doubtful"
  expect ask(conversation, "P:A Q:B", present: "Q") == "team [Q]; doubtful"
}

test "a word of the open message counts once its label is final" {
  var conversation = conversation_of(["2A"])
  _ = conversation.push(message_of("15B"))
  expect ask(conversation, "P:A Q:B") == "team [P]; needs A 10"
  _ = conversation.push(message_of("2B"))
  expect ask(conversation, "P:A Q:B") == "team [P, Q]; needs A 10, B 10"
  _ = conversation.finish()
  expect ask(conversation, "P:A Q:B") == "team [Q, P]; needs B 85, A 10"
}

test "text with no whitespace counts once its first piece's label is final" {
  var conversation = conversation_of([])
  _ = conversation.push("ab".repeat(256))
  expect conversation.current_label() is none
  expect ask(conversation, "P:A") == "team []; doubtful"
  _ = conversation.push("a")
  expect conversation.current_label() == :language(0)
  expect ask(conversation, "P:A") == "team [P]; needs A 32"
}

test "a counselor may list no language, or one twice" {
  conversation = conversation_of(["2A 3B"])
  expect ask(conversation, "P: Q:AA R:B") == "team [R, Q]; needs B 15, A 10"
  expect ask(conversation, "P: Q:AA R:B", present: "P") == "team [P, R, Q]; needs B 15, A 10"
}

test "a faulty roster is refused, naming the fault, and the conversation goes on" {
  var conversation = conversation_of(each([], ["4A 2B"]))
  _ = conversation.push(message_of("17C"))
  before = ask(conversation, "P:A Q:C")
  expect ask(conversation, "P:A P:B") fails :repeated_name("P")
  expect ask(conversation, "P:A Q: P:A") fails :repeated_name("P")
  expect ask(conversation, "P:AG") fails :no_such_language("G")
  expect ask(conversation, "P:a") fails :no_such_language("a")
  expect conversation.route([
    Counselor { name: "P", languages: ["unknown"] },
  ]) fails :no_such_language("unknown")
  expect ask(conversation, "P:A", present: "Z") fails :not_on_roster("Z")
  expect ask(conversation, "P:A", present: "p") fails :not_on_roster("p")
  expect ask(conversation, "", present: "P") fails :not_on_roster("P")
  expect ask(conversation, "P:A Q:C") == before
  expect conversation.finish().shares == [Share { label: :language(2), letters: 85, percent: 100 }]
}

test "of several faults, a name comes first, then a language, and then the present counselor" {
  conversation = conversation_of(["1A"])
  expect ask(conversation, "P:G Q: Q: P:", present: "Z") fails :repeated_name("Q")
  expect ask(conversation, "P:AHG Q:I", present: "Z") fails :no_such_language("H")
}

test "a refusal's message names what's at fault" {
  expect "{RoutingError.repeated_name("P")}" == "two counselors are named P"
  expect "{RoutingError.no_such_language("G")}" == "the model has no language named G"
  expect "{RoutingError.not_on_roster("Z")}" == "Z has the conversation, but isn't on the roster"
}

test "a negative number to overlook isn't accepted" {
  expect Overlook.of(-1) is none and Overlook.of(0) == 0
}
