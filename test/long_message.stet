// Streams long messages, ordinary and hostile, through the built package.
import spotter { Conversation, Model, Sample }
import ../made_up

const message_size = 20_000_000

// Sends one message that repeats the chunk, checks that its spans cover it, and counts them.
fn count_spans(model: Model, chunk: [u8]) -> Int {
  var conversation = Conversation.new(model), covered = 0, count = 0
  repeats = message_size / chunk.size
  for i in 0..=repeats {
    for span in if i < repeats { conversation.push(chunk) } else { conversation.finish().spans } {
      if span.start != covered { panic("a span starts at {span.start} and not {covered}") }
      (covered, count) = (span.end, count + 1)
    }
  }

  if covered != repeats * chunk.size { panic("the spans stop at {covered}") }
  count
}

fn main() {
  languages = made_up.languages()
  samples = languages.map(each => Sample { language: each.name, text: each.text(1000, 0) })
  model = Model.train(samples)

  all_eleven = languages.map(each => each.text(20, 1) + ". ").join("")
  if count_spans(model, all_eleven) != 11 * (message_size / all_eleven.size) {
    panic("each phrase should be one span")
  }

  for unit in ["x", "x ", "7,", "語", "\u{301}", "\u{600}"] {
    if count_spans(model, "x" + unit.repeat(1000)) != 1 { panic("{unit} should make one span") }
  }

  _ = count_spans(model, Random.bytes(4096))
}
