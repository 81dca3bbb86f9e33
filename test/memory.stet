// Checks that a conversation's memory doesn't grow, however long it goes on.
import spotter { Conversation, Counselor, Model, Sample }
import unix { Process }
import ../made_up

// Each load that is sent has at least five million characters or messages, so keeping one byte for
// each would pass this several times over.
const allowed_growth = 1_000_000

fn peak_memory() -> Int {
  :ok(_, _, peak) = Process.resource_usage() else panic("the peak memory can't be read")
  peak
}

// Sends 40 MB, either as one message or as a message for each chunk.
fn send(edit conversation: Conversation, chunk: [u8], is_one_message: Bool) {
  for _ in 0..40_000_000 / chunk.size {
    _ = conversation.push(chunk)
    if not is_one_message { _ = conversation.finish() }
  }

  _ = conversation.finish()
}

// Asks after each piece of one long message. The least allocation that was kept would be seen.
fn keep_asking(edit conversation: Conversation, language: made_up.Language) {
  roster: List<Counselor> = [Counselor { name: "Thandi", languages: [language.name] }]
  chunk = language.text(4, 1) + " "
  for _ in 0..200_000 {
    _ = conversation.push(chunk)
    _ = conversation.route(roster)
  }

  _ = conversation.finish()
}

fn main() {
  languages = made_up.languages()
  samples = languages.map(each => Sample { language: each.name, text: each.text(100, 0) })
  var conversation = Conversation.new(Model.train(samples))
  before = peak_memory()

  keep_asking(edit conversation, languages[0])
  mixed = languages.map(each => each.text(4, 1) + ". ").join("")
  send(edit conversation, mixed, true)
  for unit in ["x", "x ", "7,", "語", "\u{301}", "\u{600}"] {
    send(edit conversation, "x" + unit.repeat(1000), true)
  }

  send(edit conversation, "ba ke lo", false)
  growth = peak_memory() - before
  if growth > allowed_growth { panic("memory grew by {growth} bytes") }

  // An earlier, higher peak would hide a leak, so show that one would have been seen.
  var kept = List<spotter.Span>()
  while kept.size < 200_000 { kept.append(conversation.push(mixed)) }
  if peak_memory() - before <= allowed_growth { panic("keeping {kept.size} spans wasn't seen") }
}
