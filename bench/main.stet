// Times training, and labeling of text that moves among all eleven made-up languages.
import ../made_up
import ../spotter { Conversation, Model, Sample }

const repeats = 100

// Sends the text many times, either as one message or as a message for each chunk.
fn time(title: Str, model: Model, text: [u8], chunk_size: Int, is_one_message: Bool) {
  start = Clock.monotonic()
  var conversation = Conversation.new(model), spans = 0
  for _ in 0..repeats {
    for chunk in text.chunks(chunk_size) {
      spans += conversation.push(chunk).size
      if not is_one_message { spans += conversation.finish().spans.size }
    }
  }

  spans += conversation.finish().spans.size
  megabytes = F64(repeats * text.size) / 1e6
  speed = megabytes / (Clock.monotonic() - start).float_seconds()
  Console.print("{title}: {megabytes.to_fixed(0)} MB, {spans} spans, {speed.to_fixed(0)} MB/s")
}

fn main() {
  languages = made_up.languages()
  samples = languages.map(each => Sample { language: each.name, text: each.text(10_000, 0) })
  start = Clock.monotonic()
  model = Model.train(samples)
  Console.print(
    "training: {samples.sum(sample => sample.text.size)} bytes in {Clock.monotonic() - start}"
  )

  text = List.filled_by(12_000, i => languages[i % languages.size].text(12, i + 1)).join(". ")
  time("one long message", model, text, 4096, true)
  time(
    "the same without its accented letters",
    model,
    text.bytes.filter(byte => byte < 0x80),
    4096,
    true,
  )
  time("every word in curly quotes", model, text.replace(" ", "” “"), 4096, true)
  time("messages of 160 bytes", model, text, 160, false)
  time("one byte at a time", model, text, 1, true)
}
