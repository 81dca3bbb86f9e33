// The rules in NOTES.md, tried through the package's public calls.
import random
import ../spotter { Conversation, Label }
import ./helpers/answers { label_of_each_letter, send_in_chunks }
import ./helpers/generators { damaged_text, messy_text, seeds }
import ./helpers/models { languages, model_of }

test "chunks and earlier messages make no difference" (seed: u32) {
  model = model_of(3)
  var conversation = Conversation.new(model)
  for each in seeds(seed) {
    message = damaged_text(4, each)
    expect send_in_chunks(edit conversation, message, each) == model.label(message)
  }
}

test "the current label is that of the next span, and is there once the delay has passed" (
  seed: u32,
) {
  var conversation = Conversation.new(model_of(3)), rng = random.new(seed)
  for each in seeds(seed) {
    // No word here is long enough to be cut, so each space ends exactly one.
    text = List.filled_by(rng.below(12), i => languages[rng.below(4)].text(5, each + i)).join(" ")
    var spans = List<spotter.Span>(), promises = List<(Int, Label)>(), words = 0
    for chunk in text.bytes.chunks(1 + rng.below(40)) {
      spans.append(conversation.push(chunk))
      words += chunk.count(byte => byte == ' ')
      expect (conversation.current_label() is not none) == (words > 15)
      if conversation.current_label() is some(label) { promises.push((spans.size, label)) }
    }

    spans.append(conversation.finish().spans)
    for (next, label) in promises { expect spans[next].label == label }
  }
}

test "the shares are those of the letters in the spans" (seed: u32) {
  model = model_of(3)
  for text in seeds(seed).map(each => messy_text(4, each)) {
    labels = label_of_each_letter(model, text)
    shares = model.label(text).shares
    expect Set.of(shares.map(share => share.label)) == Set.of(labels)
    expect shares.all(share => share.letters == labels.count(label => label == share.label))
    expect shares.sum(share => share.percent) == if labels.is_empty() { 0 } else { 100 }
  }
}

test "conversations that share a model don't disturb each other" {
  model = model_of(3)
  texts = [0, 1].map(i => languages[i].text(30, 1) + " " + languages[2].text(30, i + 1))
  var conversations = texts.map(_ => Conversation.new(model))
  var ended = texts.map(_ => List<spotter.Span>())
  for at in 0..max(texts[0].size, texts[1].size) {
    for i, text in texts {
      if at < text.size {
        ended[i].append(conversations[i].push(text.bytes[at..at + 1]))
      }
    }
  }

  for i, text in texts {
    expect ended[i] + conversations[i].finish().spans == model.label(text).spans
  }
}
