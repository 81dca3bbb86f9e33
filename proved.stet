// Laws about whole messages, worded from the side of the people who rely on them. This file is only
// here for its proofs, and users can't import it.
import ./spotter { Conversation, Model, Report, Span, SwitchPenalty, are_spans_of }
import ./src/characters { kind }
import ./src/reading { are_openers, can_begin, letter_starts, span_starts }
import ./src/shares { are_shares_of }
import ./src/spans { runs_of }

// Sends one message, cut anywhere by `cuts`, and gathers its spans.
pub fn send(edit conversation: Conversation, text: [u8], cuts: [Size]) -> Report {
  proved require conversation.text() == [] and conversation.ended() == []
  spec found = result.spans

  claim are_spans_of(found, text, (old conversation).made_with())
  claim are_shares_of(result.shares, found)

  // Whatever the bytes, a switch falls just after whitespace and whatever joins it, or else at a
  // whole letter in the middle of a run.
  claim every i in 1..found.size { can_begin(text, found[i].start) }

  // No switch leaves behind an ASCII quote, bracket or digit that I typed after a space.
  claim every i in 1..found.size {
    every from in 0..found[i].start { not are_openers(text, from, found[i].start) }
  }

  // If the message is text, a caller can cut it at any span.
  claim if is_utf8(text) {
    every span in found { is_utf8(text[span.start..span.end]) }
  }

  // A span's count is that of the letters in it, and a span that has none is a whole message.
  claim every span in found {
    span.letters == letter_starts(text).count(at => span.start <= at < span.end)
      and (found.size == 1 or span.letters > 0)
  }

  var ended = List<Span>(), at: Size = 0
  for cut in cuts {
    invariant at <= text.size and conversation.text() == text[..at]
    invariant conversation.ended() == ended

    end = min(at + cut, text.size)
    ended.append(conversation.push(text[at..end]))
    at = end
  }

  ended.append(conversation.push(text[at..]))
  prove conversation.text() == text
  report = conversation.finish()
  all = ended + report.spans
  proof spans.switches_can_begin(all, text)
  proof spans.openers_stay_with_their_word(all, text)
  proof spans.letters_are_counted(all, text)
  proof if is_utf8(text) { spans.pieces_are_text(all, text) }
  Report { spans: all, shares: report.shares }
}

// However the network cuts a message, and whatever was sent before, it gets the same spans.
pub fn chunks_change_nothing(
  edit a: Conversation,
  edit b: Conversation,
  text: [u8],
  cuts: [Size],
) -> Bool {
  proved require a.text() == [] and a.ended() == [] and b.text() == [] and b.ended() == []
  proved require a.made_with() == b.made_with()
  claim result

  whole = send(edit a, text, []).spans
  in_chunks = send(edit b, text, cuts).spans
  proof spans.runs_decide_spans(whole, in_chunks, span_starts(text), text.size)
  whole == in_chunks
}

// Adding or removing a digit or a punctuation mark, at any place between two characters,
// leaves each span with the label and the letters that it had.
pub fn digits_and_punctuation_change_nothing(
  model: Model,
  penalty: SwitchPenalty,
  before: Str,
  filler: Char,
  after: Str,
) -> ProofOnly<Bool> {
  proved require kind(filler) is :skipped
  proved require before.size + after.size > 0
  claim result

  bare = model.label("{before}{after}", penalty).spans
  filled = model.label("{before}{filler}{after}", penalty).spans
  proof if after.size > 0 { utf8_rest(after) }
  proof reading.skipped_is_ignored(before, filler, after)
  proof_only(runs_of(bare) == runs_of(filled))
}

// For other scripts, a test tries every character.
pub proof fn ascii_digits_and_punctuation_are_skipped(c: Char) {
  require c is '!'..='~', c is not 'a'..='z' | 'A'..='Z'
  claim kind(c) is :skipped
}

// Unicode calls these letters, but they change nothing either.
pub proof fn signs_beside_numbers_are_skipped(c: Char) {
  require c is 'º' | 'ª' | '\u{b5}'
  claim kind(c) is :skipped
}
