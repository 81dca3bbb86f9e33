// Laws about whole messages, worded from the side of the people who rely on them. This file is only
// here for its proofs, and users can't import it.
import ./spotter { Conversation, Report, Span, are_spans_of }
import ./src/characters { kind }
import ./src/reading { letter_starts }
import ./src/shares { are_shares_of }
import ./src/spans

// Sends one message, cut anywhere by `cuts`, and gathers its spans.
pub fn send(edit conversation: Conversation, text: [u8], cuts: [Size]) -> Report {
  proved require conversation.text() == [] and conversation.ended() == []
  spec found = result.spans

  claim are_spans_of(found, text, (old conversation).made_with())
  claim are_shares_of(result.shares, found)

  // Whatever the bytes, a switch falls at the first byte of a whole letter, or of a sign that joins
  // one. So it's never at an accent, a digit, punctuation or a space.
  claim every i in 1..found.size {
    text.decode_char(found[i].start) is some((c, _)) and kind(c) is :letter | :prefix
  }

  // If the message is text, a caller can cut it at any span.
  claim if is_utf8(text) {
    every span in found { is_utf8(text[span.start..span.end]) }
  }

  // A span's count is that of the letters in it, and a span that has none is a whole message.
  claim every span in found {
    span.letters == letter_starts(text).count(at => span.start <= at < span.end)
      and (found.size == 1 or span.letters > 0)
  }

  var ended = List<Span>(), at: Size = 0
  for cut in cuts {
    invariant at <= text.size and conversation.text() == text[..at]
    invariant conversation.ended() == ended

    end = min(at + cut, text.size)
    ended.append(conversation.push(text[at..end]))
    at = end
  }

  ended.append(conversation.push(text[at..]))
  prove conversation.text() == text
  report = conversation.finish()
  all = ended + report.spans
  proof spans.switches_fall_at_letters(all, text)
  proof spans.letters_are_counted(all, text)
  proof if is_utf8(text) { spans.pieces_are_text(all, text) }
  Report { spans: all, shares: report.shares }
}
