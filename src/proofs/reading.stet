// Lemmas about how a text's letters change as it grows.
part of reading

proof fn nothing_ends_inside(text: [u8], c: Char, end: Int) {
  require last_character(text) == c, text.size - c.utf8_size() < end < text.size
  claim last_character(text[..end]) is none
}

// All but the last byte of a character add nothing.
proof fn last_byte_counts(text: [u8], c: Char, end: Int) {
  require last_character(text) == c, text.size - c.utf8_size() <= end < text.size
  decreases end

  spec before = text[..text.size - c.utf8_size()]
  claim letter_starts(text[..end]) == letter_starts(before)
  claim span_starts(text[..end]) == span_starts(before)
    and open_gap(text[..end]) == open_gap(before)

  if end > text.size - c.utf8_size() {
    nothing_ends_inside(text, c, end)
    last_byte_counts(text, c, end - 1)
  }
}

pub proof fn letters_rise(text: [u8]) {
  decreases text.size
  claim is_rising(letter_starts(text), next_start(text))

  if last_character(text) is some(c) {
    last_byte_counts(text, c, text.size - 1)
    letters_rise(text[..text.size - c.utf8_size()])
  } else if text.size > 0 {
    letters_rise(text[..text.size - 1])
  }
}

// A span that begins with a letter has that letter, and none of those before it.
pub spec fn interleave(starts: [Int], letters: [Int]) -> Bool {
  starts.size == letters.size
    and (every i in 0..starts.size { 0 <= starts[i] <= letters[i] })
    and every i in 1..starts.size { letters[i - 1] < starts[i] }
}

pub proof fn starts_interleave(text: [u8]) {
  decreases text.size
  claim interleave(span_starts(text), letter_starts(text))
  claim if open_gap(text) is some(gap) {
    gap.end <= next_start(text) and every at in letter_starts(text) { at < gap.end }
  }

  if last_character(text) is some(c) {
    last_byte_counts(text, c, text.size - 1)
    letters_rise(text[..text.size - c.utf8_size()])
    starts_interleave(text[..text.size - c.utf8_size()])
  } else if text.size > 0 {
    starts_interleave(text[..text.size - 1])
  }
}

pub proof fn starts_rise(text: [u8]) {
  claim is_rising(span_starts(text), next_start(text))

  letters_rise(text)
  starts_interleave(text)
}

pub proof fn one_more_byte(text: [u8], byte: u8) {
  spec longer = text + [byte]
  claim span_starts(longer)
    == if last_character(longer) is some(c) and kind(c) is :letter {
      span_starts(text)
        + [open_gap(text)?.end else next_start(longer[..longer.size - c.utf8_size()])]
    } else {
      span_starts(text)
    }

  claim open_gap(longer) == gap_after(open_gap(text), last_character(longer), longer.size)
  claim if byte < 0x80 { last_character(longer) == Char(byte) }
}

pub proof fn more_bytes(text: [u8], more: [u8]) {
  decreases more.size
  claim span_starts(text).is_prefix_of(span_starts(text + more))

  if more.last() is some(byte) { more_bytes(text, more[..more.size - 1]) }
}

pub proof fn more_ascii_letters(text: [u8], run: [u8]) {
  require every byte in run { byte.is_letter() }
  decreases run.size

  spec count = span_starts(text).size
  claim span_starts(text + run).size == count + run.size
  claim if run.size > 0 { open_gap(text + run) is none }
  claim if run.size > 0 and open_gap(text) is some(gap) {
    span_starts(text + run)[count] == gap.end
  }

  if run.last() is some(byte) { more_ascii_letters(text, run[..run.size - 1]) }
}

pub spec fn starts_whole(text: [u8], at: Int) -> Bool {
  0 <= at < text.size
    and text[at..min(at + 4, text.size)].decode_char(0) is some((c, _))
    and kind(c) is :letter | :prefix
}

proof fn stays_whole(text: [u8], end: Int, at: Int) {
  require 0 <= end <= text.size, starts_whole(text[..end], at)
  claim starts_whole(text, at)
}

proof fn prefixes_start_whole(text: [u8]) {
  decreases text.size
  claim next_start(text) == text.size or starts_whole(text, next_start(text))

  if last_character(text) is some(c) and kind(c) is :prefix {
    end = text.size - c.utf8_size()
    prefixes_start_whole(text[..end])
  }
}

// Prefix signs leave a gap as it was.
proof fn prefixes_keep_gap(text: [u8]) {
  decreases text.size
  claim open_gap(text[..next_start(text)]) == open_gap(text)

  if last_character(text) is some(c) and kind(c) is :prefix {
    last_byte_counts(text, c, text.size - 1)
    prefixes_keep_gap(text[..text.size - c.utf8_size()])
  }
}

proof fn gap_ends_whole(text: [u8]) {
  decreases text.size
  claim if open_gap(text) is some(gap) { can_begin(text, gap.end) }

  if text.size > 0 { gap_ends_whole(text[..text.size - 1]) }
}

proof fn letter_can_begin(text: [u8], c: Char) {
  spec before = text[..text.size - c.utf8_size()]

  require last_character(text) == c, kind(c) is :letter

  claim can_begin(text, open_gap(text[..text.size - 1])?.end else next_start(before))

  last_byte_counts(text, c, text.size - 1)
  if open_gap(before) is some(gap) {
    gap_ends_whole(before)
  } else {
    prefixes_start_whole(before)
    prefixes_keep_gap(before)
    if next_start(before) < before.size { stays_whole(text, before.size, next_start(before)) }
  }
}

pub proof fn starts_can_begin(text: [u8]) {
  decreases text.size
  claim every at in span_starts(text) { can_begin(text, at) }

  if text.size > 0 { starts_can_begin(text[..text.size - 1]) }

  if last_character(text) is some(c) and kind(c) is :letter { letter_can_begin(text, c) }
}

pub proof fn begins_at_boundary(text: [u8], at: Int) {
  require is_utf8(text), can_begin(text, at), at > 0
  claim not is_continuation_byte(text, at)
}

// Digits and punctuation after whitespace leave its gap open, and don't move its end.
pub proof fn openers_keep_gap(text: [u8], from: Int, to: Int) {
  require are_openers(text, from, to)
  decreases to
  claim open_gap(text[..to]) is some(gap) and gap.end == from

  if to > from { openers_keep_gap(text, from, to - 1) }
}

// No character has bytes on both sides of the join.
proof fn joined(a: [u8], b: [u8]) {
  require not is_continuation_byte(b, 0)
  decreases b.size
  claim significant(a + b) == significant(a) + significant(b)

  if b.size > 0 {
    joined(a, b[..b.size - 1])
    prove last_character(a + b) == last_character(b)
  }
}

proof fn encoded(c: Char) {
  claim last_character(utf8_of(Int(c))) == c and utf8_of(Int(c)).size == c.utf8_size()
  claim not is_continuation_byte(utf8_of(Int(c)), 0)
}

proof fn skipped_adds_nothing(text: [u8], c: Char, end: Int) {
  require last_character(text) == c, text.size == c.utf8_size(), kind(c) is :skipped
  require 0 <= end <= text.size
  decreases end
  claim significant(text[..end]) == []

  if end > 0 { skipped_adds_nothing(text, c, end - 1) }
}

pub proof fn skipped_is_ignored(before: [u8], c: Char, after: [u8]) {
  spec filler = utf8_of(Int(c))

  require kind(c) is :skipped, not is_continuation_byte(after, 0)

  claim significant(before + filler + after) == significant(before + after)

  encoded(c)
  skipped_adds_nothing(filler, c, filler.size)
  joined(before, filler)
}
