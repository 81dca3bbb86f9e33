// Lemmas about how a text's letters change as it grows.
part of reading

proof fn nothing_ends_inside(text: [u8], c: Char, end: Int) {
  require last_character(text) == c, text.size - c.utf8_size() < end < text.size
  claim last_character(text[..end]) is none
}

// All but the last byte of a character add nothing.
proof fn last_byte_counts(text: [u8], c: Char, end: Int) {
  require last_character(text) == c, text.size - c.utf8_size() <= end < text.size
  decreases end
  claim letter_starts(text[..end]) == letter_starts(text[..text.size - c.utf8_size()])

  if end > text.size - c.utf8_size() {
    nothing_ends_inside(text, c, end)
    last_byte_counts(text, c, end - 1)
  }
}

pub proof fn letters_rise(text: [u8]) {
  decreases text.size
  claim is_rising(letter_starts(text), next_start(text))

  if last_character(text) is some(c) {
    last_byte_counts(text, c, text.size - 1)
    letters_rise(text[..text.size - c.utf8_size()])
  } else if text.size > 0 {
    letters_rise(text[..text.size - 1])
  }
}

pub proof fn one_more_byte(text: [u8], byte: u8) {
  spec longer = text + [byte]
  claim letter_starts(longer)
    == if last_character(longer) is some(c) and kind(c) is :letter {
      letter_starts(text) + [next_start(longer[..longer.size - c.utf8_size()])]
    } else {
      letter_starts(text)
    }

  claim if byte < 0x80 { last_character(longer) == Char(byte) }
}

pub proof fn more_bytes(text: [u8], more: [u8]) {
  decreases more.size
  claim letter_starts(text).is_prefix_of(letter_starts(text + more))

  if more.last() is some(byte) { more_bytes(text, more[..more.size - 1]) }
}

pub proof fn more_ascii_letters(text: [u8], run: [u8]) {
  require every byte in run { byte.is_letter() }
  decreases run.size

  spec count = letter_starts(text).size
  claim letter_starts(text + run).size == count + run.size
  claim if run.size > 0 { letter_starts(text + run)[count] == next_start(text) }

  if run.last() is some(byte) {
    more_ascii_letters(text, run[..run.size - 1])
    one_more_byte(text + run[..run.size - 1], byte)
  }
}

pub spec fn starts_whole(text: [u8], at: Int) -> Bool {
  0 <= at < text.size
    and text[at..min(at + 4, text.size)].decode_char(0) is some((c, _))
    and kind(c) is :letter | :prefix
}

proof fn stays_whole(text: [u8], end: Int, at: Int) {
  require 0 <= end <= text.size, starts_whole(text[..end], at)
  claim starts_whole(text, at)
}

proof fn prefixes_start_whole(text: [u8]) {
  decreases text.size
  claim next_start(text) == text.size or starts_whole(text, next_start(text))

  if last_character(text) is some(c) and kind(c) is :prefix {
    end = text.size - c.utf8_size()
    prefixes_start_whole(text[..end])
  }
}

pub proof fn letters_start_whole(text: [u8]) {
  decreases text.size
  claim every at in letter_starts(text) { starts_whole(text, at) }

  unfold letter_starts(text)
  if text.size > 0 {
    letters_start_whole(text[..text.size - 1])
    prove every at in letter_starts(text[..text.size - 1]) { starts_whole(text, at) } by {
      stays_whole(text, text.size - 1, at)
    }
  }

  if last_character(text) is some(c) and kind(c) is :letter {
    end = text.size - c.utf8_size()
    prefixes_start_whole(text[..end])
    if next_start(text[..end]) < end { stays_whole(text, end, next_start(text[..end])) }
  }
}

// No character has bytes on both sides of the join.
proof fn joined(a: [u8], b: [u8]) {
  require not is_continuation_byte(b, 0)
  decreases b.size
  claim significant(a + b) == significant(a) + significant(b)

  if b.size > 0 {
    joined(a, b[..b.size - 1])
    prove last_character(a + b) == last_character(b)
  }
}

proof fn encoded(c: Char) {
  claim last_character(utf8_of(Int(c))) == c and utf8_of(Int(c)).size == c.utf8_size()
  claim not is_continuation_byte(utf8_of(Int(c)), 0)
}

proof fn skipped_adds_nothing(text: [u8], c: Char, end: Int) {
  require last_character(text) == c, text.size == c.utf8_size(), kind(c) is :skipped
  require 0 <= end <= text.size
  decreases end
  claim significant(text[..end]) == []

  if end > 0 { skipped_adds_nothing(text, c, end - 1) }
}

pub proof fn skipped_is_ignored(before: [u8], c: Char, after: [u8]) {
  spec filler = utf8_of(Int(c))

  require kind(c) is :skipped, not is_continuation_byte(after, 0)

  claim significant(before + filler + after) == significant(before + after)

  encoded(c)
  skipped_adds_nothing(filler, c, filler.size)
  joined(before, filler)
}
