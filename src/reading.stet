// What a message's bytes say, for claims. Each definition looks at the whole text so far, and knows
// nothing of chunks.
part proofs/reading

import ./characters { joins_space, kind }

// The character that the last byte completes. Bytes that aren't valid UTF-8 complete none.
pub spec fn last_character(text: [u8]) -> Char? {
  claim if result is some(c) { c.utf8_size() <= text.size }

  last_of_size(text, 1)
    else last_of_size(text, 2)
    else last_of_size(text, 3)
    else last_of_size(text, 4)
}

spec fn last_of_size(text: [u8], size: Int) -> Char? {
  require 1 <= size <= 4

  if size > text.size { return none }
  (c, width) = try text[text.size - size..].decode_char(0)
  if width == size { c } else { none }
}

// Where a reader would see the next character begin, which is at any prefix signs that end the
// text.
pub spec fn next_start(text: [u8]) -> Int {
  decreases text.size
  claim 0 <= result <= text.size

  if last_character(text) is some(c) and kind(c) is :prefix {
    next_start(text[..text.size - c.utf8_size()])
  } else {
    text.size
  }
}

// The offset of each letter, with any prefix signs that join it.
pub spec fn letter_starts(text: [u8]) -> List<Int> {
  opaque

  decreases text.size
  claim result.size <= text.size

  if text.size == 0 { return [] }
  before = letter_starts(text[..text.size - 1])
  if last_character(text) is some(c) and kind(c) is :letter {
    before + [next_start(text[..text.size - c.utf8_size()])]
  } else {
    before
  }
}

// The last whitespace, and where it ends, along with anything that a reader sees as part of it.
pub spec data Gap { space: Char, end: Int }

// The gap that the next letter would follow, unless a letter has followed it already.
pub spec fn open_gap(text: [u8]) -> Gap? {
  opaque

  decreases text.size
  claim if result is some(gap) { 0 <= gap.end <= text.size }

  if text.size == 0 { return Gap { space: '\n', end: 0 } }
  gap_after(open_gap(text[..text.size - 1]), last_character(text), text.size)
}

// What becomes of a gap at a byte that ends at `end`, and may complete a character.
pub spec fn gap_after(before: Gap?, completed: Char?, end: Int) -> Gap? {
  c = completed else return before
  match kind(c) {
    :space => Gap { space: c, end }
    :letter => none
    :prefix => before
    :mark | :skipped => {
      gap = try before
      if gap.end == end - c.utf8_size() and joins_space(gap.space, c) {
        Gap { ..gap, end }
      } else {
        gap
      }
    }
  }
}

// For each letter, where a span would begin if that were its first. That's the end of the gap
// before it, or the letter itself if another has come since the gap.
pub spec fn span_starts(text: [u8]) -> List<Int> {
  opaque

  decreases text.size
  claim result.size <= text.size

  if text.size == 0 { return [] }
  front = text[..text.size - 1]
  if last_character(text) is some(c) and kind(c) is :letter {
    span_starts(front) + [open_gap(front)?.end else next_start(text[..text.size - c.utf8_size()])]
  } else {
    span_starts(front)
  }
}

// A gap ends here, after a whole character. Or else a letter has come since the last gap, and this
// is the first byte of another whole letter, or of a sign that joins one.
pub spec fn can_begin(text: [u8], at: Int) -> Bool {
  if not (0 <= at <= text.size) { return false }
  gap = open_gap(text[..at]) else return starts_whole(text, at)
  gap.end == at and (at == 0 or last_character(text[..at]) is not none)
}

// These bytes follow whitespace, and are all ASCII digits or punctuation.
pub spec fn are_openers(text: [u8], from: Int, to: Int) -> Bool {
  0 <= from <= to <= text.size
    and (last_character(text[..from]) is some(c) and kind(c) is :space)
    and every at in from..to { text[at] is '!'..='~' and not text[at].is_letter() }
}

// The letters, accents and spaces, with everything else left out.
pub spec fn significant(text: [u8]) -> List<Char> {
  opaque

  decreases text.size

  if text.size == 0 { return [] }
  before = significant(text[..text.size - 1])
  if last_character(text) is some(c) and kind(c) is :letter | :mark | :space {
    before + [c]
  } else {
    before
  }
}

pub spec fn is_rising(offsets: [Int], end: Int) -> Bool {
  (every at in offsets { 0 <= at < end }) and every j in 0..offsets.size {
    every i in 0..j { offsets[i] < offsets[j] }
  }
}
