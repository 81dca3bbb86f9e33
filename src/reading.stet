// What a message's bytes say, for claims. Each definition looks at the whole text so far, and knows
// nothing of chunks.
part proofs/reading

import ./characters { kind }

// The character that the last byte completes. Bytes that aren't valid UTF-8 complete none.
pub spec fn last_character(text: [u8]) -> Char? {
  claim if result is some(c) { c.utf8_size() <= text.size }

  last_of_size(text, 1)
    else last_of_size(text, 2)
    else last_of_size(text, 3)
    else last_of_size(text, 4)
}

spec fn last_of_size(text: [u8], size: Int) -> Char? {
  require 1 <= size <= 4

  if size > text.size { return none }
  (c, width) = try text[text.size - size..].decode_char(0)
  if width == size { c } else { none }
}

// Where a reader would see the next character begin, which is at any prefix signs that end the
// text.
pub spec fn next_start(text: [u8]) -> Int {
  decreases text.size
  claim 0 <= result <= text.size

  if last_character(text) is some(c) and kind(c) is :prefix {
    next_start(text[..text.size - c.utf8_size()])
  } else {
    text.size
  }
}

// The offset of each letter, with any prefix signs that join it.
pub spec fn letter_starts(text: [u8]) -> List<Int> {
  opaque

  decreases text.size
  claim result.size <= text.size

  if text.size == 0 { return [] }
  before = letter_starts(text[..text.size - 1])
  if last_character(text) is some(c) and kind(c) is :letter {
    before + [next_start(text[..text.size - c.utf8_size()])]
  } else {
    before
  }
}

// The letters, accents and spaces, with everything else left out.
pub spec fn significant(text: [u8]) -> List<Char> {
  opaque

  decreases text.size

  if text.size == 0 { return [] }
  before = significant(text[..text.size - 1])
  if last_character(text) is some(c) and kind(c) is :letter | :mark | :space {
    before + [c]
  } else {
    before
  }
}

pub spec fn is_rising(offsets: [Int], end: Int) -> Bool {
  (every at in offsets { 0 <= at < end }) and every j in 0..offsets.size {
    every i in 0..j { offsets[i] < offsets[j] }
  }
}
