import unicode

test kind {
  'q'        => :letter
  'Ṱ'        => :letter
  '\u{32d}'  => :mark
  '\n'       => :space
  '\u{a0}'   => :space
  '7'        => :skipped
  '’'        => :skipped
  '😀'       => :skipped
  '\u{fe0f}' => :skipped
  '\u{20e3}' => :skipped
}

test can_cut_between {
  'a', 'b'               => true
  '語', '語'             => true
  '\u{94d}', 'ष'         => false
  '\u{1100}', '\u{1161}' => false
}

test "a letter is scored as the UTF-8 of its folded form" (c: Char) {
  expect folded(c).bytes() == "{unicode.fold_char(c)}".bytes
}

expect folded('Š').bytes() == "š".bytes

// The proofs take `kind` as given. This test and the next tie it to Unicode, for every character.
test "no word can begin inside a character" {
  set_time_limit(120s)
  plane = each(0..17)
  for code in plane * 0x1_0000..(plane + 1) * 0x1_0000 {
    c = Char.of(u32(code)) else continue
    if kind(c) is :letter {
      expect starts_anew(c)
    } else {
      expect unicode.grapheme_count("{c}a") == if kind(c) is :prefix { 1 } else { 2 }
    }
  }
}

test "digits and punctuation are skipped, spaces are spaces, and letters count" {
  set_time_limit(120s)
  var uncounted = List<Char>()
  for code in 0..0x11_0000 {
    c = Char.of(u32(code)) else continue
    if unicode.is_digit(c) or unicode.is_punctuation_or_symbol(c) { expect kind(c) == :skipped }
    expect (kind(c) is :space) == c.is_space()
    if kind(c) is :letter {
      expect unicode.is_letter(c)
    } else if unicode.is_letter(c) {
      uncounted.push(c)
    }
  }

  expect uncounted == ['\u{e33}', '\u{eb3}', '\u{2139}', '\u{ff9e}', '\u{ff9f}']
}

fn starts_anew(letter: Char) -> Bool {
  unicode.grapheme_count(" {letter}") == 2 and unicode.grapheme_count("😀\u{200d}{letter}") == 2
}
