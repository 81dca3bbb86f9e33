import unicode
import ../tests/helpers/unicode_properties { is_enclosed_letter }

test kind {
  'q'        => :letter
  'Ṱ'        => :letter
  '\u{32d}'  => :mark
  '\n'       => :space
  '\u{a0}'   => :space
  '7'        => :skipped
  '’'        => :skipped
  '😀'       => :skipped
  '\u{fe0f}' => :skipped
  '\u{20e3}' => :skipped
}

test main_alphabet {
  "Ṱhoho ya ḽiṅwalo"      => :latin
  "напишите мне в Signal" => :cyrillic
  "请在 Signal 上找我"    => :han
  "たすけて"              => :han
  "12 \u{301}?!"          => none
}

test can_cut_between {
  'a', 'b'               => true
  '語', '語'             => true
  '\u{94d}', 'ष'         => false
  '\u{1100}', '\u{1161}' => false
}

test "a letter is scored as the UTF-8 of its folded form" (c: Char) {
  expected = match c {
    'ŉ' => 'n'
    'Ŀ' | 'ŀ' => 'l'
    'ẚ' => 'a'
    else => unicode.fold_char(c)
  }

  expect folded(c).bytes() == "{expected}".bytes
}

expect folded('Š').bytes() == "š".bytes

// The proofs take `kind` as given. This test and the next tie it to Unicode, for every character.
test "no word can begin inside a character" {
  set_time_limit(120s)
  plane = each(0..17)
  for code in plane * 0x1_0000..(plane + 1) * 0x1_0000 {
    c = Char.of(u32(code)) else continue
    if kind(c) is :letter {
      expect starts_anew(c)
    } else {
      expect unicode.grapheme_count("{c}a") == if kind(c) is :prefix { 1 } else { 2 }
    }
  }
}

// A span begins after whatever joins the whitespace, so nothing that opens a word may join it.
test "what joins a space is what a reader sees as part of it, and is no digit or punctuation" {
  set_time_limit(120s)
  plane = each(0..17)
  for code in plane * 0x1_0000..(plane + 1) * 0x1_0000 {
    c = Char.of(u32(code)) else continue
    expect joins_space(' ', c) == (unicode.grapheme_count(" {c}") == 1)
    if not joins_space(' ', c) {
      expect unicode.grapheme_count(" \u{94d}\u{200d}{c}") == 2
    } else {
      expect kind(c) is :mark | :skipped and not unicode.category(c).label.starts_with("P")
      expect not unicode.is_digit(c) and not joins_space('\n', c)
    }
  }
}

test "digits and punctuation are skipped, spaces are spaces, and letters count" {
  set_time_limit(120s)
  var uncounted = List<Char>(), signs = 0, enclosed = 0
  for code in 0..0x11_0000 {
    c = Char.of(u32(code)) else continue
    if is_enclosed_letter(c) {
      expect kind(c) == :letter
      enclosed += 1
      continue
    }

    if unicode.is_digit(c) or unicode.is_punctuation_or_symbol(c) { expect kind(c) == :skipped }
    expect (kind(c) is :space) == c.is_space()
    if kind(c) is :letter {
      expect unicode.is_letter(c)
    } else if unicode.is_letter(c) {
      if has_script(c) { uncounted.push(c) } else { signs += 1 }
    }
  }

  expect uncounted == ['ª', 'º', '\u{e33}', '\u{eb3}', '\u{3164}', '\u{ffa0}']
  expect signs == 67
  expect enclosed == 7 * 26 - 5
}

// Unicode's category alone isn't enough: it also gives blanks, apostrophes and dashes as letters.
test "a letter can be seen, belongs to an alphabet, and is scored without any punctuation in it" {
  set_time_limit(120s)
  var invisible = List<Char>(), stray = List<Char>(), punctuated = List<Char>()
  for code in 0..0x11_0000 {
    c = Char.of(u32(code)) else continue
    if kind(c) is not :letter or is_enclosed_letter(c) { continue }
    parts = unicode.nfkc("{c}").char_list()
    if unicode.is_default_ignorable(c) { invisible.push(c) }
    if not has_script(c) and not parts.any(part => has_script(part)) { stray.push(c) }
    if parts.size > 1
        and parts.filter(part => has_script(part)) is [letter]
        and parts.all(part => kind(part) is not :mark)
        and folded(c).bytes() != folded(letter).bytes() {
      punctuated.push(c)
    }
  }

  // These two stand for the missing part of a Korean syllable, which a span mustn't split.
  expect (invisible, stray, punctuated) == (['\u{115f}', '\u{1160}'], [], [])
}

fn has_script(c: Char) -> Bool { unicode.script(c) is not :common | :inherited }

fn starts_anew(letter: Char) -> Bool {
  unicode.grapheme_count(" {letter}") == 2 and unicode.grapheme_count("😀\u{200d}{letter}") == 2
}
