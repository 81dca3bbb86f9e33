// Sorts characters by the part that they play in a word. Samples and messages are both read by
// these rules.
import unicode

pub type Kind =
  | letter
  | mark  // An accent or the like. It counts inside a word, but can't begin one.
  | space
  | prefix   // A sign that's skipped, but joins the character after it.
  | skipped  // Digits, punctuation, symbols and invisible characters, which say nothing.

pub fn kind(c: Char) -> Kind {
  match c {
    'a'..='z' | 'A'..='Z' => :letter
    ' ' | '\t'..='\r' => :space
    '\u{0}'..='\u{7f}' => :skipped

    // Unicode's categories aren't enough for the next three rows, and would let a span split what a
    // reader sees as one character. These letters attach to the character before them.
    '\u{e33}' | '\u{eb3}' | '\u{ff9e}' | '\u{ff9f}' => :mark
    // These are signs for numbers and abbreviations, most of them Arabic.
    '\u{600}'..='\u{605}' | '\u{6dd}' | '\u{70f}' | '\u{890}' | '\u{891}' | '\u{8e2}' | '\u{110bd}'
      | '\u{110cd}' => :prefix
    // This letter is an emoji, which can be joined to another.
    '\u{2139}' => :skipped
    // These letters are typed as signs beside numbers. The last is the micro sign, and not a Greek
    // mu.
    'º' | 'ª' | '\u{b5}' => :skipped
    // These letters are invisible, and people paste them as blanks.
    '\u{3164}' | '\u{ffa0}' => :skipped

    // Unicode files the letters in parentheses, circles and squares as symbols. Five are emoji too.
    'Ⓜ' | '🅰' | '🅱' | '🅾' | '🅿' => :skipped
    '⒜'..='⒵' | 'Ⓐ'..='Ⓩ' | 'ⓐ'..='ⓩ' | '🄐'..='🄩' | '🄰'..='🅉' | '🅐'..='🅩' | '🅰'..='🆉' => :letter

    else => match unicode.category(c) {
      :uppercase_letter | :lowercase_letter | :titlecase_letter => :letter
      // Those that belong to no script are signs, such as the apostrophe U+02BC.
      :modifier_letter | :other_letter => if unicode.script(c) is :common {
        :skipped
      } else {
        :letter
      }
      :nonspacing_mark | :spacing_mark => if unicode.is_default_ignorable(c) {
        :skipped
      } else {
        :mark
      }
      else => if c.is_space() { :space } else { :skipped }
    }
  }
}

pub type Alphabet = unicode.Script

// The alphabet that has the most of a text's letters, by their size, which is how they're scored.
// It's none if there are no letters.
pub fn main_alphabet(text: Str) -> Alphabet? {
  var sizes = Map<Alphabet, Int>()
  for c in text.chars {
    if kind(c) is :letter { sizes.get_or_insert(alphabet_of(c), 0) += c.utf8_size() }
  }

  sizes.entry_list().max_by(entry => entry.value)?.key
}

// Japanese mixes its own two scripts with Chinese characters, so they count as one alphabet.
fn alphabet_of(letter: Char) -> Alphabet {
  script = unicode.script(letter)
  if script is :hiragana | :katakana { :han } else { script }
}

// The UTF-8 of one or two characters, kept off the heap.
pub type Utf8 { buffer: [u8; 8], size: Size } where size <= 8

pub fn Utf8.bytes(self) -> [u8] { @buffer[..@size] }

// A few letters have punctuation built in, such as the Afrikaans 'n, and that's skipped too.
pub table without_punctuation(c: Char) -> Char {
  'ŉ'  => 'n'
  'ŀ'  => 'l'
  'ẚ'  => 'a'
  else => c
}

// The bytes that are scored for a letter or a mark, which are the same in either case.
pub fn folded(c: Char) -> Utf8 {
  claim result.bytes() == utf8_of(Int(without_punctuation(unicode.fold_char(c))))
  claim if c is 'a'..='z' | 'A'..='Z' { result.bytes() == [u8(Int(c)) | 0x20] }
  claim never panics
  claim terminates

  var utf8 = Utf8 { buffer: [0; 8], size: 0 }
  utf8.add(without_punctuation(unicode.fold_char(c)))
  utf8
}

// Whether a word can be cut between one of its letters or marks and the letter that follows.
pub fn can_cut_between(before: Char, letter: Char) -> Bool {
  claim never panics
  claim terminates

  // Whether a mark joins two letters depends on more than this pair, so assume that it does.
  kind(before) is not :mark and are_apart(before, letter)
}

// Whether a reader sees `c` as part of the whitespace just before it, as an accent on a space is.
pub inline fn joins_space(space: Char, c: Char) -> Bool {
  // ASCII, quotes and emoji often come here and never join, so they're spared the slower test.
  c > '\u{7f}'
    and unicode.category(c) is not :initial_punctuation | :final_punctuation | :other_symbol
    and not are_apart(space, c)
}

fn are_apart(first: Char, second: Char) -> Bool {
  claim never panics
  claim terminates

  var pair = Utf8 { buffer: [0; 8], size: 0 }
  pair.add(first)
  pair.add(second)
  unicode.grapheme_count(pair.bytes().utf8() else panic("two characters are valid UTF-8")) == 2
}

fn Utf8.add(edit self, c: Char) {
  require @size <= 4
  claim @size <= old @size + 4
  claim @bytes() == (old self).bytes() + utf8_of(Int(c))

  code = Int(c)
  size = c.utf8_size()
  lead = match size {
    1 => 0
    2 => 0xc0
    3 => 0xe0
    else => 0xf0
  }

  @buffer[@size] = u8(lead | (code >> (6 * (size - 1))))
  for i in 1..size {
    @buffer[@size + i] = u8(0x80 | ((code >> (6 * (size - 1 - i))) & 0x3f))
  }

  @size += size
}
