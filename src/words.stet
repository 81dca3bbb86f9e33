// Turns the bytes of a message, in chunks that may be cut anywhere, into scored words.
import unicode
import ./characters
import ./decoder { Character, Decoder }
import ./limits { max_size }
import ./reading { open_gap, significant, span_starts }
import ./spelling { Scored, Spelling, context_after, cost, costs_of, spelled, words_of }
import ./tables { Context, Row, Tables, advance, lanes, word_start }

// A word that has this many bytes is cut at its next letter, so that text which has no spaces can
// still change language.
const long_word = 32

// A word that can't be cut, such as a letter under a pile of accents, is scored no further than
// this. That keeps its costs well within 16 bits.
const max_scored = 128

pub type Costs = [u16; lanes]

const max_cost = 255 * max_scored

// What the search relies on: no cost is large, and none is above that of a lane with no language.
pub spec fn are_word_costs(costs: Costs, languages: Int) -> Bool {
  most = costs[lanes - 1]
  most <= max_cost and every k in 0..lanes {
    if k <= languages { costs[k] <= most } else { costs[k] == most }
  }
}

// `start` is where a span would begin at this word. That's just after the whitespace before it, or
// at its first letter if it was cut from a longer word.
pub data Word { start: Int, letters: Int, costs: Costs }

// The last whitespace, and where it ends, along with anything that a reader sees as part of it.
type Whitespace { value: Char, end: Int }

pub type Reader {
  pub readonly decoder: Decoder = Decoder.new(),
  space: Whitespace = Whitespace { value: '\n', end: 0 },  // A message begins as a line does.

  // The rest are of the word that's being read.
  cut_at: Int? = none,  // Its first letter, if it was cut from a longer word.
  letters: Int = 0,
  costs: Costs = [0; lanes],
  scored: Int = 0,  // How many of its bytes have been scored. It's 0 between words.
  context: Context = word_start,
  last: Char = ' ',                                     // Its last letter or mark.
  bytes: ProofOnly<List<u8>> = proof_only([' ', ' ']),  // Its bytes, after two of context.
}

pub spec fn Reader.text(self) -> [u8] { @decoder.text }

pub spec fn Reader.spelling(self, tables: Tables) -> Spelling {
  spelled(tables, significant(@text()))
}

// How many of the text's letters are in words that have been returned.
pub spec fn Reader.letters_given(self) -> Int { span_starts(@text()).size - @letters }

// Holds between calls, if the reader is always given the same tables.
pub spec fn Reader.is_sound(self, tables: Tables) -> Bool {
  expected = @spelling(tables)
  @is_scored(tables)
    and (@bytes, @letters, @last) == (expected.bytes, expected.letters, expected.last)
    and 0 <= @letters <= span_starts(@text()).size
    and (@scored > 0) == (@letters > 0)
    and if @scored == 0 {
      open_gap(@text()) is some(gap)
        and gap.space == @space.value
        and gap.end == @space.end
        and @cut_at is none
    } else {
      open_gap(@text()) is none and @start() == span_starts(@text())[@letters_given()]
    }
}

spec fn Reader.is_scored(self, tables: Tables) -> Bool {
  are_scores_of(@costs, @context, tables, @bytes) and @scored == min(@bytes.size - 2, max_scored)
}

spec fn are_scores_of(costs: Costs, context: Context, tables: Tables, bytes: [u8]) -> Bool {
  bytes.size >= 2
    and context == context_after(bytes)
    and every k in 0..lanes { costs[k] == cost(tables, bytes, k) }
}

// This state comes after `before`, and `word` is what was returned on the way.
pub spec fn Reader.follows(self, before: Reader, word: Word?, tables: Tables) -> Bool {
  @is_sound(tables)
    and span_starts(before.text()).is_prefix_of(span_starts(@text()))
    and @has_placed(before, word)
    and @spelling(tables).words == before.spelling(tables).words + unplaced(word)
}

// The word has the letters that come next, and begins where a span would at the first of them.
pub spec fn Reader.has_placed(self, before: Reader, word: Word?) -> Bool {
  given = word else return @letters_given() == before.letters_given()
  given.letters > 0
    and @letters_given() == before.letters_given() + given.letters
    and span_starts(@text()).get(before.letters_given()) == given.start
}

pub spec fn unplaced(word: Word?) -> List<Scored> {
  if word is some(given) { [Scored { letters: given.letters, costs: given.costs }] } else { [] }
}

pub fn Reader.new() -> Reader { Reader {} }

// Reads from `at` to the end of the next word. Returns none if the chunk runs out first.
pub inline fn Reader.next(edit self, tables: Tables, chunk: [u8], edit at: Size) -> Word? {
  require at <= chunk.size
  proved require @is_sound(tables) and @text().size + chunk.size - at <= max_size
  claim @follows(old self, result, tables)
  claim old at <= at <= chunk.size and @text() == (old self).text() + chunk[old at..at]
  claim if result is none { at == chunk.size } else { at > old at }
  claim never panics
  claim terminates
  claim never allocates

  while at < chunk.size {
    decreases chunk.size - at
    invariant @follows(old self, none, tables)
    invariant old at <= at <= chunk.size and @text() == (old self).text() + chunk[old at..at]

    if @scored < long_word and chunk[at].is_letter() {
      @read_ascii_letters(tables, chunk, edit at)
      if at == chunk.size { break }
    }

    byte = chunk[at]
    at += 1
    if byte == ' ' {
      proof reading.one_more_byte(@text(), byte)
      proof spelling.one_more_byte(tables, @text(), byte)
      prove chunk[at - 1..at] == [byte]
      @decoder.read_ascii(chunk[at - 1..at])
      if @read_space(tables, ' ') is some(word) { return word }
    } else if @read_other(tables, byte) is some(word) {
      return word
    }
  }

  none
}

// Ends the message, and returns its last word if no space had ended that.
pub fn Reader.finish(edit self, tables: Tables) -> Word? {
  proved require @is_sound(tables)
  claim @has_placed(old self, result) and @text() == (old self).text()
  claim words_of(tables, significant(@text())) == @spelling(tables).words + unplaced(result)
  claim @letters_given() == span_starts(@text()).size

  if @scored > 0 { @end_word(tables) } else { none }
}

// This is the hot loop. It does for a run of ASCII letters what `add` does for any letter.
inline fn Reader.read_ascii_letters(edit self, tables: Tables, chunk: [u8], edit at: Size) {
  proved require @is_sound(tables) and @scored < long_word and at < chunk.size
  proved require chunk[at].is_letter() and @text().size + chunk.size - at <= max_size
  claim @follows(old self, none, tables)
  claim old at <= at <= chunk.size and @text() == (old self).text() + chunk[old at..at]
  claim never panics
  claim terminates

  from = at
  end = min(chunk.size, from + long_word - @scored)
  var costs = @costs, context = @context
  spec var bytes = @bytes
  while at < end {
    invariant are_scores_of(costs, context, tables, bytes)
    invariant bytes == @bytes + chunk[from..at].map(each => each | 0x20)

    byte = chunk[at] | 0x20
    if byte < 'a' or byte > 'z' { break }
    proof spelling.one_more_run(tables, bytes, byte)
    spec bytes += [byte]
    add_row(edit costs, tables.costs(context, byte))
    context = advance(context, byte)
    at += 1
  }

  proof reading.more_ascii_letters(@text(), chunk[from..at])
  proof spelling.more_ascii_letters(tables, @text(), chunk[from..at])
  @decoder.read_ascii(chunk[from..at])
  @costs = costs
  @letters += at - from
  @scored += at - from
  @context = context
  @last = Char(chunk[at - 1])
  @bytes = proof_only(bytes)
}

// Takes any byte.
inline fn Reader.read_other(edit self, tables: Tables, byte: u8) -> Word? {
  proved require @is_sound(tables) and @text().size < max_size
  claim @follows(old self, result, tables)
  claim @text() == (old self).text() + [byte]
  claim never panics
  claim terminates

  proof reading.one_more_byte(@text(), byte)
  proof spelling.one_more_byte(tables, @text(), byte)
  c = try @decoder.read(byte)
  match c.kind {
    :prefix => none
    :space => @read_space(tables, c.value)
    :mark if @scored > 0 => {
      @add(tables, c.value)
      none
    }
    :skipped if @scored > 0 => none
    :mark | :skipped => {
      @join_to_space(c.value)
      none
    }
    :letter => @read_letter(tables, c, proof_only((old self).spelling(tables)))
  }
}

// Takes the letter that was just decoded, and returns any piece of a long word that it cuts off.
inline fn Reader.read_letter(
  edit self,
  tables: Tables,
  c: Character,
  before: ProofOnly<Spelling>,
) -> Word? {
  spec after = before.then(tables, c.value)

  proved require characters.kind(c.value) is :letter
    and @is_scored(tables)
    and 0 <= @letters < max_size
  proved require (@bytes, @letters, @last) == (before.bytes, before.letters, before.last)
  claim @is_scored(tables) and (@bytes, @letters, @last) == (after.bytes, after.letters, after.last)
  claim after.words == before.words + unplaced(result)

  is_cut = @scored >= long_word and characters.can_cut_between(@last, c.value)
  piece: Word? = if is_cut { @take_word(tables) } else { none }
  if is_cut { @cut_at = c.start }
  @letters += 1
  @add(tables, c.value)
  piece
}

// Ends any word at the whitespace that was just decoded.
inline fn Reader.read_space(edit self, tables: Tables, space: Char) -> Word? {
  proved require @is_scored(tables)

  word: Word? = if @scored > 0 { @end_word(tables) } else { none }
  @space = Whitespace { value: space, end: @decoder.size }
  word
}

// Takes a character that was just decoded between words. If it joins the whitespace it stays with
// that, so that no span begins inside a character.
inline fn Reader.join_to_space(edit self, c: Char) {
  touches = @space.end == @decoder.size - c.utf8_size()
  if touches and characters.joins_space(@space.value, c) { @space.end = @decoder.size }
}

inline fn Reader.add(edit self, tables: Tables, c: Char) {
  proved require @is_scored(tables)
  claim @is_scored(tables)
  claim @bytes == old @bytes + utf8_of(Int(characters.without_punctuation(unicode.fold_char(c))))

  folded = characters.folded(c)
  for byte in folded.bytes() { @score(tables, byte) }

  @last = c
}

inline fn Reader.score(edit self, tables: Tables, byte: u8) {
  proved require @is_scored(tables)
  claim @is_scored(tables) and @bytes == old @bytes + [byte]

  if @scored < max_scored {
    add_row(edit @costs, tables.costs(@context, byte))
    @scored += 1
  }

  @context = advance(@context, byte)
  @bytes = proof_only(@bytes + [byte])
}

// The sums are written as wrapping ones so that they make one vector addition, but are exact.
inline fn add_row(edit costs: Costs, row: Row) {
  proved require every each in costs { each <= max_cost }
  claim every k in 0..lanes { costs[k] == (old costs)[k] + row[k] }

  for k in 0..lanes { costs[k] +%= u16(row[k]) }
}

inline fn Reader.end_word(edit self, tables: Tables) -> Word {
  proved require @is_scored(tables)
  claim @is_scored(tables) and @bytes == [' ', ' '] and @letters == 0 and @cut_at is none
  claim result == Word {
    start: (old self).start(),
    letters: old @letters,
    costs: costs_of(tables, old @bytes + [' ']),
  }

  @score(tables, ' ')
  word = @take_word(tables)
  @context = word_start
  @bytes = proof_only([' ', ' '])
  word
}

inline fn Reader.take_word(edit self, tables: Tables) -> Word {
  proved require @is_scored(tables)
  claim @is_scored(tables) and @bytes == (old @bytes)[(old @bytes).size - 2..] and @letters == 0
  claim result == Word {
    start: (old self).start(),
    letters: old @letters,
    costs: costs_of(tables, old @bytes),
  }

  word = Word { start: @start(), letters: @letters, costs: @costs }
  @scored = 0
  @bytes = proof_only(@bytes[@bytes.size - 2..])
  @cut_at = none
  @letters = 0
  @costs = [0; lanes]
  word
}

// Where a span would begin at the word that's being read.
inline fn Reader.start(self) -> Int { @cut_at else @space.end }
