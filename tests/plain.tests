// A slow and obvious labeler, to check the real one against. It reads the whole message at once,
// and keeps every labeling in full. It shares only the score tables with the real one, and
// plain_costs.tests checks those.
import unicode
import ../spotter { Label, Model, Span }
import ../src/tables { Tables }
import ./helpers/generators { damaged_text }
import ./helpers/models { samples, tables_of }
import ./helpers/unicode_properties { is_enclosed_letter }

// `scored` is the word's folded bytes, after the two that come before them.
data Word { start: Int, letters: Int, scored: List<u8> }

fn are_joined(a: Str, b: Str) -> Bool { unicode.grapheme_count(a + b) == 1 }

// A few of Unicode's letters act as accents, one is an emoji, and some are blanks or signs.
fn is_letter(c: Char) -> Bool {
  if is_enclosed_letter(c) { return true }
  is_blank = unicode.is_default_ignorable(c) and not are_joined("\u{1100}", "{c}")
  is_sign = c is 'º' | 'ª' | '\u{b5}'
    or (unicode.script(c) is :common and unicode.category(c).label is "Lm" | "Lo")
  unicode.is_letter(c) and not are_joined("😀\u{200d}", "{c}") and not is_blank and not is_sign
}

fn is_accent(c: Char) -> Bool {
  if unicode.is_letter(c) { return are_joined("a", "{c}") }
  unicode.category(c) is :nonspacing_mark | :spacing_mark and not unicode.is_default_ignorable(c)
}

// Where a letter begins, with any signs that join it from the front.
fn start_of(message: [u8], letter_at: Int) -> Int {
  for at in max(letter_at - 4, 0)..letter_at {
    (c, size) = message.decode_char(at) else continue
    if at + size == letter_at and not is_letter(c) and are_joined("{c}", "a") {
      return start_of(message, at)
    }
  }

  letter_at
}

// Where the text in front of a word begins: after the last whitespace, as a reader sees it.
fn front_of(message: [u8], word_at: Int) -> Int {
  for at in reverse 0..word_at {
    (c, _) = message.decode_char(at) else continue
    if not c.is_space() { continue }
    var valid = ""
    while message.decode_char(at + valid.size) is some((next, _)) { valid.push_char(next) }
    return at + unicode.first_graphemes(valid, 1).size
  }

  0
}

// The runs of letters and accents between spaces, with the offset of each character.
fn runs(message: [u8]) -> List<List<(Int, Char)>> {
  var found: List<List<(Int, Char)>> = [[]]
  for at in 0..message.size {
    (c, _) = message.decode_char(at) else continue
    if c.is_space() { found.push([]) }
    edit run = found[found.size - 1]
    if is_letter(c) or (is_accent(c) and not run.is_empty()) {
      run.push((start_of(message, at), c))
    }
  }

  found.filter(run => not run.is_empty())
}

fn words(message: [u8]) -> List<Word> {
  var found = List<Word>()
  for run in runs(message) {
    start = front_of(message, run[0].0)
    var word = Word { start, letters: 0, scored: copy "  ".bytes }, before = ' '
    for (at, c) in run {
      if word.scored.size >= 2 + 32
          and is_letter(c)
          and not is_accent(before)
          and not are_joined("{before}", "{c}") {
        found.push(Word { ..word, scored: copy word.scored.first_items(2 + 128) })
        word = Word { start: at, letters: 0, scored: copy word.scored.last_items(2) }
      }

      word.letters += Int(is_letter(c))
      word.scored.extend(
        "{unicode.fold_char(c)}".replace("ŉ", "n").replace("ŀ", "l").replace("ẚ", "a")
      )
      before = c
    }

    word.scored.push(' ')
    found.push(Word { ..word, scored: copy word.scored.first_items(2 + 128) })
  }

  found
}

fn cost(tables: Tables, word: Word, lane: Int) -> Int {
  var total = 0
  for i in 2..word.scored.size {
    context = u16(word.scored[i - 2]) * 256 + u16(word.scored[i - 1])
    total += tables.costs(context, word.scored[i])[lane]
  }

  total
}

data Labeling { cost: Int, lanes: List<Int> }

// Keeps the labels that are already decided, and takes the rest from the labelings within 2 bits of
// the best.
fn verdict(decided: [Int], labelings: [Labeling]) -> Labeling {
  least = labelings.map(each => each.cost).min() else panic("there's always unknown")
  close = labelings.filter(each => each.cost <= least + 2 * 8)
  var lanes = copy decided
  for i in decided.size..close[0].lanes.size {
    votes = Set.of(close.map(each => each.lanes[i]))
    before = lanes.last() else 0
    lanes.push(
      if votes.size == 1 { close[0].lanes[i] } else if votes.has(before) { before } else { 0 }
    )
  }

  Labeling { cost: least, lanes }
}

fn plain_spans(tables: Tables, languages: Int, penalty_bits: Int, message: [u8]) -> List<Span> {
  all = words(message)
  var labelings = List.filled_by(languages + 1, lane => Labeling {
    cost: if lane == 0 { 0 } else { 6 * 8 },
    lanes: [],
  })

  var best = Labeling { cost: 0, lanes: [] }
  for i, word in all {
    for lane in 0..=languages {
      switched = Labeling { cost: best.cost + penalty_bits * 8, lanes: best.lanes }
      if switched.cost < labelings[lane].cost { labelings[lane] = switched }
      labelings[lane].cost += cost(tables, word, lane)
      labelings[lane].lanes.push(lane)
    }

    best = verdict(best.lanes[..max(i - 15, 0)], labelings)

    // If the word that's now decided begins a span, the losers that deny it are out.
    if i >= 15 and best.lanes[i - 15] != (best.lanes.get(i - 16) else 0) {
      for edit each in labelings {
        if each.cost > best.cost + 2 * 8 and each.lanes[i - 15] != best.lanes[i - 15] {
          each.cost = Int.max_value()
        }
      }
    }
  }

  if message.is_empty() { return [] }
  var spans: List<Span> = [Span { start: 0, end: message.size, label: :unknown, letters: 0 }]
  for i, word in all {
    label: Label = if best.lanes[i] == 0 { :unknown } else { :language(best.lanes[i] - 1) }
    if i > 0 and best.lanes[i] != best.lanes[i - 1] {
      spans[spans.size - 1].end = word.start
      spans.push(Span { start: word.start, end: message.size, label, letters: 0 })
    }

    spans[spans.size - 1].label = label
    spans[spans.size - 1].letters += word.letters
  }

  spans
}

// With a twin, the first language is sampled again under another name, which makes for close calls.
test "the labeler agrees with a plain one" (
  seed: u32,
  has_twin: Bool,
  penalty: spotter.SwitchPenalty,
) {
  var taught = samples(if seed % 4 == 3 { 10 } else { 1 + seed % 4 })
  if has_twin {
    taught.push(spotter.Sample { language: "Twin", text: taught[0].text.first_bytes(2000) })
  }

  model = Model.train(taught)
  scores = tables_of(taught.map(sample => sample.text))
  for i in 0..12 {
    message = damaged_text(taught.size, Int(seed) * 12 + i)
    bits = if i == 0 { penalty } else { 9 + i }
    expect model.label(message, bits).spans == plain_spans(scores, taught.size, bits, message)
  }
}
