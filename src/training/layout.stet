// Builds the score tables: decides which runs get a row of their own, and where each row lies.
import ../limits { max_languages }
import ../tables { Context, Row, Tables, advance, is_padded }
import ./counts { Counts }
import ./scorer { Scorer }

// `by_language` has each language's counts under its name, in the order of their lanes.
pub fn build(by_language: Map<Text, Counts>) -> Tables {
  require 1 <= by_language.size <= max_languages
  claim result.languages == by_language.keys()

  learned = by_language.values()
  all_runs = learned.flat_map(counts => counts.by_alphabet.values())

  // No word has the byte 0, so it stands for every byte that the samples lack.
  var known_bytes: List<u8> = [0], places = [u8(0); 256]
  for byte in all_runs.flat_map(runs => runs.anywhere.counts.keys()) {
    invariant every place in places { place < known_bytes.size }

    if places[byte] == 0 {
      places[byte] = u8(known_bytes.size)
      known_bytes.push(byte)
    }
  }

  scorer = Scorer.new(learned, known_bytes)

  // A context that no sample has is scored by its second byte alone.
  var blocks = Box.of([u32(0); 0x1_0000]), rows = List<Row>()
  for i, second in known_bytes {
    invariant rows.size == known_bytes.size * i

    add_block(edit rows, scorer, known_bytes, advance(0, second))
  }

  for context in 0..0x1_0000 {
    blocks[context] = u32(known_bytes.size * places[context & 0xff])
  }

  for context in Set.of(all_runs.flat_map(runs => runs.after_two.keys())) {
    blocks[context] = u32(rows.size)
    add_block(edit rows, scorer, known_bytes, context)
  }

  Tables.new(blocks, places, rows, by_language.keys())
}

fn add_block(edit rows: List<Row>, scorer: Scorer, known_bytes: [u8], context: Context) {
  proved require every row in rows { is_padded(row, scorer.language_count()) }
  claim every row in rows { is_padded(row, scorer.language_count()) }
  claim rows.size == old rows.size + known_bytes.size

  for byte in known_bytes { rows.push(scorer.row(context, byte)) }
}
