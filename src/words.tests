import ../tests/helpers/models { tables_of }

fn small_tables() -> Tables { tables_of(["ab ba ṱa šab"]) }

fn read_words(tables: Tables, message: [u8], chunk_size: Int = 1000) -> List<Word> {
  var reader = Reader {}, words = List<Word>()
  for chunk in message.chunks(chunk_size) {
    var at: Size = 0
    while reader.next(tables, chunk, edit at) is some(word) { words.push(word) }
  }

  if reader.finish(tables) is some(word) { words.push(word) }
  expect reader.decoder.size == message.size
  words
}

fn outline(message: [u8]) -> List<(Int, Int)> {
  read_words(small_tables(), message, each(1, 2, 1000)).map(word => (word.start, word.letters))
}

test "a word runs from one space to the next, and skips digits and punctuation" {
  expect outline("(Ab) 12 ṱa-b4b\u{a0}\u{301}t\u{32d}a") == [(0, 2), (8, 4), (20, 2)]
}

test "bytes that aren't UTF-8 are skipped" {
  expect outline([0xa1, 0xc5, 'a', 0xa1, ' ', 0xe1, 0xc5, 0xa1, 0xa1, 0xa1, 0xa1, 0xc1, 0x81, 0xe1])
    == [(0, 1), (5, 1)]
}

test "an Arabic number sign is no letter, but stays with a letter that follows it" {
  expect outline("\u{600}12 \u{600}\u{600}ab \u{600}ṱ") == [(5, 2), (12, 1)]
  expect outline("a".repeat(32) + "(\u{600}\u{600}b") == [(0, 32), (33, 1)]
}

test "a long word is cut before a letter" {
  expect outline("a".repeat(70)) == [(0, 32), (32, 32), (64, 6)]
  expect outline("a".repeat(32) + "\u{301}bc") == [(0, 33), (35, 1)]
}

test "a word's costs are those of its runs of three" {
  tables = small_tables()
  padded = "  aṱb ".bytes
  [word] = read_words(tables, "A.Ṱb", each(1, 1000)) else panic("there's one word")
  for lane in 0..lanes {
    expect word.costs[lane] == [2, 3, 4, 5, 6, 7].sum(i => {
      Int(tables.costs(advance(u16(padded[i - 2]), padded[i - 1]), padded[i])[lane])
    })
  }
}

test "a pile of accents can't overflow a word's costs" {
  [word] = read_words(small_tables(), "a" + "\u{301}".repeat(5000)) else panic("there's one word")
  expect word.costs[lanes - 1] == 255 * max_scored
}
