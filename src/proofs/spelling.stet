// Lemmas about how the words and their costs change as a text grows.
part of spelling

pub proof fn one_more_run(tables: Tables, bytes: [u8], byte: u8) {
  require bytes.size >= 2
  claim every k in 0..lanes {
    cost(tables, bytes + [byte], k)
      == cost(tables, bytes, k)
        + if bytes.size < 2 + 128 { tables.costs(context_after(bytes), byte)[k] } else { 0 }
  }

  claim context_after(bytes + [byte]) == advance(context_after(bytes), byte)
}

pub proof fn one_more_byte(tables: Tables, text: [u8], byte: u8) {
  spec before = spelled(tables, significant(text))
  claim spelled(tables, significant(text + [byte]))
    == if last_character(text + [byte]) is some(c) { before.then(tables, c) } else { before }
}

pub proof fn more_ascii_letters(tables: Tables, text: [u8], run: [u8]) {
  spec before = spelled(tables, significant(text))

  require run.size > 0, every byte in run { byte.is_letter() }
  require before.bytes.size + run.size <= 2 + 32
  decreases run.size

  claim spelled(tables, significant(text + run)) == Spelling {
    words: before.words,
    letters: before.letters + run.size,
    bytes: before.bytes + run.map(byte => byte | 0x20),
    last: Char(run[run.size - 1]),
  }

  (front, final) = (run[..run.size - 1], run[run.size - 1])
  if run.size > 1 { more_ascii_letters(tables, text, front) }
  one_more_byte(tables, text + front, final)
  reading.one_more_byte(text + front, final)
  prove characters.folded(Char(final)).bytes() == [final | 0x20]
  prove text + front + [final] == text + run and (run.size > 1 or text + front == text)
  prove run.map(byte => byte | 0x20) == front.map(byte => byte | 0x20) + [final | 0x20]
}
