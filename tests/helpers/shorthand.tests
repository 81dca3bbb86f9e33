// Shorthand for cases that are worked out by hand. Each of the languages A to K has one word of
// five letters, from A's "ababa" and B's "cdcdc" on, and X's word is unknown.
import ../../spotter { Counselor, Model, Sample }

const language_names = "ABCDEFGHIJK"

fn word_of(language: Char) -> Text {
  first = if language == 'X' { u8('x') } else { u8(Int('a') + 2 * (Int(language) - Int('A'))) }
  "{Char(first)}{Char(first + 1)}".repeat(3).first_bytes(5) + " "
}

pub fn one_word_model(count: Size) -> Model {
  Model.train(language_names[..count].char_list()
      .map(c => Sample { language: "{c}", text: word_of(c).repeat(200) })) catch e {
    panic("{e}")
  }
}

// "4A 2B" stands for four words of A and then two of B.
pub fn message_of(runs: Str) -> Text {
  runs.words()
    .map(run => {
      count = run[..run.size - 1].to_int() else panic("{run} has no count")
      word_of(Char(run[run.size - 1])).repeat(count)
    })
    .join("")
}

// "P:AB Q:" stands for P, who reads A and B, and Q, who reads nothing.
pub fn roster_of(entries: Str) -> List<Counselor> {
  entries.words().map(entry => {
    (name, reads) = entry.cut(':')
    Counselor { name, languages: (reads else panic("no colon")).char_list().map(c => "{c}") }
  })
}
