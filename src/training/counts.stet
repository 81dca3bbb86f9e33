// Counts the runs of bytes in a language's samples, for each alphabet by itself.
import unicode
import ../characters { Alphabet }
import ../tables { Context, advance, word_start }

// What one language's samples have, for each alphabet that any of them is written in.
pub type Counts { pub readonly by_alphabet: Map<Alphabet, Runs> = Map() }

pub fn Counts.new() -> Counts { Counts {} }

pub fn Counts.is_empty(self) -> Bool { @by_alphabet.is_empty() }

pub fn Counts.learn(edit self, sample: Str) {
  if characters.main_alphabet(sample) is some(alphabet) {
    @by_alphabet.get_or_insert(alphabet, Runs {}).learn(sample)
  }
}

pub fn Counts.size_in(self, alphabet: Alphabet) -> F64 {
  if @by_alphabet.get(alphabet) is some(runs) { runs.anywhere.total } else { 0.0 }
}

// What some samples have, after two bytes, after one, and anywhere.
pub type Runs {
  pub readonly after_two: Map<Context, Followers> = Map(),
  pub readonly after_one: Map<u8, Followers> = Map(),
  pub readonly anywhere: Followers = Followers {},
}

// Keyboards differ in whether an accent is a character of its own, so each way counts for half.
fn Runs.learn(edit self, sample: Str) {
  for spelling in [unicode.nfc(sample), unicode.nfd(sample)] {
    var context = word_start
    for c in (spelling + " ").chars {
      match (characters.kind(c), context == word_start) {
        (:letter, _) | (:mark, false) => for byte in characters.folded(c).bytes() {
          @add(context, byte)
          context = advance(context, byte)
        }
        (:space, false) => {
          @add(context, ' ')
          context = word_start
        }
        else => {}
      }
    }
  }
}

fn Runs.add(edit self, context: Context, byte: u8) {
  @after_two.get_or_insert(context, Followers {}).add(byte)
  @after_one.get_or_insert(u8.wrap(context), Followers {}).add(byte)
  @anywhere.add(byte)
}

// How often each byte came next, in some context.
pub type Followers { pub readonly counts: Map<u8, F64> = Map(), pub readonly total: F64 = 0.0 }

fn Followers.add(edit self, byte: u8) {
  @counts.get_or_insert(byte, 0.0) += 0.5
  @total += 0.5
}

pub fn Followers.frequency(self, byte: u8) -> F64 { (@counts.get(byte) else 0.0) / @total }
