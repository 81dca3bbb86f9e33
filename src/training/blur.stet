// A blur of the languages that share an alphabet, which stands for unknown text in that alphabet.
import ../tables { Context }
import ./counts { Runs }
import ./smoothing { chance_in_pair, with_floor }

// The chance that's spread evenly over all bytes. Unknown text has much more of it than a language
// does, which is what makes a foreign alphabet unknown.
const unknown_floor = 1.0 / 16.0

// A language has to beat unknown text by about an eighth of a bit for each byte. Without this, a
// long text in an unsampled language would slowly gather evidence for whichever one it's most like.
const unknown_advantage = 1.1

// The mean of some languages' chances for each known byte: anywhere, and after each other one.
pub type Blur { languages: F64, alone: [F64; 256], paired: Map<u8, [F64; 256]> }

pub fn Blur.new(languages: [Runs], known_bytes: [u8]) -> Blur {
  count = F64(languages.size)
  var alone = [0.0; 256], paired = Map<u8, [F64; 256]>()
  for before in known_bytes {
    alone[before] = languages.sum(runs => runs.anywhere.frequency(before)) / count
    edit after = paired.get_or_insert(before, [0.0; 256])
    for byte in known_bytes {
      after[byte] = languages.sum(runs => chance_in_pair(runs, before, byte)) / count
    }
  }

  Blur { languages: count, alone, paired }
}

fn Blur.chance(self, before: u8, byte: u8, pair_weight: F64) -> F64 {
  after = @paired.get(before) else panic("only known bytes have rows")
  with_floor(@alone[byte] * (1.0 - pair_weight) + after[byte] * pair_weight, unknown_floor)
}

// Unknown text is modeled as a blur of an alphabet's languages: partly their letters in any order,
// and partly their pairs. So a language only wins on text that has its own spelling, and not just a
// family likeness. One language alone has no family, and its pairs would count against it.
pub fn Blur.unknown_chance(self, context: Context, byte: u8) -> F64 {
  pair_weight = 0.5 * (@languages - 1.0) / @languages
  @chance(u8.wrap(context), byte, pair_weight) * unknown_advantage
}

// How likely the whole run is in this alphabet. It takes pairs to tell some alphabets apart, such
// as Hindi's and Tamil's, which have the same bytes in another order.
pub fn Blur.fit(self, context: Context, byte: u8) -> F64 {
  (first, second) = (u8(context >> 8), u8.wrap(context))
  with_floor(@alone[first], unknown_floor) * @chance(first, second, pair_weight: 0.5)
    * @chance(second, byte, pair_weight: 0.5)
}
