// A blur of the languages that share an alphabet, which stands for unknown text in that alphabet.
import ../tables { Context }
import ./counts { Runs }
import ./smoothing { chance_in_pair, with_floor }

// The chance that's spread evenly over all bytes. Unknown text has much more of it than a language
// does, which is what makes a foreign alphabet unknown.
const unknown_floor = 1.0 / 16.0

// A language has to beat unknown text by about an eighth of a bit for each byte. Without this, a
// long text in an unsampled language would slowly gather evidence for whichever one it's most like.
const unknown_advantage = 1.1

// Telling alphabets apart takes pairs as much as letters, as Hindi's and Tamil's have the same
// bytes in another order. So in a fit they weigh the same, even for an alphabet with only one
// language.
const fit_pair_weight = 0.5

// The mean of some languages' chances for each known byte: anywhere, and after each other one.
pub type Blur { alone: [F64; 256], paired: Map<u8, [F64; 256]>, unknown_pair_weight: F64 }

// `writers` has the runs of each language that's written in the alphabet.
pub fn Blur.new(writers: [Runs], known_bytes: [u8]) -> Blur {
  count = F64(writers.size)
  var alone = [0.0; 256], paired = Map<u8, [F64; 256]>()
  for before in known_bytes {
    alone[before] = writers.sum(runs => runs.anywhere.frequency(before)) / count
    edit after = paired.get_or_insert(before, [0.0; 256])
    for byte in known_bytes {
      after[byte] = writers.sum(runs => chance_in_pair(runs, before, byte)) / count
    }
  }

  // One language alone has no family, and its pairs would count against it. The larger the family,
  // the closer their weight comes to a half.
  Blur { alone, paired, unknown_pair_weight: 0.5 * (count - 1.0) / count }
}

// Unknown text is partly the languages' letters in any order, and partly their pairs. So a language
// only wins on text that has its own spelling, and not just a family likeness.
pub fn Blur.unknown_chance(self, context: Context, byte: u8) -> F64 {
  @chance(u8.wrap(context), byte, @unknown_pair_weight) * unknown_advantage
}

// How likely the whole run is in this alphabet.
pub fn Blur.fit(self, context: Context, byte: u8) -> F64 {
  (first, second) = (u8(context >> 8), u8.wrap(context))
  with_floor(@alone[first], unknown_floor) * @chance(first, second, fit_pair_weight)
    * @chance(second, byte, fit_pair_weight)
}

fn Blur.chance(self, before: u8, byte: u8, pair_weight: F64) -> F64 {
  after = @paired.get(before) else panic("only known bytes have rows")
  with_floor(@alone[byte] * (1.0 - pair_weight) + after[byte] * pair_weight, unknown_floor)
}
