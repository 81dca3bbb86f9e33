// Turns one language's counts into chances, which aren't 0 even for a run that its samples lack.
import ../tables { Context }
import ./counts { Followers, Runs }

const doubt_per_kind = 2.0

// The chance that's spread evenly over all bytes.
const language_floor = 1.0 / 256.0

// The chance of a byte after two others.
pub fn chance_in_run(runs: Runs, context: Context, byte: u8) -> F64 {
  estimate = chance_in_pair(runs, u8.wrap(context), byte)
  if runs.after_two.get(context) is some(seen) { blended(seen, byte, estimate) } else { estimate }
}

// The chance of a byte after one other.
pub fn chance_in_pair(runs: Runs, before: u8, byte: u8) -> F64 {
  estimate = with_floor(runs.anywhere.frequency(byte), language_floor)
  if runs.after_one.get(before) is some(seen) { blended(seen, byte, estimate) } else { estimate }
}

// Blends what was counted with an estimate from a shorter context. The more kinds of byte that were
// seen here, the likelier another is (Witten-Bell smoothing).
fn blended(seen: Followers, byte: u8, estimate: F64) -> F64 {
  doubt = doubt_per_kind * F64(seen.counts.size)
  ((seen.counts.get(byte) else 0.0) + doubt * estimate) / (seen.total + doubt)
}

pub fn with_floor(chance: F64, floor: F64) -> F64 { chance * (1.0 - floor) + floor / 256.0 }
