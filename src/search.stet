// A Viterbi search with a fixed delay, which takes one step for each word.
//
// For each label it keeps the cheapest labeling so far that ends in that label. A labeling costs
// what its words do, plus a penalty for each switch. Its last labels are packed into one number,
// which is copied when another labeling branches off it, so that nothing has to be traced back.
import ./tables { Lane, lanes, max_languages, units_per_bit, unknown_lane }
import ./words { Costs, max_cost }

// A word's label is decided once this many more words have been read.
pub const delay = 15

pub type Age = Int where 0 <= it <= delay

// What a switch costs, in bits. The range keeps it above `opening` and the sums within 16 bits.
pub type SwitchPenalty = Int where 10 <= it <= 1000

// The evidence that it takes for a message to begin in any language rather than as unknown.
const opening = 6 * units_per_bit

// Labelings that cost no more than this above the best are too close to call.
const margin = 2 * units_per_bit

const labels = max_languages + 1

// The labels of the last 16 words, in four bits each, with the newest word's lowest.
type Path = u64

pub type Search {
  penalty: u16,
  totals: Costs,  // What each labeling costs above the best one.
  paths: [Path; labels] = [0; labels],
  verdict: Path = 0,  // The labels that the words would get if the message ended here.
}
  claim margin < @penalty <= 8000

pub fn Search.new(penalty: SwitchPenalty) -> Search {
  var totals = [u16(opening); lanes]
  totals[unknown_lane] = 0
  Search { penalty: u16(penalty * units_per_bit), totals }
}

// The label of the word that came `age` words before the newest.
pub inline fn Search.label(self, age: Age) -> Lane { label_in(@verdict, age) }

// What the cheapest labeling would cost if it ended with this word in lane k.
spec fn Search.extended(self, costs: Costs, k: Int) -> Int {
  require 0 <= k < lanes

  min(@totals[k], @penalty) + costs[k]
}

// Extends each labeling by a word.
pub inline fn Search.step(edit self, costs: Costs) {
  proved require every cost in costs { cost <= max_cost }

  // No sum wraps: the totals differ by exactly what the labelings' costs do, and the best is 0.
  claim every k in 0..lanes {
    @totals[k] - @totals[0] == (old self).extended(costs, k) - (old self).extended(costs, 0)
  }

  claim any total in @totals { total == 0 }
  claim never allocates

  for k in 0..labels {
    path = if @totals[k] > @penalty { @verdict } else { @paths[k] }
    @paths[k] = (path <<% 4) | u64(k)
  }

  var totals = [u16(0); lanes], least = u16.max_value(), close: u16 = 0
  for k in 0..lanes { totals[k] = min(@totals[k], @penalty) +% costs[k] }
  for k in 0..lanes { least = min(least, totals[k]) }
  for k in 0..lanes { totals[k] -%= least }
  for k in 0..lanes {
    close |= if totals[k] <= margin { u16(1) << k } else { 0 }
  }

  @totals = totals
  @verdict = if close.is_power_of_two() { @paths[close.trailing_zeros()] } else { @settle() }
}

// Merges the labelings that are too close to call. A word that they disagree on keeps the label of
// the word before it if one of them says so, and otherwise is unknown.
fn Search.settle(self) -> Path {
  var in_any: Path = 0, in_all = Path.max_value()
  for k in 0..labels {
    if @totals[k] <= margin { (in_any, in_all) = (in_any | @paths[k], in_all & @paths[k]) }
  }

  var verdict = in_all, disputed = in_any ^ in_all
  while disputed != 0 {
    age = (disputed.bit_width() - 1) / 4
    before = if age == delay { @label(delay) } else { label_in(verdict, age + 1) }
    var label = unknown_lane
    for k in 0..labels {
      if @totals[k] <= margin and label_in(@paths[k], age) == before { label = before }
    }

    others = ~(u64(15) << (4 * age))
    verdict = (verdict & others) | (u64(label) << (4 * age))
    disputed &= others
  }

  verdict
}

inline fn label_in(path: Path, age: Age) -> Lane { Int((path >> (4 * age)) & 15) }
