// A Viterbi search with a fixed delay, which takes one step for each word.
//
// For each label it keeps the cheapest labeling so far that ends in that label. A labeling costs
// what its words do, plus a penalty for each switch. Its last labels are packed into one number,
// which is copied when another labeling branches off it, so that nothing has to be traced back.
part proofs/search

import ./limits { max_languages }
import ./tables { Lane, lanes, units_per_bit, unknown_lane }
import ./words { Costs, are_word_costs }

// A word's label is decided once this many more words have been read.
pub const delay = 15

pub type Age = Int where 0 <= it <= delay

// What a switch costs, in bits. The range keeps it above `opening` and the sums within 16 bits.
pub type SwitchPenalty = Int where 10 <= it <= 1000

// The evidence that it takes for a message to begin in any language rather than as unknown.
const opening = 6 * units_per_bit

// Labelings that cost no more than this above the best are too close to call.
const margin = 2 * units_per_bit

const labels = max_languages + 1

// The labels of the last 16 words, in four bits each, with the newest word's lowest.
type Path = u64

pub type Search {
  penalty: u16,
  totals: Costs,  // What each labeling costs above the best one.
  paths: [Path; labels] = [0; labels],
  verdict: Path = 0,  // The labels that the words would get if the message ended here.
  pub readonly languages: ProofOnly<Int>,
}
  claim margin < @penalty <= 8000 and 1 <= @languages <= max_languages
  claim any total in @totals { total == 0 }

  // The lanes that have no language are out of the running, and no word has one as its label.
  claim is_labeling(@verdict, @languages)
  claim every k in 0..lanes {
    if k <= @languages { is_labeling(@paths[k], @languages) } else { @totals[k] > margin }
  }

spec fn is_labeling(path: Path, languages: Int) -> Bool {
  opaque
  every age in 0..16 { label_in(path, age) <= languages }
}

pub fn Search.new(penalty: SwitchPenalty, languages: ProofOnly<Int>) -> Search {
  proved require 1 <= languages <= max_languages

  var totals = [u16(opening); lanes]
  totals[unknown_lane] = 0
  Search { penalty: u16(penalty * units_per_bit), totals, languages }
}

// The label of the word that came `age` words before the newest.
pub inline fn Search.label(self, age: Age) -> Lane {
  claim result <= @languages

  label_in(@verdict, age)
}

// What the cheapest labeling would cost if it ended with this word in lane k.
spec fn Search.extended(self, costs: Costs, k: Int) -> Int {
  require 0 <= k < lanes

  min(@totals[k], @penalty) + costs[k]
}

// Takes the next word, and decides the label of the one that came `delay` words before it.
pub inline fn Search.step(edit self, costs: Costs) {
  proved require are_word_costs(costs, @languages)
  claim @languages == old @languages
  claim never panics
  claim terminates
  claim never allocates

  before = @label(delay)
  @extend(costs)
  if @label(delay) != before { @drop_rivals() }
}

// A span has begun. A labeling that gives its first word another label could later take the lead,
// and the spans would then make a switch that it never paid for. So it's put beyond the penalty,
// and starts again from the verdict. Those that are too close to call stay, to settle their tie.
fn Search.drop_rivals(edit self) {
  claim @languages == old @languages
  claim never panics
  claim terminates

  for k in 0..labels {
    if @totals[k] > margin and label_in(@paths[k], delay) != @label(delay) {
      @totals[k] = @penalty + 1
    }
  }
}

// Extends each labeling by a word.
inline fn Search.extend(edit self, costs: Costs) {
  proved require are_word_costs(costs, @languages)
  claim @languages == old @languages

  // No sum wraps: the totals differ by exactly what the labelings' costs do, and the best is 0.
  claim every k in 0..lanes {
    @totals[k] - @totals[0] == (old self).extended(costs, k) - (old self).extended(costs, 0)
  }

  claim never panics
  claim terminates
  claim never allocates

  for k in 0..labels {
    invariant every j in 0..@languages + 1 { is_labeling(@paths[j], @languages) }

    path = if @totals[k] > @penalty { @verdict } else { @paths[k] }
    @paths[k] = appended(path, k)
    prove if k <= @languages { is_labeling(@paths[k], @languages) } by {
      appending_keeps_labeling(path, @paths[k], @languages)
    }
  }

  var totals = [u16(0); lanes]
  for k in 0..lanes { totals[k] = min(@totals[k], @penalty) +% costs[k] }
  prove every k in 0..lanes { totals[k] == @extended(costs, k) }
  @totals = above_least(totals)
  @verdict = if clear_winner(@totals) is some(k) { @paths[k] } else { @settle() }
}

inline fn appended(path: Path, label: Lane) -> Path {
  claim label_in(result, 0) == label
  claim every age in 1..16 { label_in(result, age) == label_in(path, age - 1) }

  (path <<% 4) | u64(label)
}

inline fn above_least(totals: Costs) -> Costs {
  claim any total in result { total == 0 }
  claim every k in 0..lanes { result[k] - result[0] == totals[k] - totals[0] }

  var least = u16.max_value(), above = [u16(0); lanes]
  for k in 0..lanes { least = min(least, totals[k]) }
  for k in 0..lanes { above[k] = totals[k] -% least }
  above
}

// The lane of the best labeling, unless another is too close to call.
inline fn clear_winner(totals: Costs) -> Lane? {
  claim if result is some(k) { totals[k] <= margin }

  var close: u16 = 0
  for k in 0..lanes {
    close |= if totals[k] <= margin { u16(1) << k } else { 0 }
  }

  if close.is_power_of_two() { close.trailing_zeros() } else { none }
}

// Merges the labelings that are too close to call. A word that they disagree on keeps the label of
// the word before it if one of them says so, and otherwise is unknown.
fn Search.settle(self) -> Path {
  claim is_labeling(result, @languages)
  claim never panics
  claim terminates

  var in_any: Path = 0, in_all = Path.max_value()
  for k in 0..labels {
    invariant is_labeling(in_all, @languages) or every j in 0..k { @totals[j] > margin }

    proof common_bits_are_labeling(in_all, @paths[k], @languages)
    if @totals[k] <= margin { (in_any, in_all) = (in_any | @paths[k], in_all & @paths[k]) }
  }

  var verdict = in_all, disputed = in_any ^ in_all
  while disputed != 0 {
    decreases disputed
    invariant is_labeling(verdict, @languages)

    age = (disputed.bit_width() - 1) / 4
    before = if age == delay { @label(delay) } else { label_in(verdict, age + 1) }
    var label = unknown_lane
    for k in 0..labels {
      invariant label <= @languages

      if @totals[k] <= margin and label_in(@paths[k], age) == before { label = before }
    }

    verdict = with_label(verdict, age, label)
    disputed = with_label(disputed, age, 0)
  }

  verdict
}

inline fn with_label(path: Path, age: Age, label: Lane) -> Path {
  claim every other in 0..16 {
    label_in(result, other) == if other == age { label } else { label_in(path, other) }
  }

  (path & ~(u64(15) << (4 * age))) | (u64(label) << (4 * age))
}

inline fn label_in(path: Path, age: Age) -> Lane { Int((path >> (4 * age)) & 15) }
