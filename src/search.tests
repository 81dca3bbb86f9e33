// A word that's the given number of bits cheaper in some lanes than in the rest.
fn favoring(favored: [Int], bits: Int) -> Costs {
  var costs = [u16(100 * units_per_bit); lanes]
  for lane in favored { costs[lane] -= u16(bits * units_per_bit) }
  costs
}

fn labels_of(words: [Costs]) -> List<Int> {
  var search = Search.new(14, proof_only(max_languages)), decided = List<Int>()
  for i, costs in words {
    search.step(costs)
    if i >= delay { decided.push(search.label(delay)) }
  }

  for age in reverse 0..min(words.size, delay) { decided.push(search.label(age)) }
  decided
}

test "a message begins in a language only with enough evidence" {
  expect labels_of([favoring([3], 8)]) == [0]
  expect labels_of([favoring([3], 9)]) == [3]
  expect labels_of([favoring([3], 5), favoring([3], 5)]) == [3, 3]
}

test "a word in the middle has to pay for two switches, and one at the end for one" {
  sure = favoring([1], 50)
  expect labels_of([sure, favoring([2], 27), sure]) == [1, 1, 1]
  expect labels_of([sure, favoring([2], 29), sure]) == [1, 2, 1]
  expect labels_of([sure, favoring([2], 16)]) == [1, 1]
  expect labels_of([sure, favoring([2], 17)]) == [1, 2]
}

test "a tie is unknown, unless it includes the language so far" {
  tie = favoring([4, 11], 50)
  expect labels_of([tie, tie]) == [0, 0]
  expect labels_of([favoring([1], 50), tie]) == [1, 0]
  expect labels_of([favoring([11], 50), tie]) == [11, 11]
  expect labels_of([tie, favoring([1], 50)]) == [0, 1]
}

test "later evidence settles a tie, as far back as the delay" {
  words = List.filled(20, favoring([4, 11], 50)) + [favoring([11], 5)]
  expect labels_of(words) == List.filled(20 - delay, 0) + List.filled(delay + 1, 11)
}

test "a switch costs the penalty, even from a label that only just won" {
  even = List.filled(delay, favoring([1, 2], 50))
  var barely = favoring([1, 2], 50)
  barely[2] += 3 * units_per_bit
  expect labels_of([barely] + even + [favoring([2], 6)]) == List.filled(delay + 2, 1)
}

type Bits = u8 where it <= 40

// Tries every way to label five words with unknown and two languages.
test "a labeling that's clearly the cheapest is the one that's found" (bits: [[Bits; 3]; 5]) {
  var ranked = List<(Int, List<Int>)>()
  for number in 0..3.pow(5) {
    labeling = List.filled_by(5, i => number / 3.pow(i) % 3)
    var total = if labeling[0] == 0 { 0 } else { 6 }
    for i, lane in labeling {
      total += Int(bits[i][lane]) + if i > 0 and lane != labeling[i - 1] { 14 } else { 0 }
    }

    ranked.push((total, labeling))
  }

  ranked.sort()
  words = bits.map(word => {
    var costs = [u16(1000); lanes]
    for lane, cost in word { costs[lane] = u16(cost) * units_per_bit }
    costs
  })

  if ranked[1].0 > ranked[0].0 + 2 { expect labels_of(words) == ranked[0].1 }
}
