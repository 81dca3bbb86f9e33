// A word that's the given number of bits cheaper in some lanes than in the rest.
fn favoring(favored: [Int], bits: Int) -> Costs {
  var costs = [u16(100 * units_per_bit); lanes]
  for lane in favored { costs[lane] -= u16(bits * units_per_bit) }
  costs
}

fn labels_of(words: [Costs]) -> List<Int> {
  var search = Search.new(14), decided = List<Int>()
  for i, costs in words {
    search.step(costs)
    if i >= delay { decided.push(search.label(delay)) }
  }

  for age in reverse 0..min(words.size, delay) { decided.push(search.label(age)) }
  decided
}

test "a message begins in a language only with enough evidence" {
  expect labels_of([favoring([3], 8)]) == [0]
  expect labels_of([favoring([3], 9)]) == [3]
  expect labels_of([favoring([3], 5), favoring([3], 5)]) == [3, 3]
}

test "a word in the middle has to pay for two switches, and one at the end for one" {
  sure = favoring([1], 50)
  expect labels_of([sure, favoring([2], 27), sure]) == [1, 1, 1]
  expect labels_of([sure, favoring([2], 29), sure]) == [1, 2, 1]
  expect labels_of([sure, favoring([2], 16)]) == [1, 1]
  expect labels_of([sure, favoring([2], 17)]) == [1, 2]
}

test "a tie is unknown, unless it includes the language so far" {
  tie = favoring([4, 11], 50)
  expect labels_of([tie, tie]) == [0, 0]
  expect labels_of([favoring([1], 50), tie]) == [1, 0]
  expect labels_of([favoring([11], 50), tie]) == [11, 11]
  expect labels_of([tie, favoring([1], 50)]) == [0, 1]
}

test "later evidence settles a tie, as far back as the delay" {
  words = List.filled(20, favoring([4, 11], 50)) + [favoring([11], 5)]
  expect labels_of(words) == List.filled(20 - delay, 0) + List.filled(delay + 1, 11)
}
