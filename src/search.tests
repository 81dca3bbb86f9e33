import random

// A word that's the given number of bits cheaper in some lanes than in the rest.
fn favoring(favored: [Int], bits: Int) -> Costs {
  var costs = [u16(100 * units_per_bit); lanes]
  for lane in favored { costs[lane] -= u16(bits * units_per_bit) }
  costs
}

fn labels_of(words: [Costs], penalty: SwitchPenalty = 14) -> List<Int> {
  var search = Search.new(penalty, proof_only(max_languages)), decided = List<Int>()
  for i, costs in words {
    search.step(costs)
    if i >= delay { decided.push(search.label(delay)) }
  }

  for age in reverse 0..min(words.size, delay) { decided.push(search.label(age)) }
  decided
}

test "a message begins in a language only with enough evidence" {
  expect labels_of([favoring([3], 8)]) == [0]
  expect labels_of([favoring([3], 9)]) == [3]
  expect labels_of([favoring([3], 5), favoring([3], 5)]) == [3, 3]
}

test "a word in the middle has to pay for two switches, and one at the end for one" {
  sure = favoring([1], 50)
  expect labels_of([sure, favoring([2], 27), sure]) == [1, 1, 1]
  expect labels_of([sure, favoring([2], 29), sure]) == [1, 2, 1]
  expect labels_of([sure, favoring([2], 16)]) == [1, 1]
  expect labels_of([sure, favoring([2], 17)]) == [1, 2]
}

test "a tie is unknown, unless it includes the language so far" {
  tie = favoring([4, 11], 50)
  expect labels_of([tie, tie]) == [0, 0]
  expect labels_of([favoring([1], 50), tie]) == [1, 0]
  expect labels_of([favoring([11], 50), tie]) == [11, 11]
  expect labels_of([tie, favoring([1], 50)]) == [0, 1]
}

test "later evidence settles a tie, as far back as the delay" {
  words = List.filled(20, favoring([4, 11], 50)) + [favoring([11], 5)]
  expect labels_of(words) == List.filled(20 - delay, 0) + List.filled(delay + 1, 11)
}

test "a switch costs the penalty, even from a label that only just won" {
  even = List.filled(delay, favoring([1, 2], 50))
  var barely = favoring([1, 2], 50)
  barely[2] += 3 * units_per_bit
  expect labels_of([barely] + even + [favoring([2], 6)]) == List.filled(delay + 2, 1)
}

type Bits = u8 where it <= 40

// Tries every way to label five words with unknown and two languages.
test "a labeling that's clearly the cheapest is the one that's found" (bits: [[Bits; 3]; 5]) {
  var ranked = List<(Int, List<Int>)>()
  for number in 0..3.pow(5) {
    labeling = List.filled_by(5, i => number / 3.pow(i) % 3)
    var total = if labeling[0] == 0 { 0 } else { 6 }
    for i, lane in labeling {
      total += Int(bits[i][lane]) + if i > 0 and lane != labeling[i - 1] { 14 } else { 0 }
    }

    ranked.push((total, labeling))
  }

  ranked.sort()
  words = bits.map(word => {
    var costs = [u16(1000); lanes]
    for lane, cost in word { costs[lane] = u16(cost) * units_per_bit }
    costs
  })

  if ranked[1].0 > ranked[0].0 + 2 { expect labels_of(words) == ranked[0].1 }
}

// Phrases that favor unknown or some of three languages, from faintly to by far. Ties are common.
fn close_calls(seed: Int, penalty: SwitchPenalty) -> List<Costs> {
  var rng = random.new(seed), words = List<Costs>()
  for _ in 0..8 {
    favored = [rng.below(4), rng.below(4)]
    most = 2 + rng.below(penalty * units_per_bit) / (1 << rng.below(6))
    for _ in 0..1 + rng.below(30) {
      var costs = [u16(30_000); lanes]
      noise = rng.below(2) * most
      for lane in 0..4 {
        costs[lane] = u16(rng.below(1 + noise) + if favored.has(lane) { 0 } else { most })
      }

      words.push(costs)
    }
  }

  words
}

// The most bits by which any label beats this one, on any stretch of the words.
fn evidence_against(label: Int, words: [Costs]) -> F64 {
  var most = 0
  for rival in 0..4 {
    var lead = 0
    for costs in words {
      lead = max(lead + Int(costs[label]) - Int(costs[rival]), 0)
      most = max(most, lead)
    }
  }

  F64(most) / F64(units_per_bit)
}

test "a language is only left on the penalty's worth of evidence, and isn't kept against twice that" (
  seed: u32,
  highest: SwitchPenalty,
) {
  for penalty in [10, 14, 30, highest] {
    words = close_calls(seed, penalty)
    found = labels_of(words, penalty)
    var start = 0
    for span in found.chunks_by(label => label) {
      (label, end) = (span[0], start + span.size)
      if label != unknown_lane {
        // A switch is decided on the words up to the delay after it. Two bits are too close to
        // call.
        seen = words[start..min(end + delay + 1, words.size)]
        expect end == words.size or evidence_against(label, seen) >= F64(penalty - 2)

        // These came once the span's first word was decided. Twice pays for the switch back too.
        later = words[min(start + delay + 1, end)..end]
        expect evidence_against(label, later) <= F64(2 * penalty)
      }

      start = end
    }
  }
}
