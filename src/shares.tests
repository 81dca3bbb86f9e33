// The first count is of unknown letters, and the rest are each language's.
fn tally_of(letters: [Int]) -> Tally {
  var tally = Tally.new()
  for i, count in letters {
    label: Label = if i == 0 { :unknown } else { :language(i - 1) }
    tally.add(Span { start: 0, end: count, label, letters: count })
  }

  tally
}

fn percents(letters: [Int]) -> List<(Label, Int)> {
  tally_of(letters).shares().map(share => (share.label, share.percent))
}

test "the largest share comes first, and ties go by the model's order with unknown last" {
  expect percents([]) == []
  expect percents([1, 0, 2]) == [(:language(1), 67), (:unknown, 33)]
  expect percents([5, 5, 5]) == [(:language(0), 34), (:language(1), 33), (:unknown, 33)]
}

test "a tiny share is still listed" {
  expect percents([0, 1, 1_000_000_000_000]) == [(:language(1), 100), (:language(0), 0)]
}

test "percentages make 100, and each is within a point" (
  unknown: u8,
  letters: [u16; max_languages],
) {
  shares = tally_of([Int(unknown)] + letters.map(count => Int(count))).shares()
  total = shares.sum(share => share.letters)
  expect total == Int(unknown) + letters.sum(count => Int(count))
  expect shares.sum(share => share.percent) == if total == 0 { 0 } else { 100 }
  expect shares.all(share => (share.percent * total - 100 * share.letters).abs() < total)
  expect shares.map(share => -share.percent).is_sorted()

  // No share was rounded up in place of one that had a larger remainder.
  for up in shares.filter(share => share.percent * total > 100 * share.letters) {
    for down in shares.filter(share => share.percent * total <= 100 * share.letters) {
      expect 100 * up.letters % total >= 100 * down.letters % total
    }
  }
}

test "the most letters that a conversation can have are still shared out" {
  expect percents([1, max_size - 1]) == [(:language(0), 100), (:unknown, 0)]
  expect percents([max_size / 4, max_size / 4 * 3]) == [(:language(0), 75), (:unknown, 25)]
}
