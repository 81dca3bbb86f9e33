import ../tests/helpers/models { counts_of, tables_of }
import ./training/scorer { cost_of }
import ./training/smoothing { chance_in_run }

fn Tables.run(self, run: [u8]) -> Row { @costs(u16(run[0]) * 256 + u16(run[1]), run[2]) }

test "a run is cheapest in the language that has it" {
  tables = tables_of(["abc abc abc", "cba cba cba"])
  for (run, lane, other) in [("abc", 1, 2), ("  c", 2, 1), ("ba ", 2, 1)] {
    row = tables.run(run)
    expect row[lane] < row[unknown_lane] < row[other]
  }
}

test "costs are those that were worked out by hand" {
  // Each of a, b and the space is a third of the sample. After "a" and after " a", b was seen once
  // and nothing else was, so its chance goes from 0.332 to 0.555 and then 0.703, or 0.51 bits. In
  // unknown text it's 0.313, or 1.68 bits, less its advantage of 0.14.
  row = tables_of(["ab"]).run(" ab")
  expect row[1] == 4 and row[unknown_lane] == 12
  expect row[2..].all(cost => cost == unused_cost)
}

test "with several languages, unknown text costs what was worked out by hand" {
  // The first language has a and b each a third of the time. After an a, it gives b a chance of
  // 0.879, and another a 0.060. The other languages have neither letter.
  first = "ab ".repeat(9)

  // With two languages, pairs weigh 1/4. So b has 3/4 * 1/6 + 1/4 * 0.879/2 = 0.235, which the
  // floor and the advantage make 0.242, or 2.04 bits. In the same way a has 0.137, or 2.87 bits.
  two = tables_of([first, "cd"])
  expect two.run(" ab")[unknown_lane] == 16 and two.run(" aa")[unknown_lane] == 23

  // With eleven they weigh 5/11, and a has 6/11 * 1/33 + 5/11 * 0.060/11 = 0.0190, which becomes
  // 0.0199, or 5.65 bits.
  eleven = tables_of([first, "cd", "cd", "cd", "cd", "cd", "cd", "cd", "cd", "cd", "cd"])
  expect eleven.run(" aa")[unknown_lane] == 45

  // A byte that no sample has gets little but the floor: 1/16 * 1/256 * 1.1, or 11.86 bits.
  expect two.run(" az")[unknown_lane] == 95
}

test "a byte that no sample has is cheapest as unknown" {
  row = tables_of(["a", "abc abd bcd"]).run([each(0x20, 0x61, 0xd0), each(0x20, 0x61, 0xd0), 0xb6])
  expect row[unknown_lane] < min(row[1], row[2])
}

test "case, digits, punctuation and the way that an accent is typed teach nothing" {
  expect tables_of(["  Ṱa-KU, 42 ... \u{301}lo!"]).rows == tables_of(["t\u{32d}aku lo"]).rows
  expect counts_of("123 ?! \u{301}").is_empty()
}

test "every run costs what the counts say, whether or not it has a row of its own" {
  sample = "sawubona ṱhoho šala"
  tables = tables_of([sample])
  [runs] = counts_of(sample).by_alphabet.values() else panic("the sample is in one alphabet")
  bytes = "a ohzšж".bytes
  for first in bytes {
    for second in bytes {
      context = advance(u16(first), second)
      for byte in bytes {
        expect tables.costs(context, byte)[1] == cost_of(chance_in_run(runs, context, byte))
      }
    }
  }
}
