const even: List<Int> = List.filled(6, 1)

test "whoever reads the most may be left out" {
  expect smallest([0b001111, 0b010011, 0b101100], 0b111111, 0b111111, even) == [0b010011, 0b101100]
}

test "nobody is called for a language that's read already, isn't needed, or has no reader" {
  expect smallest([0b001, 0b010], 0b110, 0b101, even) == []
  expect smallest([], 0b111, 0b111, even) == []
  expect smallest([0b001, 0b010], 0b111, 0b101, even) == [0b001]
}

test "teams of one size are told apart by letters, and not by how many languages they miss" {
  expect smallest([0b0111, 0b1001], 0b1111, 0b0001, [9, 1, 1, 3]) == [0b1001]
  expect smallest([0b1001, 0b0111], 0b1111, 0b0001, [9, 2, 2, 3]) == [0b0111]
}

test "a tie goes to the team with the earliest counselor, however late its others come" {
  expect smallest([0b0011, 0b0101, 0b1010, 0b1100], 0b1111, 0b1111, even) == [0b0011, 0b1100]
}

test "eleven languages can take eleven counselors" {
  roster: List<LanguageSet> = List.filled_by(11, i => 1 << i)
  expect smallest(roster, 2047, 2047, List.filled(11, 1)) == roster
}
