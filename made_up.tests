test "a text has the words that were asked for, and its seed repeats it" (words: u8, seed: Int) {
  language = invent("Any", seed)
  expect language.text(words, seed).words().count() == words
  expect language.text(words, seed) == invent("Any", seed).text(words, seed)
}

test "there are eleven languages, and no two write the same" {
  expect Set.of(languages().map(language => language.text(10, 1))).size == 11
}
