// A lemma about how the labels change as words arrive.
part of outline

// A new word changes no label that has been decided.
pub proof fn one_more_word(settings: Settings, all: [Scored], word: Scored, count: Int) {
  require settings.can_search(all + [word]), 0 <= count <= max(all.size - delay, 0)
  decreases count
  claim settings.runs(all + [word], count) == settings.runs(all, count)

  if count > 0 { one_more_word(settings, all, word, count - 1) }
}
