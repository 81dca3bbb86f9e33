// How a message's words, its search and its spans keep in step.
part of message

spec fn Message.starts(self) -> [Int] { span_starts(@text()) }

spec fn Message.scored(self) -> [Scored] {
  @given.map(word => Scored { letters: word.letters, costs: word.costs })
}

spec fn Message.labels(self) -> [Label] { @open.labels() }

// This many of the words are in spans, and the rest are waiting.
spec fn Message.has_decided(self, count: Int, starts: [Int]) -> Bool {
  @words == @given.size
    and max(@words - window, 0) <= count <= @words
    and are_placed(@given, starts)
    and are_waiting(@waiting, @given)
    and @open.fits(starts, @search.languages)
    and @tally.counted == @ended()
    and @open.letters_so_far() == letters_in_words(@given[..count])
    and @settings.can_search(@scored())
    and @search == @settings.searched(@scored())
    and @open.runs() == @settings.runs(@scored(), count)
}

spec fn letters_in_words(given: [Word]) -> Int { given.sum(word => word.letters) }

spec fn are_placed(given: [Word], starts: [Int]) -> Bool {
  every i in 0..given.size {
    given[i].letters > 0
      and starts.get(letters_in_words(given[..i])) == given[i].start
      and letters_in_words(given[..i + 1]) <= starts.size
  }
}

spec fn are_waiting(waiting: [Waiting; window], given: [Word]) -> Bool {
  every i in max(given.size - window, 0)..given.size {
    waiting[i % window] == Waiting { start: given[i].start, letters: given[i].letters }
  }
}
