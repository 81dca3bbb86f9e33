// The labels that some words get, for claims. Nothing here is built, and nothing here knows an
// offset. It runs the real search, so it says what the labels depend on and not that they're good.
part proofs/outline

import ./message { label_of }
import ./search { Search, SwitchPenalty, delay }
import ./spans { Label, Run, extended }
import ./spelling { Scored, words_of }
import ./tables { Tables }
import ./words { are_word_costs }

// All that a message's labels may depend on, apart from its own characters.
pub spec data Settings { tables: Tables, penalty: SwitchPenalty }

// The label and the count of letters of each span, in a message that has these characters.
pub spec fn Settings.outline(self, chars: [Char]) -> List<Run> {
  all = words_of(@tables, chars)
  @runs(all, all.size)
}

// The same for the first `count` words, each of which is decided `delay` words later or at the end.
pub spec fn Settings.runs(self, all: [Scored], count: Int) -> List<Run> {
  opaque

  require @can_search(all), 0 <= count <= all.size
  decreases count
  claim result.size > 0

  if count == 0 { return [Run { label: :unknown, letters: 0 }] }
  seen = min(count + delay, all.size)
  label = verdict(@searched(all[..seen]), seen - count)
  extended(@runs(all, count - 1), all[count - 1].letters, label)
}

spec fn verdict(state: Search, age: Int) -> Label {
  if 0 <= age <= delay { label_of(state.label(age)) } else { :unknown }
}

pub spec fn Settings.searched(self, all: [Scored]) -> Search {
  opaque

  require @can_search(all)
  decreases all.size
  claim result.languages == @tables.language_count()

  last = all.last() else return Search.new(@penalty, proof_only(@tables.language_count()))
  var search = @searched(all[..all.size - 1])
  search.step(last.costs)
  search
}

pub spec fn Settings.can_search(self, all: [Scored]) -> Bool {
  every word in all { are_word_costs(word.costs, @tables.language_count()) }
}
