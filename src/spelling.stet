// The words that some characters make, and what they cost, for claims. Nothing here is built, and
// nothing here knows an offset.
part proofs/spelling

import unicode
import ./characters { can_cut_between, kind, without_punctuation }
import ./reading { last_character, significant }
import ./tables { Context, Tables, advance, lanes }
import ./words { Costs, are_word_costs }

pub spec data Scored { letters: Int, costs: Costs }

// The words that have ended, and the one that's open. `bytes` has that word's folded bytes, after
// the two that come before them, and `last` is its last character.
pub spec data Spelling {
  words: List<Scored>,
  letters: Int = 0,
  bytes: List<u8> = [' ', ' '],
  last: Char = ' ',
}

// The characters end as if a space followed them.
pub spec fn words_of(tables: Tables, chars: [Char]) -> List<Scored> {
  spelled(tables, chars).then(tables, ' ').words
}

pub spec fn spelled(tables: Tables, chars: [Char]) -> Spelling {
  opaque

  decreases chars.size
  claim result.bytes.size >= 2
  claim every word in result.words { are_word_costs(word.costs, tables.language_count()) }

  c = chars.last() else return Spelling { words: [] }
  spelled(tables, chars[..chars.size - 1]).then(tables, c)
}

pub spec fn Spelling.then(self, tables: Tables, c: Char) -> Spelling {
  require @bytes.size >= 2

  folded = utf8_of(Int(without_punctuation(unicode.fold_char(c))))
  match kind(c) {
    :space if @letters > 0 => Spelling {
      words: @words + [Scored { letters: @letters, costs: costs_of(tables, @bytes + [' ']) }],
      last: @last,
    }
    :mark if @letters > 0 => Spelling { ..self, bytes: @bytes + folded, last: c }
    :letter if @bytes.size >= 2 + 32 and can_cut_between(@last, c) => Spelling {
      words: @words + [Scored { letters: @letters, costs: costs_of(tables, @bytes) }],
      letters: 1,
      bytes: @bytes[@bytes.size - 2..] + folded,
      last: c,
    }
    :letter => Spelling { words: @words, letters: @letters + 1, bytes: @bytes + folded, last: c }
    else => self
  }
}

pub spec fn costs_of(tables: Tables, bytes: [u8]) -> Costs {
  opaque

  claim every k in 0..lanes { result[k] == cost(tables, bytes, k) }
  claim are_word_costs(result, tables.language_count())

  var costs = [u16(0); lanes]
  for k in 0..lanes {
    invariant every j in 0..k { costs[j] == cost(tables, bytes, j) }

    costs[k] = u16(cost(tables, bytes, k))
  }

  costs
}

// The exact sum over the first 128 runs of three.
pub spec fn cost(tables: Tables, bytes: [u8], lane: Int) -> Int {
  opaque

  require 0 <= lane < lanes
  decreases bytes.size

  spec most = 255 * min(max(bytes.size - 2, 0), 128)
  claim 0 <= result <= most and (lane <= tables.language_count() or result == most)

  if bytes.size <= 2 { return 0 }
  before = bytes[..bytes.size - 1]
  if bytes.size > 2 + 128 { return cost(tables, before, lane) }
  cost(tables, before, lane) + tables.costs(context_after(before), bytes[bytes.size - 1])[lane]
}

pub spec fn context_after(bytes: [u8]) -> Context {
  require bytes.size >= 2

  u16(Int(bytes[bytes.size - 2]) * 256 + bytes[bytes.size - 1])
}
