// The state of one message: its words go from the reader, through the search, into spans.
import ./search { Age, Search, SwitchPenalty, delay }
import ./shares { Tally }
import ./spans { Label, OpenSpan, Span, covers }
import ./tables { Lane, Tables, unknown_lane }
import ./words { Reader, Word, are_word_costs }

const window = delay + 1

// A word that's waiting for its label.
type Waiting { start: Int, letters: Int }

pub type Message {
  reader: Reader,
  search: Search,
  words: Int,                  // How many the search has been given.
  waiting: [Waiting; window],  // Word i is at i % window.
  open: OpenSpan,
  pub readonly tally: Tally,  // The letters of the spans that have ended.
}

// Holds between calls, if the message is always given the same tables.
pub spec fn Message.is_sound(self, tables: Tables) -> Bool {
  @reader.is_sound(tables) and @search.languages == tables.languages
}

pub fn Message.new(tables: Tables, penalty: SwitchPenalty) -> Message {
  claim result.is_sound(tables)

  Message {
    reader: Reader.new(),
    search: Search.new(penalty, proof_only(tables.languages)),
    words: 0,
    waiting: [Waiting { start: 0, letters: 0 }; window],
    open: OpenSpan.new(),
    tally: Tally.new(),
  }
}

// How many bytes have been read, and how many of them are in spans that have ended.
pub spec fn Message.size(self) -> Int { @reader.decoder.size }
pub spec fn Message.covered(self) -> Int { @open.start }

// Returns the spans that end because of this chunk.
pub simd fn Message.push(edit self, tables: Tables, chunk: [u8]) -> List<Span> {
  proved require @is_sound(tables)
  claim @is_sound(tables)
  claim @size() == (old self).size() + chunk.size
  claim covers(result, (old self).covered(), @covered())

  var ended = List<Span>(), at: Size = 0
  while @reader.next(tables, chunk, edit at) is some(word) {
    decreases chunk.size - at
    invariant @is_sound(tables)
    invariant at <= chunk.size and @size() == (old self).size() + at

    @add(word, edit ended)
  }

  ended
}

// Returns the rest of the spans. The Message is of no more use afterward.
pub simd fn Message.finish(edit self, tables: Tables) -> List<Span> {
  proved require @is_sound(tables)
  claim covers(result, (old self).covered(), (old self).size())

  var ended = List<Span>()
  if @reader.finish(tables) is some(word) { @add(word, edit ended) }
  for age in reverse 0..min(@words, delay) {
    invariant covers(ended, (old self).covered(), @covered())

    @decide(age, edit ended)
  }

  if @reader.decoder.size != @open.start {
    @end_span(@open.up_to(@reader.decoder.size), edit ended)
  }

  ended
}

pub fn Message.current_label(self) -> Label? { @open.decided_label() }

inline fn Message.add(edit self, word: Word, edit ended: List<Span>) {
  proved require are_word_costs(word.costs, @search.languages)

  @search.step(word.costs)
  @waiting[@words % window] = Waiting { start: word.start, letters: word.letters }
  @words += 1
  if @words > delay { @decide(delay, edit ended) }
}

inline fn Message.decide(edit self, age: Age, edit ended: List<Span>) {
  word = @waiting[(@words - 1 - age) % window]
  if @open.add(word.start, word.letters, label_of(@search.label(age))) is some(span) {
    @end_span(span, edit ended)
  }
}

fn Message.end_span(edit self, span: Span, edit ended: List<Span>) {
  @tally.add(span)
  ended.push(span)
}

fn label_of(lane: Lane) -> Label {
  if lane == unknown_lane { :unknown } else { :language(lane - 1) }
}
