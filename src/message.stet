// The state of one message: its words go from the reader, through the search, into spans.
import ./reading { letter_starts }
import ./search { Age, Search, SwitchPenalty, delay }
import ./shares { Tally }
import ./spans { Label, OpenSpan, Span, are_labeled, covers, divide_letters }
import ./tables { Lane, Tables, unknown_lane }
import ./words { Reader, Word, are_word_costs }

const window = delay + 1

// A word that's waiting for its label.
type Waiting { start: Int, letters: Int }

pub type Message {
  reader: Reader,
  search: Search,
  words: Int,  // How many the search has been given.
  given: ProofOnly<List<Word>>,
  waiting: [Waiting; window],  // Word i is at i % window.
  open: OpenSpan,
  pub readonly tally: Tally,  // The letters of the spans that have ended.
}

// Holds between calls, if the message is always given the same tables.
pub spec fn Message.is_sound(self, tables: Tables) -> Bool {
  @reader.is_sound(tables)
    and @search.languages == tables.languages
    and @reader.letters_given() == letters_in(@given)
    and @has_decided(max(@words - delay, 0), @starts())
}

spec fn Message.starts(self) -> [Int] { letter_starts(@text()) }
spec fn Message.labels(self) -> [Label] { @open.labels() }

// This many of the words are in spans, and the rest are waiting.
spec fn Message.has_decided(self, count: Int, starts: [Int]) -> Bool {
  @words == @given.size
    and max(@words - window, 0) <= count <= @words
    and are_placed(@given, starts)
    and are_waiting(@waiting, @given)
    and @open.fits(starts, @search.languages)
    and @tally.counted == @ended()
    and @open.letters_so_far() == letters_in(@given[..count])
}

spec fn letters_in(given: [Word]) -> Int { given.sum(word => word.letters) }

spec fn are_placed(given: [Word], starts: [Int]) -> Bool {
  every i in 0..given.size {
    given[i].letters > 0
      and starts.get(letters_in(given[..i])) == given[i].start
      and letters_in(given[..i + 1]) <= starts.size
  }
}

spec fn are_waiting(waiting: [Waiting; window], given: [Word]) -> Bool {
  every i in max(given.size - window, 0)..given.size {
    waiting[i % window] == Waiting { start: given[i].start, letters: given[i].letters }
  }
}

pub fn Message.new(tables: Tables, penalty: SwitchPenalty) -> Message {
  claim result.is_sound(tables) and result.text() == [] and result.ended() == []

  Message {
    reader: Reader.new(),
    search: Search.new(penalty, proof_only(tables.languages)),
    words: 0,
    given: proof_only([]),
    waiting: [Waiting { start: 0, letters: 0 }; window],
    open: OpenSpan.new(),
    tally: Tally.new(),
  }
}

// The bytes that have been read, the spans that have ended, and how many bytes those have.
pub spec fn Message.text(self) -> [u8] { @reader.text() }
pub spec fn Message.ended(self) -> [Span] { @open.earlier }
pub spec fn Message.covered(self) -> Int { @open.start }

// Returns the spans that end because of this chunk.
pub simd fn Message.push(edit self, tables: Tables, chunk: [u8]) -> List<Span> {
  proved require @is_sound(tables)
  claim @is_sound(tables)
  claim @text() == (old self).text() + chunk
  claim @ended() == (old self).ended() + result
  claim covers(result, (old self).covered(), @covered())
  claim if (old self).current_label() is some(label) {
    label == if result.first() is some(next) { next.label } else { @current_label() }
  }

  var ended = List<Span>(), at: Size = 0
  while @reader.next(tables, chunk, edit at) is some(word) {
    decreases chunk.size - at
    invariant @is_sound(tables)
    invariant at <= chunk.size and @text() == (old self).text() + chunk[..at]
    invariant @ended() == (old self).ended() + ended
    invariant (old self).labels().is_prefix_of(@labels())

    @add(word, edit ended)
  }

  ended
}

// Returns the rest of the spans. The Message is of no more use afterward.
pub simd fn Message.finish(edit self, tables: Tables) -> List<Span> {
  proved require @is_sound(tables)
  claim covers(result, (old self).covered(), (old self).text().size)
  claim covers((old self).ended() + result, 0, (old self).text().size)
  claim divide_letters((old self).ended() + result, letter_starts((old self).text()))
  claim are_labeled((old self).ended() + result, tables.languages)
  claim @tally.counted == (old self).ended() + result
  claim if (old self).current_label() is some(label) { result.first()?.label == label }

  var ended = List<Span>()
  if @reader.finish(tables) is some(word) { @add(word, edit ended) }
  for age in reverse 0..min(@words, delay) {
    invariant @has_decided(@words - age, @starts())
    invariant @ended() == (old self).ended() + ended
    invariant (old self).labels().is_prefix_of(@labels())

    @decide(age, edit ended)
  }

  proof reading.letters_rise(@text())
  proof spans.starts_before_the_next_letter(@open, @starts(), @text().size)
  prove @given[..@words] == @given
  if @reader.decoder.size != @open.start {
    @end_span(@open.up_to(@reader.decoder.size), edit ended)
  }

  ended
}

pub fn Message.current_label(self) -> Label? { @open.decided_label() }

inline fn Message.add(edit self, word: Word, edit ended: List<Span>) {
  proved require are_word_costs(word.costs, @search.languages)
  proved require @has_decided(max(@words - delay, 0), @starts())
  proved require word.letters > 0 and @starts().get(letters_in(@given)) == word.start
  proved require letters_in(@given) + word.letters <= @starts().size
  claim @has_decided(max(@words - delay, 0), @starts()) and @given == old @given + [word]
  claim (old self).ended().is_prefix_of(@ended()) and (old self).labels().is_prefix_of(@labels())
  claim ended == old ended + @ended()[(old self).ended().size..]

  @search.step(word.costs)
  @waiting[@words % window] = Waiting { start: word.start, letters: word.letters }
  @words += 1
  @given = proof_only(@given + [word])
  if @words > delay { @decide(delay, edit ended) }
}

inline fn Message.decide(edit self, age: Age, edit ended: List<Span>) {
  proved require age < @words and @has_decided(@words - 1 - age, @starts())
  claim @has_decided(@words - age, @starts())
  claim (old self).ended().is_prefix_of(@ended()) and (old self).labels().is_prefix_of(@labels())
  claim ended == old ended + @ended()[(old self).ended().size..]

  proof reading.letters_rise(@text())
  proof spans.starts_before_the_next_letter(@open, @starts(), @text().size)
  word = @waiting[(@words - 1 - age) % window]
  if @open.add(word.start, word.letters, label_of(@search.label(age))) is some(span) {
    @end_span(span, edit ended)
  }
}

fn Message.end_span(edit self, span: Span, edit ended: List<Span>) {
  proved require span.letters >= 0 and spans.is_label(span.label, @search.languages)

  @tally.add(span)
  ended.push(span)
}

fn label_of(lane: Lane) -> Label {
  if lane == unknown_lane { :unknown } else { :language(lane - 1) }
}
