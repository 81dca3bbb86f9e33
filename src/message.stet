// The state of one message: its words go from the reader, through the search, into spans.
part proofs/message

import ./limits { max_size }
import ./outline { Settings }
import ./reading { significant, span_starts }
import ./search { Age, Search, SwitchPenalty, delay }
import ./shares { Tally }
import ./spans { Label, OpenSpan, Span, are_labeled, covers, meet_at_starts, runs_of }
import ./spelling { Scored }
import ./tables { Lane, Tables, unknown_lane }
import ./words { Reader, Word, are_word_costs, unplaced }

const window = delay + 1

// A word that's waiting for its label.
type Waiting { start: Int, letters: Int }

pub type Message {
  reader: Reader,
  search: Search,
  words: Int,  // How many the search has been given.
  given: ProofOnly<List<Word>>,
  waiting: [Waiting; window],  // Word i is at i % window.
  open: OpenSpan,
  pub readonly tally: Tally,  // The letters of the spans that have ended.
  pub readonly settings: ProofOnly<Settings>,
}

// Holds between calls, if the message is always given the same tables.
pub spec fn Message.is_sound(self, tables: Tables) -> Bool {
  @reader.is_sound(tables)
    and @settings.tables == tables
    and @scored() == @reader.spelling(tables).words
    and @reader.letters_given() == letters_in_words(@given)
    and @has_decided(max(@words - delay, 0), @starts())
}

pub fn Message.new(tables: Tables, penalty: SwitchPenalty) -> Message {
  claim result.is_sound(tables) and result.text() == [] and result.ended() == []
  claim result.settings == Settings { tables, penalty }

  Message {
    reader: Reader.new(),
    search: Search.new(penalty, proof_only(tables.language_count())),
    words: 0,
    given: proof_only([]),
    waiting: [Waiting { start: 0, letters: 0 }; window],
    open: OpenSpan.new(),
    tally: Tally.new(),
    settings: proof_only(Settings { tables, penalty }),
  }
}

// The bytes that have been read, the spans that have ended, and how many bytes those have.
pub spec fn Message.text(self) -> [u8] { @reader.text() }
pub spec fn Message.ended(self) -> [Span] { @open.earlier }
pub spec fn Message.covered(self) -> Int { @open.start }

// Returns the spans that end because of this chunk.
pub simd fn Message.push(edit self, tables: Tables, chunk: [u8]) -> List<Span> {
  proved require @is_sound(tables) and @text().size + chunk.size <= max_size
  claim @is_sound(tables)
  claim @text() == (old self).text() + chunk
  claim @ended() == (old self).ended() + result
  claim covers(result, (old self).covered(), @covered())
  claim if (old self).current_label() is some(label) {
    label == if result.first() is some(next) { next.label } else { @current_label() }
  }

  claim never panics
  claim terminates

  var ended = List<Span>(), at: Size = 0
  while @reader.next(tables, chunk, edit at) is some(word) {
    decreases chunk.size - at
    invariant @is_sound(tables)
    invariant at <= chunk.size and @text() == (old self).text() + chunk[..at]
    invariant @ended() == (old self).ended() + ended
    invariant (old self).labels().is_prefix_of(@labels())

    @add(word, edit ended)
  }

  proof spans.rest_covers((old self).ended(), ended, (old self).covered(), @covered())
  ended
}

// Returns the rest of the spans. The Message is of no more use afterward.
pub simd fn Message.finish(edit self, tables: Tables) -> List<Span> {
  proved require @is_sound(tables) and @text().size <= max_size
  claim covers(result, (old self).covered(), (old self).text().size)
  claim covers((old self).ended() + result, 0, (old self).text().size)
  claim meet_at_starts((old self).ended() + result, span_starts((old self).text()))
  claim are_labeled((old self).ended() + result, tables.language_count())
  claim (old self).text() == []
    or runs_of((old self).ended() + result) == @settings.outline(significant((old self).text()))
  claim @tally.counted == (old self).ended() + result
  claim if (old self).current_label() is some(label) { result.first()?.label == label }
  claim never panics
  claim terminates

  var ended = List<Span>()
  if @reader.finish(tables) is some(word) { @add(word, edit ended) }
  for age in reverse 0..min(@words, delay) {
    invariant @has_decided(@words - age, @starts())
    invariant (old self).labels().is_prefix_of(@labels())

    @decide(age, edit ended)
  }

  prove @given[..@words] == @given and @open.letters_so_far() == @starts().size
  @end_last_span(edit ended, proof_only((old self).ended()))
  proof spans.rest_covers((old self).ended(), ended, (old self).covered(), @text().size)
  proof spans.next_has_the_label(old @open, @labels(), ended)
  ended
}

// `returned` has the spans that came before those in `ended`.
inline fn Message.end_last_span(
  edit self,
  edit ended: List<Span>,
  returned: ProofOnly<List<Span>>,
) {
  proved require @open.fits(@starts(), @search.languages) and @text().size <= max_size
  proved require @open.letters_so_far() == @starts().size
  proved require @tally.counted == @ended() == returned + ended
  claim @tally.counted == returned + ended
  claim covers(@tally.counted, 0, @text().size) and meet_at_starts(@tally.counted, @starts())
  claim are_labeled(@tally.counted, @search.languages)
  claim @text() == [] or runs_of(@tally.counted) == @open.runs()
  claim @labels().is_prefix_of(@tally.counted.map(span => span.label))
  claim never panics

  proof reading.starts_rise(@text())
  if @reader.decoder.size == @open.start { return }
  last = @open.up_to(@reader.decoder.size)
  proof spans.last_span_completes(@open, last, @starts(), @search.languages)
  @end_span(last, edit ended)
}

pub fn Message.current_label(self) -> Label? { @open.decided_label() }

// The spans that have ended, and the open one with the letters that it has so far.
pub spec fn Message.decided_spans(self) -> [Span] {
  @ended()
    + if @current_label() is not none and @covered() < @text().size {
      [@open.up_to(@reader.decoder.size)]
    } else {
      []
    }
}

// The letters of the words whose labels are final, even if their span hasn't ended.
pub fn Message.decided(self) -> Tally {
  proved require @is_sound(@settings.tables) and @text().size <= max_size
  claim result.counted == @decided_spans()
  claim result.letters() == letters_in_words(@given[..max(@words - delay, 0)]) <= @text().size
  claim every span in result.counted {
    spans.is_label(span.label, @settings.tables.language_count())
  }

  claim never panics

  proof reading.starts_rise(@text())
  proof spans.starts_before_the_next_span(@open, @starts(), @text().size)
  var tally = @tally
  if @current_label() is not none { tally.add(@open.up_to(@reader.decoder.size)) }
  tally
}

inline fn Message.add(edit self, word: Word, edit ended: List<Span>) {
  proved require are_word_costs(word.costs, @search.languages)
  proved require @has_decided(max(@words - delay, 0), @starts())
  proved require word.letters > 0 and @starts().get(letters_in_words(@given)) == word.start
  proved require letters_in_words(@given) + word.letters <= @starts().size <= max_size
  claim @has_decided(max(@words - delay, 0), @starts()) and @given == old @given + [word]
  claim @scored() == (old self).scored() + unplaced(word)
  claim (old self).ended().is_prefix_of(@ended()) and (old self).labels().is_prefix_of(@labels())
  claim ended == old ended + @ended()[(old self).ended().size..]
  claim never panics
  claim terminates

  prove @words <= letters_in_words(@given)
  spec before = @scored()
  proof outline.one_more_word(@settings, before, unplaced(word)[0], max(@words - delay, 0))
  @search.step(word.costs)
  @waiting[@words % window] = Waiting { start: word.start, letters: word.letters }
  @words += 1
  @given = proof_only(@given + [word])
  prove @scored() == before + unplaced(word) and @scored()[..before.size] == before
  prove @search == @settings.searched(@scored()) by { unfold @settings.searched(@scored()) }
  if @words > delay { @decide(delay, edit ended) }
}

inline fn Message.decide(edit self, age: Age, edit ended: List<Span>) {
  proved require age < @words and @has_decided(@words - 1 - age, @starts())
  proved require @starts().size <= max_size
  claim @has_decided(@words - age, @starts())
  claim (old self).ended().is_prefix_of(@ended()) and (old self).labels().is_prefix_of(@labels())
  claim ended == old ended + @ended()[(old self).ended().size..]
  claim never panics
  claim terminates

  proof reading.starts_rise(@text())
  proof spans.starts_before_the_next_span(@open, @starts(), @text().size)
  proof unfold @settings.runs(@scored(), @words - age)
  prove @scored()[..@words] == @scored()
  word = @waiting[(@words - 1 - age) % window]
  if @open.add(word.start, word.letters, label_of(@search.label(age))) is some(span) {
    @end_span(span, edit ended)
  }
}

fn Message.end_span(edit self, span: Span, edit ended: List<Span>) {
  proved require span.letters >= 0 and spans.is_label(span.label, @search.languages)
  proved require @tally.letters() + span.letters <= max_size

  @tally.add(span)
  ended.push(span)
}

pub fn label_of(lane: Lane) -> Label {
  if lane == unknown_lane { :unknown } else { :language(lane - 1) }
}
