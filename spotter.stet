// Marks where a message changes language, as its bytes arrive.
//
// Train a Model once on sample texts, and make a Conversation for each person who writes. Give it
// each message with `push`, in chunks of any size, and end the message with `finish`.

pub module

import ./src/limits { max_size }
import ./src/message { Message }
import ./src/outline { Settings }
import ./src/reading { significant, span_starts }
import ./src/routing { Counted, is_answer, is_valid }
import ./src/search
import ./src/shares { Tally, adds_up, are_fair, are_shares_of }
import ./src/spans { are_labeled, covers, is_label, meet_at_starts, runs_of }
import ./src/tables { Tables }
import ./src/training/counts { Counts }
import ./src/training/layout

pub type Label = spans.Label
pub type Span = spans.Span
pub type Share = shares.Share
pub type Counselor = routing.Counselor
pub type LanguageLetters = routing.LanguageLetters
pub type Overlook = routing.Overlook
pub type Routing = routing.Routing
pub type RoutingError = routing.RoutingError

// How many bits of evidence it takes to switch language, from 10 to 1,000. A higher penalty gives
// fewer false switches, but misses more short phrases, and can mark a switch many words late.
pub type SwitchPenalty = search.SwitchPenalty

pub const default_switch_penalty: SwitchPenalty = 14
pub const max_languages = limits.max_languages

// A word's label is decided once this many more words have arrived, or the message ends.
pub const delay = search.delay

const unknown_name = "unknown"

// Samples that name the same language are learned together.
pub data Sample { language: Text, text: Text }

pub type TrainingError = no_samples | too_many_languages | no_letters(Text) | reserved_name

TrainingError is Shown {
  fn text(self) -> Text {
    match self {
      :no_samples => "there are no samples"
      :too_many_languages => "the samples name more than {max_languages} languages"
      :no_letters(language) => "the samples of {language} have no letters"
      :reserved_name => "no language can be named {unknown_name}"
    }
  }
}

// The score tables. Copies of a Model, and its conversations, all share one set.
pub type Model {
  // In the order that the samples first name them. It's a copy of the tables' list for callers,
  // who couldn't use `==` or `+` on a Frozen one.
  pub readonly languages: List<Text>,
  tables: Frozen<Tables>,
}
  claim @languages == @tables.languages and @languages.all_distinct(name => name)

pub fn Model.train(samples: [Sample]) -> Model fails TrainingError {
  var counts = Map<Text, Counts>()
  for sample in samples {
    // Its text couldn't be told from unknown text by the label's name.
    if sample.language == unknown_name { fail :reserved_name }
    counts.get_or_insert(sample.language, Counts.new()).learn(sample.text)
    if counts.size > max_languages { fail :too_many_languages }
  }

  if counts.is_empty() { fail :no_samples }
  for language, learned in counts {
    if learned.is_empty() { fail :no_letters(language) }
  }

  Model { languages: counts.keys(), tables: Frozen.of(layout.build(counts)) }
}

// The name of a label that came from this model: its language's, or "unknown".
pub fn Model.name(self, label: Label) -> Str {
  match label {
    :unknown => unknown_name
    :language(i) => @languages[i]
  }
}

// One person's messages, one after another. Its size is fixed.
pub type Conversation {
  tables: Frozen<Tables>,
  switch_penalty: SwitchPenalty,
  message: Message,
  finished: Tally,  // The letters of the messages that have ended.
  size: Int,        // The bytes of all the messages so far.
  model: ProofOnly<Model>,
}
  claim @finished.letters() + @message.text().size <= @size <= max_size
  claim @message.is_sound(@tables.value)
  claim @message.settings.penalty == @switch_penalty and @model.tables.value == @tables.value
  claim every span in @finished.counted { is_label(span.label, @tables.language_count()) }

// What's known of a message once it has ended. `spans` has those that no `push` returned, and
// `shares` is of the whole message, with the largest first.
pub data Report { spans: List<Span>, shares: List<Share> }

// For claims: the current message so far, its size, the spans of it that have been returned, and
// how many bytes those have.
pub spec fn Conversation.text(self) -> [u8] { @message.text() }
pub spec fn Conversation.received(self) -> Int { @text().size }
pub spec fn Conversation.ended(self) -> [Span] { @message.ended() }
pub spec fn Conversation.covered(self) -> Int { @message.covered() }

// The spans of all the messages that have been finished.
pub spec fn Conversation.history(self) -> [Span] { @finished.counted }

// What a conversation was made with, which never changes.
pub spec fn Conversation.made_with(self) -> (Model, SwitchPenalty) { (@model, @switch_penalty) }

// What's proved of all the spans of a message. They cover it, and only meet after the whitespace
// before a word, or at a letter inside one. Their labels and counts of letters are decided by its
// letters, accents and spaces alone.
pub spec fn are_spans_of(all: [Span], text: [u8], made_with: (Model, SwitchPenalty)) -> Bool {
  (model, penalty) = made_with
  settings = Settings { tables: model.tables.value, penalty }
  covers(all, 0, text.size)
    and meet_at_starts(all, span_starts(text))
    and are_labeled(all, model.languages.size)
    and (text == [] or runs_of(all) == settings.outline(significant(text)))
}

pub fn Conversation.new(
  model: Model,
  switch_penalty: SwitchPenalty = default_switch_penalty,
) -> Conversation {
  claim result.received() == 0 and result.covered() == 0 and result.ended() == []
  claim result.made_with() == (model, switch_penalty) and result.current_label() is none
  claim result.history() == [] and result.size == 0
  claim never panics

  Conversation {
    tables: model.tables,
    switch_penalty,
    message: Message.new(model.tables.value, switch_penalty),
    finished: Tally.new(),
    size: 0,
    model: proof_only(model),
  }
}

// Takes the next bytes of the message, which may stop inside a character. Returns the spans that
// have now ended, which are final.
pub fn Conversation.push(edit self, chunk: [u8]) -> List<Span> {
  claim @text() == (old self).text() + chunk and @made_with() == (old self).made_with()
  claim @ended() == (old self).ended() + result and @history() == (old self).history()
  claim covers(result, (old self).covered(), @covered())

  // Once there's a current label, it stays until a span with that label is returned.
  claim if (old self).current_label() is some(label) {
    label == if result.first() is some(next) { next.label } else { @current_label() }
  }

  claim @size == old @size + chunk.size
  claim never panics except [too_long]
  claim terminates

  if chunk.size > max_size - @size { too_long(@size, chunk.size) }
  @size += chunk.size
  @message.push(@tables.value, chunk)
}

// At 100 MB a second, this takes over twenty years.
fn too_long(size: Int, more: Int) -> never {
  proved require size + more > 1 << 56

  panic("a conversation of {size} bytes can't count {more} more")
}

// The label of the next span to be returned, once that's decided. With this, a long message can be
// routed before it ends.
pub fn Conversation.current_label(self) -> Label? { @message.current_label() }

// Ends the message, and returns the rest of its spans. The next `push` begins another at offset 0.
pub fn Conversation.finish(edit self) -> Report {
  spec text = (old self).text()
  spec all = (old self).ended() + result.spans

  claim covers(result.spans, (old self).covered(), text.size)
  claim are_spans_of(all, text, @made_with()) and @made_with() == (old self).made_with()
  claim if (old self).current_label() is some(label) { result.spans.first()?.label == label }
  claim @current_label() is none
  claim @received() == 0 and @covered() == 0 and @ended() == []
  claim are_shares_of(result.shares, all) and adds_up(result.shares) and are_fair(result.shares)
  claim @history() == (old self).history() + all and @size == old @size
  claim never panics
  claim terminates

  rest = @message.finish(@tables.value)
  report = Report { spans: rest, shares: @message.tally.shares() }
  @finished.add_all(@message.tally)
  @message = Message.new(@tables.value, @switch_penalty)
  report
}

// The shares of all the messages that have been finished, with the largest first.
pub fn Conversation.shares(self) -> List<Share> {
  claim are_shares_of(result, @history()) and are_fair(result)
  claim adds_up(result) and result.size == @finished.label_count()
  claim never panics
  claim terminates

  @finished.shares()
}

// Who should take the conversation, going by every word whose label is final. `roster` has the
// counselors who are free, in order of preference. `present` names the one who already has it.
pub fn Conversation.route(
  self,
  roster: [Counselor],
  overlook: Overlook = 0,
  present: Str? = none,
) -> Routing fails RoutingError {
  claim succeeds == is_valid(roster, @model.languages, present)
  claim if succeeds { is_answer(result, @counted(), roster, overlook, present) }
  claim never panics
  claim terminates

  routing.route(@counted(), @tables.languages, roster, overlook, present)
}

// The letters of the finished messages, and of the open one's words whose labels are final.
fn Conversation.counted(self) -> Counted {
  claim result.is_of(@history() + @message.decided_spans(), @model.languages) and result.is_sound()
  claim never panics
  claim terminates

  var tally = @finished
  tally.add_all(@message.decided())
  routing.count(tally, @tables.languages)
}

// Labels a whole message, and returns all of its spans.
pub fn Model.label(
  self,
  text: [u8],
  switch_penalty: SwitchPenalty = default_switch_penalty,
) -> Report {
  claim are_spans_of(result.spans, text, (self, switch_penalty))
  claim are_shares_of(result.shares, result.spans)
  claim adds_up(result.shares) and are_fair(result.shares)
  claim never panics except [too_long]
  claim terminates

  var conversation = Conversation.new(self, switch_penalty)
  first = conversation.push(text)
  report = conversation.finish()
  Report { spans: first + report.spans, shares: report.shares }
}
