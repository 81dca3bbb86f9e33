// Joins labeled words into spans.
part proofs/spans

import ./reading { are_openers, can_begin, interleave, is_rising, letter_starts, span_starts }

pub type Label =
  | unknown
  | language(Int)  // A position in the model's list of languages.

// The bytes of a message from `start` up to but not including `end`.
pub data Span { start: Int, end: Int, label: Label, letters: Int }

// The spans run from `start` to `end` in order, with no gap or overlap, and none is empty.
pub spec fn covers(spans: [Span], start: Int, end: Int) -> Bool {
  if spans.size == 0 { return start == end }
  spans[0].start == start
    and spans[spans.size - 1].end == end
    and (every span in spans { span.start < span.end })
    and every i in 1..spans.size { spans[i - 1].end == spans[i].start }
}

// Neighbors have different labels, and each is unknown or one of this many languages.
pub spec fn are_labeled(spans: [Span], languages: Int) -> Bool {
  (every span in spans { is_label(span.label, languages) })
    and every i in 1..spans.size { spans[i - 1].label != spans[i].label }
}

pub spec fn is_label(label: Label, languages: Int) -> Bool {
  if label is :language(i) { 0 <= i < languages } else { true }
}

pub spec fn letters_in_spans(spans: [Span]) -> Int { spans.sum(span => span.letters) }

// `starts` has, for each of the message's letters, where a span would begin if that were its first.
// Each of these spans has a letter, and ends where one would begin at the letter after its last.
pub spec fn end_at_starts(spans: [Span], starts: [Int]) -> Bool {
  every i in 0..spans.size {
    spans[i].letters > 0 and starts.get(letters_in_spans(spans[..i + 1])) == spans[i].end
  }
}

// These spans are a whole message's. They have each letter once, and a switch only falls at one of
// `starts`, between spans that both have one.
pub spec fn meet_at_starts(spans: [Span], starts: [Int]) -> Bool {
  if spans.size == 0 { return starts.size == 0 }
  letters_in_spans(spans) == starts.size and end_at_starts(spans[..spans.size - 1], starts)
}

// A span without its offsets.
pub spec data Run { label: Label, letters: Int }

pub spec fn runs_of(spans: [Span]) -> List<Run> {
  spans.map(span => Run { label: span.label, letters: span.letters })
}

// A word joins the last run, unless that has letters and another label.
pub spec fn extended(runs: [Run], letters: Int, label: Label) -> List<Run> {
  require runs.size > 0

  last = runs[runs.size - 1]
  if last.letters > 0 and last.label != label { return runs + [Run { label, letters }] }
  runs[..runs.size - 1] + [Run { label, letters: last.letters + letters }]
}

// The span that's still growing. Its `letters` are 0 until the first word comes.
pub type OpenSpan {
  pub readonly start: Int,
  label: Label,
  letters: Int,
  pub readonly earlier: ProofOnly<List<Span>>,  // The spans that have ended.
}
  claim covers(@earlier, 0, @start) and @letters >= 0 and (@letters > 0 or @earlier.size == 0)
  claim if @earlier.last() is some(last) { last.label != @label }

// The label of each span so far, including this one once it has a word.
pub spec fn OpenSpan.labels(self) -> List<Label> {
  @earlier.map(span => span.label) + if @letters > 0 { [@label] } else { [] }
}

pub spec fn OpenSpan.runs(self) -> List<Run> {
  runs_of(@earlier) + [Run { label: @label, letters: @letters }]
}

pub spec fn OpenSpan.letters_so_far(self) -> Int { letters_in_spans(@earlier) + @letters }

pub spec fn OpenSpan.fits(self, starts: [Int], languages: Int) -> Bool {
  end_at_starts(@earlier, starts)
    and @letters_so_far() <= starts.size
    and are_labeled(@earlier, languages)
    and is_label(@label, languages)
}

pub fn OpenSpan.new() -> OpenSpan {
  OpenSpan { start: 0, label: :unknown, letters: 0, earlier: proof_only([]) }
}

// Adds the next word. If its label is another, this returns the span that ends where it starts.
pub inline fn OpenSpan.add(edit self, start: Int, letters: Int, label: Label) -> Span? {
  proved require letters > 0 and (@letters == 0 or @start < start)
  claim @letters_so_far() == (old self).letters_so_far() + letters
  claim @earlier == if result is some(span) { old @earlier + [span] } else { old @earlier }
  claim @runs() == extended((old self).runs(), letters, label)
  claim (old self).labels().is_prefix_of(@labels())

  if label != @label and @letters > 0 {
    closed = @up_to(start)
    self = OpenSpan { start, label, letters, earlier: proof_only(@earlier + [closed]) }
    return closed
  }

  @label = label
  @letters += letters
  none
}

pub fn OpenSpan.decided_label(self) -> Label? {
  if @letters > 0 { @label } else { none }
}

pub fn OpenSpan.up_to(self, end: Int) -> Span {
  proved require @start < end

  Span { start: @start, end, label: @label, letters: @letters }
}
