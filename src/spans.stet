// Joins labeled words into spans.

pub type Label =
  | unknown
  | language(Int)  // A position in the model's list of languages.

// The bytes of a message from `start` up to but not including `end`.
pub data Span { start: Int, end: Int, label: Label, letters: Int }

// The spans run from `start` to `end` in order, with no gap or overlap, and none is empty.
pub spec fn covers(spans: [Span], start: Int, end: Int) -> Bool {
  if spans.size == 0 { return start == end }
  spans[0].start == start
    and spans[spans.size - 1].end == end
    and (every span in spans { span.start < span.end })
    and every i in 1..spans.size { spans[i - 1].end == spans[i].start }
}

// The span that's still growing. Its `letters` are 0 until the first word comes.
pub type OpenSpan { pub readonly start: Int, label: Label, letters: Int }

pub fn OpenSpan.new() -> OpenSpan { OpenSpan { start: 0, label: :unknown, letters: 0 } }

// Adds the next word. If its label is another, this returns the span that ends where it starts.
pub inline fn OpenSpan.add(edit self, start: Int, letters: Int, label: Label) -> Span? {
  if label != @label and @letters > 0 {
    closed = @up_to(start)
    self = OpenSpan { start, label, letters }
    return closed
  }

  @label = label
  @letters += letters
  none
}

pub fn OpenSpan.decided_label(self) -> Label? {
  if @letters > 0 { @label } else { none }
}

pub fn OpenSpan.up_to(self, end: Int) -> Span {
  require @start < end

  Span { start: @start, end, label: @label, letters: @letters }
}
