// Lemmas about where spans begin, and how many letters they have.
part of spans

pub proof fn starts_before_the_next_span(open: OpenSpan, starts: [Int], end: Int) {
  require end_at_starts(open.earlier, starts), is_rising(starts, end)
  claim if end > 0 { open.start < end }
  claim if open.letters > 0 and starts.get(open.letters_so_far()) is some(next) {
    open.start < next
  }
}

pub proof fn switches_can_begin(found: [Span], text: [u8]) {
  require covers(found, 0, text.size), meet_at_starts(found, span_starts(text))
  claim every i in 1..found.size { can_begin(text, found[i].start) }

  reading.starts_can_begin(text)
}

pub proof fn openers_stay_with_their_word(found: [Span], text: [u8]) {
  require every i in 1..found.size { can_begin(text, found[i].start) }
  claim every i in 1..found.size {
    every from in 0..found[i].start { not are_openers(text, from, found[i].start) }
  } by {
    if are_openers(text, from, found[i].start) {
      reading.openers_keep_gap(text, from, found[i].start)
    }
  }
}

pub proof fn letters_are_counted(found: [Span], text: [u8]) {
  spec letters = letter_starts(text)

  require covers(found, 0, text.size), meet_at_starts(found, span_starts(text))

  claim every i in 0..found.size {
    found[i].letters == letters.count(at => found[i].start <= at < found[i].end)
      and (found.size == 1 or found[i].letters > 0)
  } by {
    reading.letters_rise(text)
    reading.starts_interleave(text)
    span_has_its_letters(found, span_starts(text), letters, text.size, i)
  }
}

proof fn span_has_its_letters(found: [Span], starts: [Int], letters: [Int], size: Int, i: Int) {
  require covers(found, 0, size), meet_at_starts(found, starts)
  require interleave(starts, letters), is_rising(letters, size), 0 <= i < found.size
  claim found[i].letters == letters.count(at => found[i].start <= at < found[i].end)
  claim found.size == 1 or found[i].letters > 0

  from = letters_in_spans(found[..i])
  to = from + found[i].letters

  count_of_range(letters, found[i].start, found[i].end, from, to)
}

proof fn count_of_range(starts: [Int], low: Int, high: Int, from: Int, to: Int) {
  require 0 <= from <= to <= starts.size
  require every k in 0..starts.size { (low <= starts[k] < high) == (from <= k < to) }
  decreases starts.size
  claim starts.count(at => low <= at < high) == to - from

  if starts.size > 0 {
    count_of_range(
      starts[..starts.size - 1],
      low,
      high,
      min(from, starts.size - 1),
      min(to, starts.size - 1),
    )
  }
}

pub proof fn pieces_are_text(found: [Span], text: [u8]) {
  require is_utf8(text), covers(found, 0, text.size)
  require every i in 1..found.size { can_begin(text, found[i].start) }
  claim every i in 0..found.size {
    0 <= found[i].start <= found[i].end <= text.size and is_utf8(text[found[i].start..found[i].end])
  } by {
    if i > 0 { reading.begins_at_boundary(text, found[i].start) }

    // A span ends where the next begins, so its end is between two characters too.
    if i < found.size - 1 { reading.begins_at_boundary(text, found[i + 1].start) }
  }
}

pub proof fn rest_covers(front: [Span], rest: [Span], middle: Int, end: Int) {
  require covers(front, 0, middle), covers(front + rest, 0, end)
  claim covers(rest, middle, end)
}

pub proof fn last_span_completes(open: OpenSpan, last: Span, starts: [Int], languages: Int) {
  spec all = open.earlier + [last]

  require open.fits(starts, languages), open.letters_so_far() == starts.size
  require open.start < last.end, last == open.up_to(last.end)

  claim covers(all, 0, last.end) and meet_at_starts(all, starts) and are_labeled(all, languages)
  claim runs_of(all) == open.runs()
  claim open.labels().is_prefix_of(all.map(span => span.label))
}

pub proof fn runs_decide_spans(a: [Span], b: [Span], starts: [Int], size: Int) {
  require covers(a, 0, size),
    covers(b, 0, size),
    meet_at_starts(a, starts),
    meet_at_starts(b, starts)
  require size == 0 or runs_of(a) == runs_of(b)
  claim a == b

  prove every i in 0..a.size { a[i].end > 0 }
  prove a.size == b.size
  prove every i in 0..a.size { a[i].letters == b[i].letters and a[i].label == b[i].label }
}

pub proof fn next_has_the_label(open: OpenSpan, later: [Label], rest: [Span]) {
  spec all = (open.earlier + rest).map(span => span.label)

  require open.labels().is_prefix_of(later), later.is_prefix_of(all)

  claim if open.decided_label() is some(label) { rest.first()?.label == label }
}
