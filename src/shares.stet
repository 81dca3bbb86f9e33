// Counts the letters under each label, and turns them into shares.
part proofs/shares

import ./limits { max_languages, max_size }
import ./spans { Label, Span, is_label, letters_in_spans }

// How much of a text has this label. A tiny share may round to 0 percent.
pub data Share { label: Label, letters: Int, percent: Int }

pub spec fn adds_up(shares: [Share]) -> Bool {
  shares.size == 0 or shares.sum(share => share.percent) == 100
}

pub spec fn letters_under(spans: [Span], label: Label) -> Int {
  spans.sum(span => if span.label == label { span.letters } else { 0 })
}

// Each label that has a letter in the spans is listed once, with all of its letters. No other is.
pub spec fn are_shares_of(shares: [Share], spans: [Span]) -> Bool {
  (every share in shares { 0 < share.letters == letters_under(spans, share.label) })
    and (every span in spans {
      if span.letters > 0 {
        any share in shares { share.label == span.label }
      }
    })
    and are_distinct(shares)
}

spec fn are_distinct(shares: [Share]) -> Bool {
  every j in 0..shares.size {
    every i in 0..j { shares[i].label != shares[j].label }
  }
}

// The largest comes first, and each percentage is less than a point from the exact one.
pub spec fn are_fair(shares: [Share]) -> Bool {
  (every i in 1..shares.size { shares[i - 1].letters >= shares[i].letters })
    and are_rounded(shares, shares.sum(share => share.letters))
}

spec fn are_rounded(shares: [Share], total: Int) -> Bool {
  every share in shares { is_rounded(share, total) }
}

spec fn is_rounded(share: Share, total: Int) -> Bool {
  -total < 100 * share.letters - share.percent * total < total
}

pub type Tally {
  unknown: Int,
  languages: [Int; max_languages],
  pub readonly counted: ProofOnly<List<Span>>,
}
  claim every span in @counted { span.letters >= 0 and is_label(span.label, max_languages) }
  claim @unknown == letters_under(@counted, :unknown)
  claim every i in 0..max_languages { @languages[i] == letters_under(@counted, :language(i)) }
  claim @unknown + @languages.sum() == @letters() <= max_size
  claim 0 <= @unknown <= @letters() and every each in @languages { 0 <= each <= @letters() }

pub spec fn Tally.letters(self) -> Int { letters_in_spans(@counted) }

pub fn Tally.new() -> Tally {
  claim result.counted == []

  Tally { unknown: 0, languages: [0; max_languages], counted: proof_only([]) }
}

pub fn Tally.add(edit self, span: Span) {
  proved require span.letters >= 0 and is_label(span.label, max_languages)
  proved require @letters() + span.letters <= max_size
  claim @counted == old @counted + [span]
  claim never panics

  match span.label {
    :unknown => @unknown += span.letters
    :language(i) => @languages[i] += span.letters
  }

  @counted = proof_only(@counted + [span])
}

pub fn Tally.add_all(edit self, other: Tally) {
  proved require @letters() + other.letters() <= max_size
  claim @counted == old @counted + other.counted
  claim never panics

  @unknown += other.unknown
  for i, letters in other.languages { @languages[i] += letters }
  @counted = proof_only(@counted + other.counted)
}

// How many labels have a letter.
pub spec fn Tally.label_count(self) -> Int {
  @languages.count(letters => letters > 0) + Int(@unknown > 0)
}

// A share for each label that has a letter, with the largest first.
pub fn Tally.shares(self) -> List<Share> {
  claim are_shares_of(result, @counted) and adds_up(result) and are_fair(result)
  claim result.size == @label_count() and result.sum(share => share.letters) == @letters()
  claim never panics
  claim terminates

  var shares = List<Share>()
  for i, letters in @languages {
    invariant every share in shares {
      share.label is :language(j) and 0 <= j < i and 0 < share.letters == @languages[j]
    }

    invariant every j in 0..i {
      if @languages[j] > 0 {
        any share in shares { share.label == :language(j) }
      }
    }

    invariant shares.sum(share => share.letters) == @languages[..i].sum()
    invariant are_distinct(shares) and shares.size == @languages[..i].count(each => each > 0)

    if letters > 0 {
      shares.push(Share { label: :language(i), letters, percent: 0 })
    }
  }

  if @unknown > 0 {
    shares.push(Share { label: :unknown, letters: @unknown, percent: 0 })
  }

  prove shares.size == @label_count()
  prove every span in @counted { span.letters <= letters_under(@counted, span.label) }
  prove are_shares_of(shares, @counted)
  shares.sort_by(share => -share.letters)
  prove are_shares_of(shares, @counted)
  if not shares.is_empty() { apportion(edit shares) }
  shares
}

// Rounds each percentage down, and gives the points that are left to those that lost most by it.
fn apportion(edit shares: [Share]) {
  require shares.size > 0, every share in shares { share.letters > 0 }
  proved require shares.sum(share => share.letters) <= max_size
  claim shares.sum(share => share.percent) == 100
  claim differ_only_in_percent(shares, old shares)
  claim shares.sum(share => share.letters) == (old shares).sum(share => share.letters)
  claim are_rounded(shares, shares.sum(share => share.letters))
  claim never panics
  claim terminates

  total = shares.sum(share => share.letters)
  var given = 0
  for i in 0..shares.size {
    invariant every share in shares { share.letters > 0 }
    invariant shares.sum(share => share.letters) == total
    invariant differ_only_in_percent(shares, old shares)
    invariant every j in 0..i { is_rounded(shares[j], total) }
    invariant given == shares[..i].sum(share => share.percent)
    invariant given * total <= 100 * shares[..i].sum(share => share.letters)

    shares[i].percent = 100 * shares[i].letters / total
    given += shares[i].percent
  }

  for point in given..100 {
    invariant shares.sum(share => share.percent) == point
    invariant shares.sum(share => share.letters) == total
    invariant differ_only_in_percent(shares, old shares) and are_rounded(shares, total)

    proof one_has_lost(shares, total)
    neediest = shares.find_max_by(share => 100 * share.letters - share.percent * total)
      else panic("there's a share")
    shares[neediest].percent += 1
  }
}
