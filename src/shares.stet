// Counts the letters under each label, and turns them into shares.
import ./spans { Label, Span }
import ./tables { max_languages }

// How much of a text has this label. A tiny share may round to 0 percent.
pub data Share { label: Label, letters: Int, percent: Int }

pub spec fn adds_up(shares: [Share]) -> Bool {
  shares.size == 0 or shares.sum(share => share.percent) == 100
}

pub type Tally { unknown: Int, languages: [Int; max_languages] }

pub fn Tally.new() -> Tally { Tally { unknown: 0, languages: [0; max_languages] } }

pub fn Tally.add(edit self, span: Span) {
  match span.label {
    :unknown => @unknown += span.letters
    :language(i) => @languages[i] += span.letters
  }
}

pub fn Tally.add_all(edit self, other: Tally) {
  @unknown += other.unknown
  for i, letters in other.languages { @languages[i] += letters }
}

// How many labels have a letter.
pub spec fn Tally.label_count(self) -> Int {
  @languages.count(letters => letters > 0) + Int(@unknown > 0)
}

// A share for each label that has a letter, with the largest first.
pub fn Tally.shares(self) -> List<Share> {
  claim adds_up(result)
  claim result.size == @label_count()

  var shares = List<Share>()
  for i, letters in @languages {
    if letters > 0 {
      shares.push(Share { label: :language(i), letters, percent: 0 })
    }
  }

  if @unknown > 0 {
    shares.push(Share { label: :unknown, letters: @unknown, percent: 0 })
  }

  shares.sort_by(share => -share.letters)
  if not shares.is_empty() { apportion(edit shares) }
  shares
}

// Rounds each percentage down, and gives the points that are left to those that lost most by it.
fn apportion(edit shares: [Share]) {
  require shares.size > 0, every share in shares { share.letters > 0 }
  claim shares.sum(share => share.percent) == 100

  total = shares.sum(share => share.letters)
  var given = 0
  for i in 0..shares.size {
    invariant every share in shares { share.letters > 0 }
    invariant shares.sum(share => share.letters) == total
    invariant given == shares[..i].sum(share => share.percent)
    invariant given * total <= 100 * shares[..i].sum(share => share.letters)

    shares[i].percent = 100 * shares[i].letters / total
    given += shares[i].percent
  }

  for point in given..100 {
    invariant shares.sum(share => share.percent) == point

    neediest = shares.find_max_by(share => 100 * share.letters - share.percent * total)
      else panic("there's a share")
    shares[neediest].percent += 1
  }
}
