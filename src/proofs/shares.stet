// What the proof of the rounding needs.
part of shares

spec fn differ_only_in_percent(a: [Share], b: [Share]) -> Bool {
  a.size == b.size
    and every i in 0..a.size { a[i].label == b[i].label and a[i].letters == b[i].letters }
}

proof fn one_has_lost(shares: [Share], total: Int) {
  require 100 * shares.sum(share => share.letters) > shares.sum(share => share.percent) * total
  decreases shares.size
  claim any share in shares { 100 * share.letters > share.percent * total }

  if shares.last() is some(last) and 100 * last.letters <= last.percent * total {
    one_has_lost(shares[..shares.size - 1], total)
  }
}
