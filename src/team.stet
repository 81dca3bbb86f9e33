// Finds the smallest team that reads the languages that are needed.
//
// Taking whoever reads the most can make a team too large. But eleven languages have only 2,048
// sets, so this works out the best team for every set, each from those for smaller sets.
//
// The terms here speak of sets of bits. routing.stet has the same ideas for counselors, and
// proofs/routing.stet shows that the two agree.
part proofs/team

import ./limits { max_languages, max_size }

// Bit i stands for the language at position i in some list. A counselor is just a set here.
pub type LanguageSet = Int where 0 <= it < 1 << max_languages

pub fn has(set: LanguageSet, i: Int) -> Bool {
  require 0 <= i < max_languages

  (set >> i) & 1 == 1
}

// The positions of the items that pass the test.
pub fn set_where<T>(items: [T], is_wanted: fn(T) -> Bool) -> LanguageSet {
  require items.size <= max_languages
  claim every i in 0..max_languages { has(result, i) == (i < items.size and is_wanted(items[i])) }

  var set: LanguageSet = 0
  for i, item in items {
    if is_wanted(item) { set |= 1 << i }
  }

  set
}

// `letters` has each language's count.
pub fn letters_of(set: LanguageSet, letters: [Int]) -> Int {
  proved require are_counts_by_bit(letters)
  claim result == missed_by_sets([], set, letters)
  claim never panics

  var total = 0
  for i, count in letters {
    invariant total == missed_by_sets([], set, letters[..i]) and 0 <= total <= i * max_size

    if has(set, i) { total += count }
  }

  total
}

pub spec fn are_counts_by_bit(letters: [Int]) -> Bool {
  letters.size <= max_languages and every count in letters { 0 <= count <= max_size }
}

pub spec fn any_has(sets: [LanguageSet], i: Int) -> Bool {
  0 <= i < max_languages and any set in sets { has(set, i) }
}

pub spec fn is_left(i: Int, members: [LanguageSet], unread: LanguageSet) -> Bool {
  0 <= i < max_languages and has(unread, i) and not any_has(members, i)
}

// The letters of the languages in `unread` that no member reads.
pub spec fn missed_by_sets(members: [LanguageSet], unread: LanguageSet, letters: [Int]) -> Int {
  decreases letters.size

  last = letters.last() else return 0
  missed_by_sets(members, unread, letters[..letters.size - 1])
    + if is_left(letters.size - 1, members, unread) { last } else { 0 }
}

// The members are on the roster, and leave no needed language unread that somebody on it reads.
pub spec fn sets_would_do(
  members: [LanguageSet],
  roster: [LanguageSet],
  unread: LanguageSet,
  needed: LanguageSet,
) -> Bool {
  (every member in members { roster.has(member) }) and every i in 0..max_languages {
    if has(needed, i) and any_has(roster, i) { not is_left(i, members, unread) }
  }
}

// They would do, no smaller team would, and none of their size misses fewer letters.
pub spec fn are_best_sets(
  members: [LanguageSet],
  roster: [LanguageSet],
  unread: LanguageSet,
  needed: LanguageSet,
  letters: [Int],
) -> Bool {
  opaque

  sets_would_do(members, roster, unread, needed) and every other: List<LanguageSet> {
    if sets_would_do(other, roster, unread, needed) {
      sets_are_no_worse(members, other, unread, letters)
    }
  }
}

pub spec fn sets_are_no_worse(
  a: [LanguageSet],
  b: [LanguageSet],
  unread: LanguageSet,
  letters: [Int],
) -> Bool {
  a.size < b.size
    or (a.size == b.size
      and missed_by_sets(a, unread, letters) <= missed_by_sets(b, unread, letters))
}

type Team { members: List<LanguageSet>, missed_letters: Int }

// Returns the fewest of `roster` who read all of `unread` that's needed and that anyone reads. Ties
// go to the team that leaves the fewest letters unread, and then to the one with the earliest
// counselor whom the other lacks.
pub fn smallest(
  roster: [LanguageSet],
  unread: LanguageSet,
  needed: LanguageSet,
  letters: [Int],
) -> List<LanguageSet> {
  proved require are_counts_by_bit(letters)
  claim are_best_sets(result, roster, unread, needed, letters)
  claim every set in result { roster.has(set) }
  claim never panics
  claim terminates

  // However long the roster is, only the first counselor with each set can be chosen.
  candidates = Set.of(roster).keys()

  // Taking languages out of a set makes it a lower number, whose team is already known.
  var best = List<Team>()
  for left in 0..unread + 1 {
    // The table so far is right, which is all that the next entry relies on.
    invariant best.size == left and is_table_right(best, candidates, needed, letters)

    best.push(best_team(candidates, left, needed, letters, best))
  }

  proof same_roster(best[unread].members, candidates, roster, unread, needed, letters)
  best[unread].members
}

// `best` has the team for each set below `unread`.
fn best_team(
  candidates: [LanguageSet],
  unread: LanguageSet,
  needed: LanguageSet,
  letters: [Int],
  best: [Team],
) -> Team {
  proved require are_counts_by_bit(letters) and best.size == unread
  proved require is_table_right(best, candidates, needed, letters)
  claim are_best_sets(result.members, candidates, unread, needed, letters)
  claim result.missed_letters == missed_by_sets(result.members, unread, letters)
  claim never panics

  // In a smallest team, everyone adds a needed language. Of those who tie, min_by takes the first.
  helpers = candidates.filter(reads => reads & unread & needed != 0)
  prove every reads in helpers { 0 <= unread & ~reads < unread }

  first = helpers.min_by(reads => best[unread & ~reads].cost())
    else return Team { members: [], missed_letters: letters_of(unread, letters) }
  rest = best[unread & ~first]
  proof best_helper_leads(first, candidates, unread, needed, letters, best)
  Team { members: [first] + rest.members, missed_letters: rest.missed_letters }
}

fn Team.cost(self) -> (Int, Int) { (@members.size, @missed_letters) }
