// Finds the smallest team that reads the languages that are needed.
//
// Taking whoever reads the most can make a team too large. But eleven languages have only 2,048
// sets, so this works out the best team for every set, each from those for smaller sets.
import ./tables { max_languages }

// Bit i stands for the language at position i in some list. A counselor is just a set here.
pub type LanguageSet = Int where 0 <= it < 1 << max_languages

pub fn has(set: LanguageSet, i: Int) -> Bool {
  require 0 <= i < max_languages

  (set >> i) & 1 == 1
}

// The positions of the items that pass the test.
pub fn set_where<T>(items: [T], is_wanted: fn(T) -> Bool) -> LanguageSet {
  require items.size <= max_languages

  var set: LanguageSet = 0
  for i, item in items {
    if is_wanted(item) { set |= 1 << i }
  }

  set
}

// `letters` has each language's count.
pub fn letters_of(set: LanguageSet, letters: [Int]) -> Int {
  require letters.size <= max_languages

  var total = 0
  for i, count in letters {
    if has(set, i) { total += count }
  }

  total
}

type Team { members: List<LanguageSet>, missed_letters: Int }

// Returns the fewest of `roster` who read all of `unread` that's needed and that anyone reads. Ties
// go to the team that leaves the fewest letters unread, and then to the one with the earliest
// counselor whom the other lacks.
pub fn smallest(
  roster: [LanguageSet],
  unread: LanguageSet,
  needed: LanguageSet,
  letters: [Int],
) -> List<LanguageSet> {
  // However long the roster is, only the first counselor with each set can be chosen.
  candidates = Set.of(roster).keys()

  // Taking languages out of a set makes it a lower number, whose team is already known.
  var best = List<Team>()
  for left in 0..unread + 1 {
    best.push(best_team(candidates, left, needed, letters, best))
  }

  best[unread].members
}

// `best` has the team for each set below `unread`.
fn best_team(
  candidates: [LanguageSet],
  unread: LanguageSet,
  needed: LanguageSet,
  letters: [Int],
  best: [Team],
) -> Team {
  // In a smallest team, everyone adds a needed language. Of those who tie, min_by takes the first.
  helpers = candidates.filter(reads => reads & unread & needed != 0)
  first = helpers.min_by(reads => best[unread & ~reads].cost())
    else return Team { members: [], missed_letters: letters_of(unread, letters) }
  rest = best[unread & ~first]
  Team { members: [first] + rest.members, missed_letters: rest.missed_letters }
}

fn Team.cost(self) -> (Int, Int) { (@members.size, @missed_letters) }
