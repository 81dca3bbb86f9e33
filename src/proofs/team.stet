// Why the best team for a set is one helper and the best team for what that helper leaves.
part of team

// The most items that a List can hold in Stet. It's no limit of this package's. A claim about every
// List only covers those that could exist, but a list in a proof can have any size, so a lemma that
// applies such a claim has to require this.
pub const max_list_size = 1 << 48

spec fn is_table_right(
  best: [Team],
  roster: [LanguageSet],
  needed: LanguageSet,
  letters: [Int],
) -> Bool {
  best.size <= 1 << max_languages and every unread in 0..best.size {
    are_best_sets(best[unread].members, roster, unread, needed, letters)
      and best[unread].missed_letters == missed_by_sets(best[unread].members, unread, letters)
  }
}

proof fn helping(reads: LanguageSet, unread: LanguageSet, needed: LanguageSet) {
  claim 0 <= unread & ~reads <= unread
  claim if reads & unread & needed != 0 { unread & ~reads < unread }
  claim every i in 0..max_languages {
    has(unread & ~reads, i) == (has(unread, i) and not has(reads, i))
  }

  claim (reads & unread & needed != 0)
    == any i in 0..max_languages { has(reads, i) and has(unread, i) and has(needed, i) }
}

// A team is as good as the rest of it is for what one member leaves.
proof fn one_and_the_rest(
  members: [LanguageSet],
  at: Int,
  roster: [LanguageSet],
  unread: LanguageSet,
  needed: LanguageSet,
  letters: [Int],
) {
  spec rest = members.without(at)
  spec left = unread & ~members[at]

  require 0 <= at < members.size, roster.has(members[at])

  claim sets_would_do(members, roster, unread, needed) == sets_would_do(rest, roster, left, needed)
  claim missed_by_sets(members, unread, letters) == missed_by_sets(rest, left, letters)
}

proof fn best_helper_leads(
  first: LanguageSet,
  roster: [LanguageSet],
  unread: LanguageSet,
  needed: LanguageSet,
  letters: [Int],
  best: [Team],
) {
  spec rest = best[unread & ~first]
  spec members = [first] + rest.members

  require best.size == unread, is_table_right(best, roster, needed, letters)
  require roster.has(first), first & unread & needed != 0, 0 <= unread & ~first < unread
  require every reads in roster {
    if reads & unread & needed != 0 {
      0 <= unread & ~reads < unread and rest.costs_no_more_than(best[unread & ~reads])
    }
  }

  claim are_best_sets(members, roster, unread, needed, letters)
  claim missed_by_sets(members, unread, letters) == rest.missed_letters

  prove members.without(0) == rest.members
  one_and_the_rest(members, 0, roster, unread, needed, letters)
  prove every other: List<LanguageSet> {
    if sets_would_do(other, roster, unread, needed) {
      sets_are_no_worse(members, other, unread, letters)
    }
  } by {
    if sets_would_do(other, roster, unread, needed) {
      at = a_helper(other, first, roster, unread, needed)
      one_and_the_rest(other, at, roster, unread, needed, letters)
      left = unread & ~other[at]
      beats(best[left].members, other.without(at), roster, left, needed, letters)
    }
  }
}

spec fn Team.costs_no_more_than(self, other: Team) -> Bool {
  @members.size < other.members.size
    or (@members.size == other.members.size and @missed_letters <= other.missed_letters)
}

// If anybody on the roster helps, so does a member of any team that would do.
spec fn a_helper(
  members: [LanguageSet],
  helper: LanguageSet,
  roster: [LanguageSet],
  unread: LanguageSet,
  needed: LanguageSet,
) -> Int {
  require sets_would_do(members, roster, unread, needed)
  require roster.has(helper), helper & unread & needed != 0
  claim 0 <= result < members.size and members[result] & unread & needed != 0

  proof helping(helper, unread, needed)
  prove every reads in members {
    every i in 0..max_languages {
      if has(reads, i) and has(unread, i) and has(needed, i) { reads & unread & needed != 0 }
    }
  } by {
    helping(reads, unread, needed)
  }

  members.find_where(reads => reads & unread & needed != 0) else 0
}

// The best team is no worse than one particular other.
proof fn beats(
  members: [LanguageSet],
  other: [LanguageSet],
  roster: [LanguageSet],
  unread: LanguageSet,
  needed: LanguageSet,
  letters: [Int],
) {
  require are_best_sets(members, roster, unread, needed, letters),
    sets_would_do(other, roster, unread, needed)
  require other.size <= max_list_size
  claim sets_are_no_worse(members, other, unread, letters)
}

proof fn same_roster(
  members: [LanguageSet],
  a: [LanguageSet],
  b: [LanguageSet],
  unread: LanguageSet,
  needed: LanguageSet,
  letters: [Int],
) {
  require are_best_sets(members, a, unread, needed, letters)
  require (every set in a { b.has(set) }), every set in b { a.has(set) }
  claim are_best_sets(members, b, unread, needed, letters)
}
