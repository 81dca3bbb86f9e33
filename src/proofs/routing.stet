// How shares become named languages, and how counselors match their sets of languages.
part of routing

spec fn names(each: LanguageLetters, share: Share, languages: [Text]) -> Bool {
  share.label is :language(i)
    and 0 <= i < languages.size
    and each.language == languages[i]
    and each.letters == share.letters
}

spec fn are_named(used: [LanguageLetters], all: [Share], languages: [Text]) -> Bool {
  (every each in used {
    any share in all { names(each, share, languages) }
  })
    and (every share in all {
      share.label is :unknown or any each in used { names(each, share, languages) }
    })
    and used.all_distinct(each => each.language)
    and every j in 0..used.size {
      every i in 0..j { used[i].letters >= used[j].letters }
    }
}

proof fn one_more_share(used: [LanguageLetters], all: [Share], at: Int, languages: [Text]) {
  require 0 <= at < all.size, are_named(used, all[..at], languages), are_fair(all)
  require languages.all_distinct(name => name)
  require every i in 0..at { all[i].label != all[at].label }
  claim if all[at].label is :unknown { are_named(used, all[..at + 1], languages) }
  claim every next: LanguageLetters {
    if names(next, all[at], languages) { are_named(used + [next], all[..at + 1], languages) }
  }

  prove every i in 0..at { all[i].letters >= all[at].letters }
}

proof fn all_are_named(used: [LanguageLetters], all: [Share], spans: [Span], languages: [Text]) {
  require are_named(used, all, languages), are_shares_of(all, spans)
  require languages.size <= max_languages, every span in spans { span.letters >= 0 }
  claim every each in used {
    each.letters > 0 and any i, name in languages {
      each.language == name and each.letters == letters_under(spans, :language(i))
    }
  }

  claim every i, name in languages {
    if letters_under(spans, :language(i)) > 0 {
      any each in used { each.language == name }
    }
  }

  claim letters_under(spans, :unknown) == 0 or any share in all { share.label is :unknown }
  claim used.size <= languages.size

  pigeonhole_in_range(
    used,
    each => languages.find_where(name => name == each.language) else -1,
    0,
    languages.size,
  )
}

// A roster and a conversation, both by name and as sets.
spec data Problem {
  roster: List<Counselor>,
  used: List<LanguageLetters>,
  needed: List<LanguageLetters>,
  staying: List<Counselor>,
  sets: List<LanguageSet>,
  unread: LanguageSet,
  wanted: LanguageSet,
  letters: List<Int>,
}

spec fn stands_for(set: LanguageSet, counselor: Counselor, used: [LanguageLetters]) -> Bool {
  every i in 0..max_languages {
    has(set, i) == (i < used.size and counselor.languages.has(used[i].language))
  }
}

spec fn Problem.is_consistent(self, present: Str?) -> Bool {
  @used.size <= max_languages
    and @letters == @used.map(each => each.letters)
    and (every each in @needed { @used.has(each) })
    and @sets.size == @roster.size
    and (every at in 0..@roster.size { stands_for(@sets[at], @roster[at], @used) })
    and (every i in 0..max_languages {
      has(@unread, i) == (i < @used.size and not is_read_by(@staying, @used[i].language))
        and has(@wanted, i) == (i < @used.size and @needed.has(@used[i]))
    })
    and @roster.all_distinct(counselor => counselor.name)
    and @staying.size == Int(present is not none)
    and every one in @staying { @roster.has(one) and one.name == present }
}

// The group, and these sets together with whoever stays, read the same languages.
spec fn Problem.read_alike(self, group: [Counselor], members: [LanguageSet]) -> Bool {
  every i in 0..@used.size {
    team.is_left(i, members, @unread) == not is_read_by(group, @used[i].language)
  }
}

proof fn miss_alike(problem: Problem, group: [Counselor], members: [LanguageSet], count: Int) {
  require problem.read_alike(group, members), 0 <= count <= problem.used.size
  require problem.letters == problem.used.map(each => each.letters)
  decreases count
  claim missed_by(group, problem.used[..count])
    == missed_by_sets(members, problem.unread, problem.letters[..count])

  if count > 0 { miss_alike(problem, group, members, count - 1) }
}

proof fn do_alike(problem: Problem, group: [Counselor], members: [LanguageSet], present: Str?) {
  require problem.is_consistent(present), problem.read_alike(group, members)
  require every member in group { problem.roster.has(member) }
  require every set in members { problem.sets.has(set) }
  require present is none or any member in group { member.name == present }
  claim would_do(group, problem.roster, problem.needed, present)
    == sets_would_do(members, problem.sets, problem.unread, problem.wanted)
  claim missed_by(group, problem.used) == missed_by_sets(members, problem.unread, problem.letters)

  prove every i in 0..problem.used.size {
    team.any_has(problem.sets, i) == is_read_by(problem.roster, problem.used[i].language)
  }

  miss_alike(problem, group, members, problem.used.size)
}

spec fn Problem.set_of(self, counselor: Counselor) -> LanguageSet {
  if @roster.find_where(each => each == counselor) is some(at) and at < @sets.size {
    @sets[at]
  } else {
    0
  }
}

// Any group that would do has sets that would, once whoever stays is left out.
proof fn no_group_is_better(
  problem: Problem,
  chosen: [LanguageSet],
  other: List<Counselor>,
  present: Str?,
) {
  require problem.is_consistent(present), other.size <= team.max_list_size
  require are_best_sets(chosen, problem.sets, problem.unread, problem.wanted, problem.letters)
  require would_do(other, problem.roster, problem.needed, present)
  claim chosen.size + problem.staying.size < other.size
    or (chosen.size + problem.staying.size == other.size
      and missed_by_sets(chosen, problem.unread, problem.letters) <= missed_by(other, problem.used))

  at = other.find_where(member => member.name == present)
  joining = if at is some(i) { other.without(i) } else { other }
  prove joining.size + problem.staying.size == other.size
  prove every one in problem.staying { at is some(i) and other[i] == one }

  prove every i in 0..problem.used.size {
    is_read_by(other, problem.used[i].language)
      == (is_read_by(problem.staying, problem.used[i].language)
        or is_read_by(joining, problem.used[i].language))
  }

  members = joining.map(member => problem.set_of(member))
  prove every j in 0..joining.size {
    problem.sets.has(members[j]) and stands_for(members[j], joining[j], problem.used)
  }

  do_alike(problem, other, members, present)
}

// Each chosen set is at one of these positions in `sets`, and no other set is.
spec fn are_positions_of(positions: [Int], chosen: [LanguageSet], sets: [LanguageSet]) -> Bool {
  positions.size == chosen.size
    and (every at in positions { 0 <= at < sets.size and chosen.has(sets[at]) })
    and every set in chosen {
      any at in positions { sets[at] == set }
    }
}

proof fn best_sets_make_best_team(
  problem: Problem,
  chosen: [LanguageSet],
  joining: [Counselor],
  present: Str?,
) {
  spec members = problem.staying + joining

  require problem.is_consistent(present), joining.size == chosen.size
  require are_best_sets(chosen, problem.sets, problem.unread, problem.wanted, problem.letters)
  require every member in joining {
    problem.roster.has(member) and any set in chosen { stands_for(set, member, problem.used) }
  }

  require every set in chosen {
    any member in joining { stands_for(set, member, problem.used) }
  }

  claim is_best(members, problem.roster, problem.used, problem.needed, present)

  // The members read what whoever stays does, and what the chosen sets do.
  prove every i in 0..problem.used.size {
    is_read_by(members, problem.used[i].language)
      == (is_read_by(problem.staying, problem.used[i].language) or team.any_has(chosen, i))
  }

  // Whoever stays is the first member. A program that imports the package can't find that alone.
  prove present is none or (members.size > 0 and members[0].name == present)
  do_alike(problem, members, chosen, present)
  prove every other: List<Counselor> {
    if would_do(other, problem.roster, problem.needed, present) {
      is_no_worse(members, other, problem.used)
    }
  } by {
    if would_do(other, problem.roster, problem.needed, present) {
      no_group_is_better(problem, chosen, other, present)
    }
  }
}
