// Decides which languages a conversation needs, and which counselors should take it.
part proofs/routing

import ./limits { max_languages, max_size }
import ./shares { Share, Tally, are_fair, are_shares_of, letters_under }
import ./spans { Span, is_label, letters_in_spans }
import ./team {
  LanguageSet, are_best_sets, has, letters_of, missed_by_sets, set_where, sets_would_do,
}

// `languages` has the names of those that they read, spelled as in the model's samples.
pub data Counselor { name: Text, languages: List<Text> }

// A language with no more letters than this isn't needed, unless it's the largest.
pub type Overlook = Int where it >= 0

pub data LanguageLetters { language: Text, letters: Int }

pub data Routing {
  team: List<Counselor>,  // Whoever had the conversation, and then those who read most first.
  needed: List<LanguageLetters>,  // In the order of shares, as `missed` is.
  missed: List<LanguageLetters>,  // Those that no member reads, needed or not.
  unknown_letters: Int,
  is_doubtful: Bool,  // At least half of the letters are unknown, or there are none.
}

pub type RoutingError = repeated_name(Text) | no_such_language(Text) | not_on_roster(Text)

RoutingError is Shown {
  fn text(self) -> Text {
    match self {
      :repeated_name(name) => "two counselors are named {name}"
      :no_such_language(language) => "the model has no language named {language}"
      :not_on_roster(name) => "{name} has the conversation, but isn't on the roster"
    }
  }
}

// The languages that have letters, in the order of shares, and the letters that are unknown.
pub data Counted { used: List<LanguageLetters>, unknown: Int }

// Each language that has a letter in the spans is listed once, with all of its letters.
// `languages` has the names of the spans' labels.
pub spec fn Counted.is_of(self, spans: [Span], languages: [Text]) -> Bool {
  (every each in @used {
    any i, name in languages {
      each.language == name and each.letters == letters_under(spans, :language(i))
    }
  })
    and (every i, name in languages {
      if letters_under(spans, :language(i)) > 0 {
        any each in @used { each.language == name }
      }
    })
    and @used.all_distinct(each => each.language)
    and @unknown == letters_under(spans, :unknown)
    and @total() == letters_in_spans(spans)
}

pub spec fn Counted.total(self) -> Int { @used.sum(each => each.letters) + @unknown }

// Each listed language has a letter, the largest is first, and no sum can overflow.
pub spec fn Counted.is_sound(self) -> Bool {
  are_counts(@used) and @unknown >= 0 and @total() <= max_size and every j in 0..@used.size {
    every i in 0..j { @used[i].letters >= @used[j].letters }
  }
}

spec fn are_counts(used: [LanguageLetters]) -> Bool {
  used.size <= max_languages and every each in used { 0 < each.letters <= max_size }
}

pub spec fn is_read_by(counselors: [Counselor], language: Text) -> Bool {
  any counselor in counselors { counselor.languages.has(language) }
}

pub spec fn missed_by(counselors: [Counselor], used: [LanguageLetters]) -> Int {
  used.sum(each => if is_read_by(counselors, each.language) { 0 } else { each.letters })
}

// The group is from the roster, has the present counselor, and reads every needed language that
// anybody on the roster reads.
pub spec fn would_do(
  group: [Counselor],
  roster: [Counselor],
  needed: [LanguageLetters],
  present: Str?,
) -> Bool {
  (every member in group { roster.has(member) })
    and (present is none or any member in group { member.name == present })
    and every each in needed {
      if is_read_by(roster, each.language) { is_read_by(group, each.language) }
    }
}

// The members would do, no smaller group would, and none of their size misses fewer letters.
pub spec fn is_best(
  members: [Counselor],
  roster: [Counselor],
  used: [LanguageLetters],
  needed: [LanguageLetters],
  present: Str?,
) -> Bool {
  would_do(members, roster, needed, present) and every other: List<Counselor> {
    if would_do(other, roster, needed, present) { is_no_worse(members, other, used) }
  }
}

pub spec fn is_no_worse(a: [Counselor], b: [Counselor], used: [LanguageLetters]) -> Bool {
  a.size < b.size or (a.size == b.size and missed_by(a, used) <= missed_by(b, used))
}

// What's proved of an answer.
pub spec fn is_answer(
  answer: Routing,
  counted: Counted,
  roster: [Counselor],
  overlook: Int,
  present: Str?,
) -> Bool {
  used = counted.used
  answer.needed == used.filter(each => each.letters > overlook or each == used.first())
    and is_best(answer.team, roster, used, answer.needed, present)
    and (present is none or answer.team.first()?.name == present)
    and answer.missed == used.filter(each => not is_read_by(answer.team, each.language))
    and answer.unknown_letters == counted.unknown
    and answer.is_doubtful == (2 * counted.unknown >= counted.total())
}

pub spec fn is_valid(roster: [Counselor], languages: [Text], present: Str?) -> Bool {
  roster.all_distinct(counselor => counselor.name)
    and (every counselor in roster {
      every language in counselor.languages { languages.has(language) }
    })
    and (present is none or any counselor in roster { counselor.name == present })
}

// `languages` has the names of the tally's labels.
pub fn count(tally: Tally, languages: [Text]) -> Counted {
  proved require languages.size <= max_languages and languages.all_distinct(name => name)
  proved require every span in tally.counted { is_label(span.label, languages.size) }
  claim result.is_of(tally.counted, languages) and result.is_sound()
  claim never panics
  claim terminates

  all = tally.shares()
  var used = List<LanguageLetters>(), unknown = 0
  for at, share in all {
    // Each language's share so far is listed under its name, and the order is kept.
    invariant are_named(used, all[..at], languages)
    invariant used.sum(each => each.letters) + unknown == all[..at].sum(each => each.letters)
    invariant unknown
      == if any each in all[..at] { each.label is :unknown } {
        letters_under(tally.counted, :unknown)
      } else {
        0
      }

    proof one_more_share(used, all, at, languages)
    match share.label {
      :unknown => unknown = share.letters
      :language(i) => used.push(LanguageLetters { language: languages[i], letters: share.letters })
    }
  }

  proof all_are_named(used, all, tally.counted, languages)
  Counted { used, unknown }
}

// `languages` has all of the model's.
pub fn route(
  counted: Counted,
  languages: [Text],
  roster: [Counselor],
  overlook: Overlook,
  present: Str?,
) -> Routing fails RoutingError {
  proved require counted.is_sound()
  claim succeeds == is_valid(roster, languages, present)
  claim if succeeds { is_answer(result, counted, roster, overlook, present) }
  claim never panics
  claim terminates

  check_roster(roster, languages, present)
  used = counted.used
  needed = used.filter(each => each.letters > overlook or each == used[0])
  members = choose_team(roster, used, needed, present)
  Routing {
    team: members,
    needed,
    missed: used.filter(each => not can_read(members, each.language)),
    unknown_letters: counted.unknown,
    is_doubtful: counted.unknown >= used.sum(each => each.letters),
  }
}

fn check_roster(roster: [Counselor], languages: [Text], present: Str?) fails RoutingError {
  claim succeeds == is_valid(roster, languages, present)
  claim never panics

  var names = Set<Text>()
  for at, counselor in roster {
    invariant roster[..at].all_distinct(each => each.name)
    invariant every name in names {
      any each in roster[..at] { each.name == name }
    }

    if names.has(counselor.name) { fail :repeated_name(counselor.name) }
    names.add(counselor.name)
  }

  for counselor in roster {
    for language in counselor.languages {
      if not languages.has(language) { fail :no_such_language(language) }
    }
  }

  if present is some(name) and not names.has(name) { fail :not_on_roster(name) }
}

fn can_read(counselors: [Counselor], language: Text) -> Bool {
  claim result == is_read_by(counselors, language)

  counselors.any(counselor => counselor.languages.has(language))
}

// The present counselor, and then the fewest others, with those who read most first.
fn choose_team(
  roster: [Counselor],
  used: [LanguageLetters],
  needed: [LanguageLetters],
  present: Str?,
) -> List<Counselor> {
  proved require are_counts(used) and every each in needed { used.has(each) }
  proved require roster.all_distinct(counselor => counselor.name)
  proved require present is none or any counselor in roster { counselor.name == present }
  claim is_best(result, roster, used, needed, present)
  claim present is none or result.first()?.name == present
  claim never panics
  claim terminates

  staying: List<Counselor> = if roster.first_where(each => each.name == present) is some(one) {
    [one]
  } else {
    []
  }

  letters = used.map(each => each.letters)
  sets = roster.map(counselor => set_where(used, each => counselor.languages.has(each.language)))
  unread = set_where(used, each => not can_read(staying, each.language))
  wanted = set_where(used, each => needed.has(each))
  chosen = team.smallest(sets, unread, wanted, letters)
  joining = positions_of(chosen, sets, letters).map(at => roster[at])

  proof best_sets_make_best_team(
    Problem { roster, used, needed, staying, sets, unread, wanted, letters },
    chosen,
    joining,
    present,
  )
  staying + joining
}

// Where the first counselor with each chosen set is on the roster, with those who read most first.
fn positions_of(chosen: [LanguageSet], sets: [LanguageSet], letters: [Int]) -> List<Int> {
  proved require team.are_counts_by_bit(letters) and every set in chosen { sets.has(set) }
  claim are_positions_of(result, chosen, sets)
  claim never panics
  claim terminates

  var positions = chosen.map(set => sets.find(set) else panic("it came from the roster"))
  positions.sort_by(at => (-letters_of(sets[at], letters), at))
  positions
}
