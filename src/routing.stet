// Decides which languages a conversation needs, and which counselors should take it.
import ./shares { Share }
import ./team { LanguageSet, letters_of, set_where }

// `languages` has the names of those that they read, spelled as in the model's samples.
pub data Counselor { name: Text, languages: List<Text> }

// A language with no more letters than this isn't needed, unless it's the largest.
pub type Overlook = Int where it >= 0

pub data LanguageLetters { language: Text, letters: Int }

pub data Routing {
  team: List<Counselor>,  // Whoever had the conversation, and then those who read most first.
  needed: List<LanguageLetters>,  // In the order of shares, as `missed` is.
  missed: List<LanguageLetters>,  // Those that no member reads, needed or not.
  unknown_letters: Int,
  is_doubtful: Bool,  // At least half of the letters are unknown, or there are none.
}

pub type RoutingError = repeated_name(Text) | no_such_language(Text) | not_on_roster(Text)

RoutingError is Shown {
  fn text(self) -> Text {
    match self {
      :repeated_name(name) => "two counselors are named {name}"
      :no_such_language(language) => "the model has no language named {language}"
      :not_on_roster(name) => "{name} has the conversation, but isn't on the roster"
    }
  }
}

// `languages` has the names of the shares' labels.
pub fn route(
  shares: [Share],
  languages: [Text],
  roster: [Counselor],
  overlook: Overlook,
  present: Str?,
) -> Routing fails RoutingError {
  check_roster(roster, languages, present)
  used = languages_in(shares, languages)
  needed = used.filter(each => each.letters > overlook or each == used[0])
  staying = roster.filter(counselor => counselor.name == present)
  members = staying + joiners(roster, used, needed, staying)
  unknown_letters = shares.sum(share => if share.label is :unknown { share.letters } else { 0 })
  Routing {
    team: members,
    needed,
    missed: used.filter(each => not can_read(members, each.language)),
    unknown_letters,
    is_doubtful: unknown_letters >= used.sum(each => each.letters),
  }
}

fn check_roster(roster: [Counselor], languages: [Text], present: Str?) fails RoutingError {
  var names = Set<Text>()
  for counselor in roster {
    if names.has(counselor.name) { fail :repeated_name(counselor.name) }
    names.add(counselor.name)
  }

  for counselor in roster {
    for language in counselor.languages {
      if not languages.has(language) { fail :no_such_language(language) }
    }
  }

  if present is some(name) and not names.has(name) { fail :not_on_roster(name) }
}

fn languages_in(shares: [Share], languages: [Text]) -> List<LanguageLetters> {
  shares.filter_map(share => match share.label {
    :unknown => none
    :language(i) => LanguageLetters { language: languages[i], letters: share.letters }
  })
}

fn can_read(counselors: [Counselor], language: Str) -> Bool {
  counselors.any(counselor => counselor.languages.has(language))
}

// The fewest counselors who have to join those who are staying, with those who read most first.
fn joiners(
  roster: [Counselor],
  used: [LanguageLetters],
  needed: [LanguageLetters],
  staying: [Counselor],
) -> List<Counselor> {
  letters = used.map(each => each.letters)
  sets = roster.map(counselor => set_where(used, each => counselor.languages.has(each.language)))
  unread = set_where(used, each => not can_read(staying, each.language))
  chosen = team.smallest(sets, unread, set_where(used, each => needed.has(each)), letters)

  var positions = chosen.map(set => sets.find(set) else panic("it came from the roster"))
  positions.sort_by(at => (-letters_of(sets[at], letters), at))
  positions.map(at => roster[at])
}
