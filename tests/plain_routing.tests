// A slow and obvious router, to check the real one against. It tries every group of counselors.
import random
import ../spotter { Conversation, Counselor, LanguageLetters, Routing }
import ./helpers/models { languages, model_of }
import ./helpers/shorthand { message_of, one_word_model }

fn reads(group: [Counselor], language: Str) -> Bool {
  group.any(member => member.languages.has(language))
}

fn unread_by(group: [Counselor], counted: [LanguageLetters]) -> List<LanguageLetters> {
  counted.filter(each => not reads(group, each.language))
}

fn total(counted: [LanguageLetters]) -> Int { counted.sum(each => each.letters) }

// Each keeps the roster's order.
fn groups_of(roster: [Counselor]) -> List<List<Counselor>> {
  var groups: List<List<Counselor>> = [[]]
  for counselor in roster { groups.append(groups.map(group => group + [counselor])) }
  groups
}

// `counted` has every language of the model, in its order.
fn plain_route(
  counted: [LanguageLetters],
  unknown_letters: Int,
  roster: [Counselor],
  overlook: Int,
  present: Str?,
) -> Routing {
  used = counted.filter(each => each.letters > 0).sorted_by(each => -each.letters)
  most = counted.map(each => each.letters).max()
  largest = counted.first_where(each => each.letters == most)?.language
  needed = used.filter(each => each.letters > overlook or each.language == largest)

  allowed = groups_of(roster).filter(group => {
    (present is none or group.any(member => member.name == present))
      and needed.all(each => reads(group, each.language) or not reads(roster, each.language))
  })

  // False sorts first, so the last key favors the group with the first counselor that they differ
  // on.
  best = allowed.min_by(group => {
    (group.size, total(unread_by(group, used)), roster.map(each => not group.has(each)))
  }) else panic("the whole roster is allowed")

  Routing {
    team: best.sorted_by(member => (member.name != present, total(unread_by([member], used)))),
    needed,
    missed: unread_by(best, used),
    unknown_letters,
    is_doubtful: 2 * unknown_letters >= total(counted) + unknown_letters,
  }
}

fn random_roster(names: [Text], edit rng: random.Rng) -> List<Counselor> {
  List.filled_by(rng.below(9), i => Counselor {
    name: "{9 - i}",
    languages: List.filled_by(rng.below(5), _ => names[rng.below(names.size)]),
  })
}

// The counts are small, so that languages and teams often tie.
test "routing agrees with trying every group" (seed: u32) {
  var rng = random.new(seed)
  model = one_word_model([2, 4, 6, 11][rng.below(4)])
  var conversation = Conversation.new(model)
  for name in model.languages + ["X"] {
    _ = conversation.push(message_of("{rng.below(if name == "X" { 12 } else { 4 })}{name}"))
    _ = conversation.finish()
  }

  letters = Map.of(conversation.shares(), share => (copy model.name(share.label), share.letters))
  counted = model.languages.map(language => LanguageLetters {
    language,
    letters: letters.get(language) else 0,
  })

  for _ in 0..10 {
    roster = random_roster(model.languages, edit rng)
    overlook = [0, 0, 4, 5, 10, 15][rng.below(6)]
    present: Str? = if roster.get(rng.below(16)) is some(one) { one.name[..] } else { none }
    expect conversation.route(roster, overlook, present)
      == plain_route(counted, letters.get("unknown") else 0, roster, overlook, present)
  }
}

// With an empty roster, the answer lists every counted letter as missed or unknown.
test "what counts is the finished messages, and all but the last 15 words of the open one" (
  seed: u32,
) {
  model = model_of(3)
  var rng = random.new(seed), conversation = Conversation.new(model), finished = List<Text>()
  for _ in 0..3 {
    // No word here is long enough to be cut, so each space ends exactly one.
    text = List
      .filled_by(rng.below(9), _ => languages[rng.below(4)].text(5, rng.below(1000)) + " ")
      .join("")
    report = model.label(text)
    labels = report.spans.flat_map(span => List.filled(span.letters, copy model.name(span.label)))
    word_sizes = text.words().map(word => word.char_count())

    var words = 0, spans = List<spotter.Span>()
    for chunk in text.bytes.chunks(1 + rng.below(40)) {
      spans.append(conversation.push(chunk))
      words += chunk.count(byte => byte == ' ')
      counted = finished + labels[..word_sizes[..max(words - 15, 0)].sum()]
      answer = conversation.route([])
      expect answer.unknown_letters == counted.count(name => name == "unknown")
      expect answer.missed.all(each => each.letters == counted.count(name => name == each.language))
      expect answer.unknown_letters + total(answer.missed) == counted.size
    }

    // All that asking has changed nothing.
    last = conversation.finish()
    expect spans + last.spans == report.spans and last.shares == report.shares
    finished.append(labels)
  }
}
