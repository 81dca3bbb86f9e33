// Models whose samples are in more than one alphabet.
import random
import ../made_up
import ../spotter { Conversation, Counselor, Model, Sample }
import ./helpers/answers { described, routed }
import ./helpers/generators { alphabets, written_in }
import ./helpers/models { english, languages, sample_of, zulu }

const russian = Sample { language: "Russian", text: "мне нужна помощь" }
const greek = Sample { language: "Greek", text: "χρειάζομαι βοήθεια" }

test "Russian and Greek samples don't make isiZulu count as English" {
  model = Model.train([english, russian, greek])
  message = "Ngicela ungisize, ngidinga ukukhuluma nomuntu"
  expect described(model, message) == "unknown 0..45 (40)"
  expect described(model, "please help me {message}") == "English 0..15 (12), unknown 15..60 (40)"
  routing = routed(model, message)
  expect routing.team == [] and routing.unknown_letters == 40 and routing.is_doubtful
}

test "each alphabet's own language is found" {
  model = Model.train([english, russian, greek])
  expect described(model, "please help me мне нужна помощь χρειάζομαι βοήθεια")
    == "English 0..15 (12), Russian 15..46 (14), Greek 46..81 (17)"
}

test "Latin and Greek samples don't make Mongolian count as Russian" {
  text = "пожалуйста, помогите мне, мне нужно с кем-нибудь поговорить. Спасибо"
  longer = Sample { ..russian, text }
  for model in [Model.train([longer]), Model.train([english, zulu, greek, longer])] {
    expect described(model, "надад тусламж хэрэгтэй байна, надтай ярилцаач") == "unknown 0..84 (39)"
    expect described(model, "помогите мне") == "Russian 0..23 (11)"
  }
}

test "one short word in another alphabet is found" {
  expect described(Model.train([english, russian, greek]), "мне нужна help помощь")
    == "Russian 0..18 (8), English 18..23 (4), Russian 23..35 (6)"
}

test "a sample that quotes another alphabet doesn't take it from those that are written in it" {
  quoting = Sample { ..russian, text: russian.text.repeat(9) + " WhatsApp Signal Google Linkedin" }
  model = Model.train([english, quoting, greek])
  expect described(model, "ngicela ungisize") == "unknown 0..16 (15)"
  expect described(model, "please help me") == "English 0..14 (12)"
}

test "a language can have samples in two alphabets" {
  model = Model.train([english, Sample { ..russian, language: "English" }])
  expect described(model, "please help me мне нужна помощь") == "English 0..45 (26)"
  expect described(model, "ngicela ungisize") == "unknown 0..16 (15)"
}

test "a language in two alphabets is one language, in the shares and in routing" {
  model = Model.train([
    sample_of("Serbian", "molim vas pomozite mi"),
    sample_of("Serbian", "молим вас помозите ми"),
    english,
  ])

  mixed = "molim vas помозите ми"
  expect described(model, mixed) == "Serbian 0..31 (18)"

  var conversation = Conversation.new(model)
  for message in [mixed, "please help me"] {
    _ = conversation.push(message)
    _ = conversation.finish()
  }

  expect conversation.shares().map(share => "{model.name(share.label)} {share.percent}%")
    == ["Serbian 60%", "English 40%"]
  routing = conversation.route([
    Counselor { name: "P", languages: ["English"] },
    Counselor { name: "Q", languages: ["Serbian"] },
  ])

  expect routing.team.map(member => member.name) == ["Q", "P"]
}

test "a Japanese sample doesn't make Korean count as Japanese" {
  model = Model.train([english, sample_of("Japanese", "助けてください。誰かと話したいです")])
  expect described(model, "please help me 助けてください 도와주세요")
    == "English 0..15 (12), Japanese 15..37 (7), unknown 37..52 (5)"
}

fn sample_in(alphabet: Str, language: made_up.Language, words: Size) -> Sample {
  Sample { language: language.name, text: written_in(alphabet, language.text(words, 0)) }
}

// The percentage of the messages' letters that have this label.
fn percent_called(name: Str, model: Model, messages: [Text]) -> Int {
  shares = messages.flat_map(message => model.label(message).shares)
  100 * shares.sum(share => if model.name(share.label) == name { share.letters } else { 0 })
    / shares.sum(share => share.letters)
}

// A language may be drawn twice, and then has samples in two alphabets.
test "any language is labeled about as it would be without the samples in other alphabets" (
  seed: u32,
) {
  var rng = random.new(seed)
  drawn = rng.sample(alphabets, 2 + rng.below(4))
  (home, others) = (drawn[0], drawn[1..])
  sampled = languages[..1 + rng.below(3)]
  own = sampled.map(language => sample_in(home, language, 150))
  foreign = List.filled_by(1 + rng.below(6), _ => {
    sample_in(others[rng.below(others.size)], languages[rng.below(11)], 50 + rng.below(200))
  })

  (alone, together) = (Model.train(own), Model.train(foreign + own))
  unsampled = List.filled_by(20, i => made_up.invent("Other", Int(seed) + 11 + i))
  var cases: List<(Text, List<made_up.Language>)> = [("unknown", unsampled)]
  for language in sampled { cases.push((language.name, [language])) }
  for (name, writers) in cases {
    messages = List.filled_by(120, i => {
      written_in(home, writers[i % writers.size].text(1 + i / 20, i + 1))
    })

    expected = percent_called(name, alone, messages)
    expect (percent_called(name, together, messages) - expected).abs() <= 5
  }
}

// A caller may give each message as a sample, and a few of them will be no more than this.
test "a stray word that's a sample by itself doesn't make other text count as sampled" {
  own = [sample_in(alphabets[0], languages[0], 150)]
  foreign = [1, 2, 3].map(i => sample_in(alphabets[i], languages[i], 150))
  strays = foreign.map(sample => Sample { ..sample, text: "ok" })
  (alone, together) = (Model.train(own), Model.train(own + foreign + strays))
  for seed in 100..300 {
    message = made_up.invent("Other", seed).text(3, 1)
    expect described(together, message) == described(alone, message)
  }
}
