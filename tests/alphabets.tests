// Models whose samples are in more than one alphabet.
import ../spotter { Model, Sample }
import ./helpers { described, english, routed, zulu }

const russian = Sample { language: "Russian", text: "мне нужна помощь" }
const greek = Sample { language: "Greek", text: "χρειάζομαι βοήθεια" }

test "Russian and Greek samples don't make isiZulu count as English" {
  model = Model.train([english, russian, greek])
  message = "Ngicela ungisize, ngidinga ukukhuluma nomuntu"
  expect described(model, message) == "unknown 0..45 (40)"
  expect described(model, "please help me {message}") == "English 0..15 (12), unknown 15..60 (40)"
  routing = routed(model, message)
  expect routing.team == [] and routing.unknown_letters == 40 and routing.is_doubtful
}

test "each alphabet's own language is found" {
  model = Model.train([english, russian, greek])
  expect described(model, "please help me мне нужна помощь χρειάζομαι βοήθεια")
    == "English 0..15 (12), Russian 15..46 (14), Greek 46..81 (17)"
}

test "Latin and Greek samples don't make Mongolian count as Russian" {
  text = "пожалуйста, помогите мне, мне нужно с кем-нибудь поговорить. Спасибо"
  longer = Sample { ..russian, text }
  for model in [Model.train([longer]), Model.train([english, zulu, greek, longer])] {
    expect described(model, "надад тусламж хэрэгтэй байна, надтай ярилцаач") == "unknown 0..84 (39)"
    expect described(model, "помогите мне") == "Russian 0..23 (11)"
  }
}
