// Letters in a style, such as bold or circled, which count but aren't read as plain ones.
import ../spotter { Conversation, Model, Sample }
import ./helpers/answers { described, routed }
import ./helpers/generators { alphabets }
import ./helpers/models { english, zulu }
import ./helpers/unicode_properties { is_styled_letter }

test "circled letters are unknown, and raise a doubt" {
  model = Model.train([english, zulu])
  message = "please help me ⓝⓖⓘⓒⓔⓛⓐ ⓤⓝⓖⓘⓢⓘⓩⓔ"
  expect described(model, message) == "English 0..15 (12), unknown 15..61 (15)"
  routing = routed(model, message)
  expect routing.team.map(member => member.name) == ["P"] and routing.is_doubtful

  var conversation = Conversation.new(model)
  for byte in message.bytes { expect conversation.push([byte]) == [] }
  expect conversation.finish() == model.label(message)
}

test "squared letters are unknown, and one that's an emoji isn't counted" {
  expect described(Model.train([english, zulu]), "please help me 🅽🅶🅸🅲🅴🅻🅰 🆄🅽🅶🅸🆂🅸🆉🅴")
    == "English 0..15 (12), unknown 15..76 (14)"
}

test "emoji, flags, circled digits and signs aren't letters" {
  expect described(Model.train([english, zulu]), "please help me 🅰\u{fe0f} 🆘 🇿🇦 ① ©")
    == "English 0..43 (12)"
}

test "a word in any style of any letter is counted, and is unknown unless a sample has it" {
  set_time_limit(120s)
  latin = [english, zulu]
  others = alphabets[1..].map(letters => Sample { language: letters, text: letters })
  model = Model.train(each(latin[..1], latin[..], (latin + others)[..]))
  for code in 0..0x2_0000 {
    c = Char.of(u32(code)) else continue
    if not is_styled_letter(c) { continue }
    message = "please help me " + "{c}".repeat(5)
    expect described(model, message) == "English 0..15 (12), unknown 15..{message.size} (5)"
  }
}

test "a sample can teach styled letters, and they aren't plain ones" {
  model = Model.train([english, Sample { language: "Circled", text: "ⓝⓖⓘⓒⓔⓛⓐ ⓤⓝⓖⓘⓢⓘⓩⓔ" }])
  expect described(model, "ⓝⓖⓘⓒⓔⓛⓐ") == "Circled 0..21 (7)"
  expect described(model, "ngicela") == "unknown 0..7 (7)"
}
