// Letters in a style, such as bold or circled, which count but aren't read as plain ones.
import ../spotter { Conversation, Model }
import ./helpers { described, english, routed, zulu }

test "circled letters are unknown, and raise a doubt" {
  model = Model.train([english, zulu])
  message = "please help me ⓝⓖⓘⓒⓔⓛⓐ ⓤⓝⓖⓘⓢⓘⓩⓔ"
  expect described(model, message) == "English 0..15 (12), unknown 15..61 (15)"
  routing = routed(model, message)
  expect routing.team.map(member => member.name) == ["P"] and routing.is_doubtful

  var conversation = Conversation.new(model)
  for byte in message.bytes { expect conversation.push([byte]) == [] }
  expect conversation.finish() == model.label(message)
}

test "squared letters are unknown, and one that's an emoji isn't counted" {
  expect described(Model.train([english, zulu]), "please help me 🅽🅶🅸🅲🅴🅻🅰 🆄🅽🅶🅸🆂🅸🆉🅴")
    == "English 0..15 (12), unknown 15..76 (14)"
}

test "emoji, flags, circled digits and signs aren't letters" {
  expect described(Model.train([english, zulu]), "please help me 🅰\u{fe0f} 🆘 🇿🇦 ① ©")
    == "English 0..43 (12)"
}
