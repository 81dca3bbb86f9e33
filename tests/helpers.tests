// Models and messages for the tests of the whole package.
import random
import unicode
import ../made_up
import ../spotter { Conversation, Counselor, Model, Report, Routing, Sample, Span }

pub const languages: List<made_up.Language> = made_up.languages()

pub fn samples(count: Size) -> List<Sample> {
  languages[..count].map(each => Sample { language: each.name, text: each.text(300, 0) })
}

pub fn model_of(count: Size) -> Model {
  Model.train(samples(count)) catch e { panic("{e}") }
}

// These have letters of one to three bytes. Some share their first byte, and most share their last.
pub const alphabets: List<Text> = [
  "abcdefghijklmnopqrstuvwxyzšṱê",
  "абвгдежзиклмнопрстуфхцчшщыэюя",
  "αβγδεζηθικλμνξοπρστυφχψωάέήίό",
  "ابتثجحخدذرزسشصضطظعغفقكلمنهوية",
  "अकखगघचछजझटठडढणतथदधनपफबभमयरलवस",
  "அஆஇஈஉஊஎஏஐஒஓகஙசஞடணதநனபமயரறலளழவ",
  "กขคงจฉชซญดตถทธนบปผพฟมยรลวศสหอ",
  "的一是不了人我在有他这中大来上国个到说们为子和你地出道也时",
]

pub fn written_in(script: Str, text: Str) -> Text {
  (latin, letters) = (alphabets[0].char_list(), script.char_list())
  var written = ""
  for c in text.chars {
    written.push_char(if latin.find(c) is some(i) { letters[i] } else { c })
  }

  written
}

pub const english = Sample {
  language: "English",
  text: "please help me, I need to talk to someone. Thank you",
}

pub const zulu = Sample {
  language: "isiZulu",
  text: "ngicela ungisize, ngidinga ukukhuluma nomuntu. Ngiyabonga",
}

const alphabetic: List<Int> = unicode.property_ranges("Alphabetic") else panic("Unicode has it")
const emoji_ranges: List<Int> = unicode.property_ranges("Emoji") else panic("Unicode has it")

fn is_in(ranges: [Int], c: Char) -> Bool {
  ranges.chunks(2).any(ends => ends[0] <= Int(c) <= ends[1])
}

// Whether this is a letter from A to Z in some style, by what Unicode says it stands for and not by
// its category. The dark letters stand for nothing, but are the only other alphabetic symbols.
pub fn is_styled_letter(c: Char) -> Bool {
  plain = unicode.nfkc("{c}").lower_ascii()
  is_styled = match plain.char_list() {
    // Not the signs of Latin-1, nor another case of a plain letter, as the sign for kelvins is.
    ['a'..='z'] => unicode.fold_char(c) > '\u{ff}' and unicode.is_letter(c)
    ['(', 'a'..='z', ')'] => true
    else => false
  }

  (is_styled or (unicode.category(c) is :other_symbol and is_in(alphabetic, c)))
    and not is_in(emoji_ranges, c)
}

// One in a circle, a square or parentheses.
pub fn is_enclosed_letter(c: Char) -> Bool {
  unicode.category(c) is :other_symbol and is_styled_letter(c)
}

// A message's spans on one line, each with its number of letters.
pub fn described(model: Model, message: Str) -> Text {
  model.label(message).spans
    .map(span => "{model.name(span.label)} {span.start}..{span.end} ({span.letters})")
    .join(", ")
}

// Who would take a message, if the only counselor is P, who reads English.
pub fn routed(model: Model, message: Str) -> Routing {
  var conversation = Conversation.new(model)
  _ = conversation.push(message)
  _ = conversation.finish()
  conversation.route([Counselor { name: "P", languages: ["English"] }]) catch e { panic("{e}") }
}

// Characters of every kind and size, and sequences that a reader sees as one character.
const oddities: List<Text> = singles.char_list().map(c => "{c}") + sequences + emoji
const singles = "7,-'…٣\u{600}@[`\{\u{0}\n\t\u{a0}\u{3000}ZŠ\u{212a}ж語𐐀Ⓝ🅽🅰\u{301}\u{200d}"
const sequences: List<Text> = ["t\u{32d}", "क्ष", "\u{1100}\u{1161}\u{11a8}"]
const emoji: List<Text> = ["😀", "👩\u{200d}⚕\u{fe0f}", "🇿🇦", "1\u{fe0f}\u{20e3}"]

// Phrases in the first `count` languages, with oddities among them and some run together.
pub fn messy_text(count: Size, seed: Int) -> Text {
  var rng = random.new(seed), text = ""
  for _ in 0..rng.below(16) {
    phrase = languages[rng.below(count)].text(1 + rng.below(9), rng.below(1_000_000))
    oddity = oddities[rng.below(oddities.size)]
    match rng.below(8) {
      0 => text.add(oddity)
      1 => text.add(oddity.repeat(rng.below(80)))
      2 => text.add(phrase.replace(" ", oddity))
      3 => text.add(phrase.upper_ascii() + oddity)
      else => text.add(phrase + " ")
    }
  }

  text
}

// The same, with some of its bytes overwritten.
pub fn damaged_text(count: Size, seed: Int) -> List<u8> {
  var rng = random.stream(seed, 1), bytes = messy_text(count, seed).into_bytes()
  for edit byte in bytes {
    if rng.below(30) == 0 { byte = u8(rng.below(256)) }
  }

  bytes
}

// Sends a message in chunks of random sizes, some of them empty, and gathers all of its spans.
pub fn send_in_chunks(edit conversation: Conversation, message: [u8], seed: Int) -> Report {
  var rng = random.stream(seed, 2), spans = List<Span>(), at = 0
  while at < message.size {
    end = min(at + rng.below(1 + (1 << rng.below(9))), message.size)
    spans.append(conversation.push(message[at..end]))
    at = end
  }

  report = conversation.finish()
  Report { spans: spans + report.spans, shares: report.shares }
}

// For routing, each of the languages A to K has one word of five letters, and X's word is unknown.
pub const alphabet = "ABCDEFGHIJK"

pub fn word_of(language: Char) -> Text {
  first = if language == 'X' { u8('x') } else { u8(Int('a') + 2 * (Int(language) - Int('A'))) }
  "{Char(first)}{Char(first + 1)}".repeat(3).first_bytes(5) + " "
}

pub fn one_word_model(count: Size) -> Model {
  Model.train(alphabet[..count].char_list()
      .map(c => Sample { language: "{c}", text: word_of(c).repeat(200) })) catch e {
    panic("{e}")
  }
}

// "4A 2B" stands for four words of A and then two of B.
pub fn message_of(runs: Str) -> Text {
  runs.words()
    .map(run => {
      count = run[..run.size - 1].to_int() else panic("{run} has no count")
      word_of(Char(run[run.size - 1])).repeat(count)
    })
    .join("")
}

// "P:AB Q:" stands for P, who reads A and B, and Q, who reads nothing.
pub fn roster_of(entries: Str) -> List<Counselor> {
  entries.words().map(entry => {
    (name, reads) = entry.cut(':')
    Counselor { name, languages: (reads else panic("no colon")).char_list().map(c => "{c}") }
  })
}
