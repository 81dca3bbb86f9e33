// Generated messages: in other alphabets, strewn with odd characters, or damaged.
import random
import ./models { languages }

// These have letters of one to three bytes. Some share their first byte, and most share their last.
pub const alphabets: List<Text> = [
  "abcdefghijklmnopqrstuvwxyzšṱê",
  "абвгдежзиклмнопрстуфхцчшщыэюя",
  "αβγδεζηθικλμνξοπρστυφχψωάέήίό",
  "ابتثجحخدذرزسشصضطظعغفقكلمنهوية",
  "अकखगघचछजझटठडढणतथदधनपफबभमयरलवस",
  "அஆஇஈஉஊஎஏஐஒஓகஙசஞடணதநனபமயரறலளழவ",
  "กขคงจฉชซญดตถทธนบปผพฟมยรลวศสหอ",
  "的一是不了人我在有他这中大来上国个到说们为子和你地出道也时",
]

pub fn written_in(alphabet: Str, text: Str) -> Text {
  (latin, letters) = (alphabets[0].char_list(), alphabet.char_list())
  var written = ""
  for c in text.chars {
    written.push_char(if latin.find(c) is some(i) { letters[i] } else { c })
  }

  written
}

// Characters of every kind and size, and sequences that a reader sees as one character.
const oddities: List<Text> = singles.char_list().map(c => "{c}") + sequences + emoji
const singles = "7,-'…٣\u{600}@[`\{\u{0}\n\t\u{a0}\u{3000}ZŠ\u{212a}ж語𐐀Ⓝ🅽🅰\u{301}\u{200d}"
const sequences: List<Text> = ["t\u{32d}", "क्ष", "\u{1100}\u{1161}\u{11a8}"]
const emoji: List<Text> = ["😀", "👩\u{200d}⚕\u{fe0f}", "🇿🇦", "1\u{fe0f}\u{20e3}"]

// Phrases in the first `count` languages, with oddities among them and some run together.
pub fn messy_text(count: Size, seed: Int) -> Text {
  var rng = random.new(seed), text = ""
  for _ in 0..rng.below(16) {
    phrase = languages[rng.below(count)].text(1 + rng.below(9), rng.below(1_000_000))
    oddity = oddities[rng.below(oddities.size)]
    match rng.below(8) {
      0 => text.add(oddity)
      1 => text.add(oddity.repeat(rng.below(80)))
      2 => text.add(phrase.replace(" ", oddity))
      3 => text.add(phrase.upper_ascii() + oddity)
      else => text.add(phrase + " ")
    }
  }

  text
}

// The same, with some of its bytes overwritten.
pub fn damaged_text(count: Size, seed: Int) -> List<u8> {
  var rng = random.stream(seed, 1), bytes = messy_text(count, seed).into_bytes()
  for edit byte in bytes {
    if rng.below(30) == 0 { byte = u8(rng.below(256)) }
  }

  bytes
}

// Training takes longer than labeling, so each test labels several messages with one model.
pub fn seeds(seed: u32) -> List<Int> { List.filled_by(12, i => Int(seed) * 12 + i) }
