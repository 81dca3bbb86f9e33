// What Unicode itself says about a character, to check the package's own rules against.
import unicode

const alphabetic: List<Int> = unicode.property_ranges("Alphabetic") else panic("Unicode has it")
const emoji_ranges: List<Int> = unicode.property_ranges("Emoji") else panic("Unicode has it")

fn is_in(ranges: [Int], c: Char) -> Bool {
  ranges.chunks(2).any(ends => ends[0] <= Int(c) <= ends[1])
}

// Whether this is a letter from A to Z in some style, by what Unicode says it stands for and not by
// its category. The dark letters stand for nothing, but are the only other alphabetic symbols.
pub fn is_styled_letter(c: Char) -> Bool {
  plain = unicode.nfkc("{c}").lower_ascii()
  is_styled = match plain.char_list() {
    // Not the signs of Latin-1, nor another case of a plain letter, as the sign for kelvins is.
    ['a'..='z'] => unicode.fold_char(c) > '\u{ff}' and unicode.is_letter(c)
    ['(', 'a'..='z', ')'] => true
    else => false
  }

  (is_styled or (unicode.category(c) is :other_symbol and is_in(alphabetic, c)))
    and not is_in(emoji_ranges, c)
}

// One in a circle, a square or parentheses.
pub fn is_enclosed_letter(c: Char) -> Bool {
  unicode.category(c) is :other_symbol and is_styled_letter(c)
}
