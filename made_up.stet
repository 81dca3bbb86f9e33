// Made-up languages, for tests and demos that shouldn't need anybody's real messages.
//
// Each language draws its syllables from one common stock, so that languages overlap as real ones
// do. Some have letters of two or three bytes.

pub module

import random

pub const names: List<Text> = [
  "Aruvi", "Belto", "Chamba", "Dorsk", "Eshu", "Fenni", "Gwalo", "Hirat", "Imbe", "Jotu", "Kesh",
]

const all_onsets: List<Text> = [
  "b", "d", "f", "g", "h", "j", "k", "l", "m", "n", "p", "r", "s", "t", "v", "w", "y", "z", "ng",
  "th", "kh", "hl", "tl", "mb", "nd", "ts", "sw", "gq", "x", "st", "š", "ṱ",
]

const all_vowels: List<Text> = [
  "a", "e", "i", "o", "u", "a", "e", "i", "o", "u", "aa", "oe", "ie", "ê",
]

const all_endings: List<Text> = ["", "", "", "", "n", "ng", "r", "s", "t", "le", "ni", "wa", "k"]

pub type Language { pub readonly name: Text, syllables: List<Text>, endings: List<Text> }

// The same eleven languages on every call.
pub fn languages() -> List<Language> { List.filled_by(names.size, i => invent(names[i], i)) }

// A language that's decided by the seed alone.
pub fn invent(name: Str, seed: Int) -> Language {
  var rng = random.new(seed)
  onsets = rng.sample(all_onsets, 14)
  vowels = rng.sample(all_vowels, 6)
  syllables = rng.sample(onsets.flat_map(onset => vowels.map(vowel => onset + vowel)), 40)
  Language { name, syllables, endings: rng.sample(all_endings, 5) }
}

// Lower-case words with one space between them. Each seed gives other words.
pub fn Language.text(self, words: Size, seed: Int) -> Text {
  var rng = random.new(seed), text = ""
  for i in 0..words {
    if i > 0 { text.add(" ") }
    for _ in 0..1 + rng.below(3) { text.add(pick(@syllables, edit rng)) }
    text.add(pick(@endings, edit rng))
  }

  text
}

// Favors the early choices, since in a real language some sounds are much commoner than others.
fn pick(choices: [Text], edit rng: random.Rng) -> Text {
  choices[min(rng.below(choices.size), rng.below(choices.size))]
}
