// Samples, and the models and tables that are trained on them.
import ../../made_up
import ../../spotter { Model, Sample }
import ../../src/tables { Tables }
import ../../src/training/counts { Counts }
import ../../src/training/layout

pub const languages: List<made_up.Language> = made_up.languages()

pub fn samples(count: Size, words: Size = 300) -> List<Sample> {
  languages[..count].map(each => Sample { language: each.name, text: each.text(words, 0) })
}

pub fn model_of(count: Size, words: Size = 300) -> Model {
  Model.train(samples(count, words)) catch e { panic("{e}") }
}

pub fn counts_of(text: Str) -> Counts {
  var counts = Counts.new()
  counts.learn(text)
  counts
}

// Each text is the sample of one language.
pub fn tables_of(texts: [Str]) -> Tables {
  layout.build(Map.of_pairs(List.filled_by(texts.size, i => ("{i}", counts_of(texts[i])))))
}

pub const english = Sample {
  language: "English",
  text: "please help me, I need to talk to someone. Thank you",
}

pub const zulu = Sample {
  language: "isiZulu",
  text: "ngicela ungisize, ngidinga ukukhuluma nomuntu. Ngiyabonga",
}

pub fn sample_of(language: Str, text: Str) -> Sample { Sample { language, text } }
