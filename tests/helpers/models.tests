// Samples, and the models that are trained on them.
import ../../made_up
import ../../spotter { Model, Sample }

pub const languages: List<made_up.Language> = made_up.languages()

pub fn samples(count: Size) -> List<Sample> {
  languages[..count].map(each => Sample { language: each.name, text: each.text(300, 0) })
}

pub fn model_of(count: Size) -> Model {
  Model.train(samples(count)) catch e { panic("{e}") }
}

pub const english = Sample {
  language: "English",
  text: "please help me, I need to talk to someone. Thank you",
}

pub const zulu = Sample {
  language: "isiZulu",
  text: "ngicela ungisize, ngidinga ukukhuluma nomuntu. Ngiyabonga",
}
