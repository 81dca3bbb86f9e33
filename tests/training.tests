// Which samples make a model, and which are refused.
import ../spotter { Model, Sample }
import ./helpers/answers { described }
import ./helpers/models { languages, sample_of }

test "samples that name the same language are learned together" {
  model =
    Model.train([sample_of("A", "aba aba"), sample_of("B", "kik kik"), sample_of("A", "ono ono")])
  expect model.languages == ["A", "B"]
  expect described(model, "aba aba ono ono ono") == "A 0..19 (15)"
}

test "samples that can't make a model are refused" {
  expect Model.train([]) fails :no_samples
  expect Model.train([sample_of("A", "aba"), sample_of("B", "1, 2")]) fails :no_letters("B")
  expect Model.train([sample_of("unknown", "aba")]) fails :reserved_name
  expect Model.train(List.filled_by(12, i => sample_of("{i}", "aba"))) fails :too_many_languages
}

fn refusal_of(given: [Sample]) -> Text? {
  _ = Model.train(given) catch e { return "{e}" }
  none
}

test "a language whose samples have only signs is refused, and one sample with letters is enough" {
  signs = [sample_of("A", "ababa"), sample_of("B", "39º 1ª 5µ")]
  expect refusal_of(signs) == "the samples of B have no letters"
  expect refusal_of(signs + [sample_of("B", "cdcdc")]) is none
}

test "a refusal says why, and a lack of letters is reported last" {
  expect refusal_of([]) == "there are no samples"
  expect refusal_of(List.filled_by(12, i => sample_of("{i}", "12")))
    == "the samples name more than 11 languages"
  expect refusal_of([sample_of("A", "12"), sample_of("unknown", "ababa")])
    == "no language can be named unknown"
  expect refusal_of([sample_of("Unknown", "ababa")]) is none
}

test "any sample that has a letter makes a model" (first: Text, second: Text) {
  model = Model.train([sample_of("A", first + " a"), sample_of("B", "b " + second)])
  expect model.label(second + " a").spans
    .all(span => ["A", "B", "unknown"].has(model.name(span.label)))
}

test "a sample can mix letters from all over Unicode" {
  var sample = ""
  for code in 0..0x3_2000 by 61 {
    if Char.of(u32(code)) is some(c) { sample.add("{c}{c}{c} ") }
  }

  expect Model.train([sample_of("All", sample)]).languages == ["All"]
}
