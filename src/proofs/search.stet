// Lemmas about the labels that are packed into a path.
part of search

proof fn common_bits_are_labeling(a: Path, b: Path, languages: Int) {
  claim if is_labeling(a, languages) or is_labeling(b, languages) { is_labeling(a & b, languages) }

  prove every age in 0..16 {
    label_in(a & b, age) <= min(label_in(a, age), label_in(b, age))
  } by {
    cases age
  }
}

proof fn appending_keeps_labeling(a: Path, b: Path, languages: Int) {
  require is_labeling(a, languages), label_in(b, 0) <= languages
  require every age in 1..16 { label_in(b, age) == label_in(a, age - 1) }
  claim is_labeling(b, languages)
}
