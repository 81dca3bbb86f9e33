// Works out each cost by counting in the samples, to check the score tables against. It shares no
// code or constant with them.
import random
import unicode
import ./helpers/generators { alphabets, written_in }
import ./helpers/models { languages, tables_of }

// Every run of three bytes in a sample of lower-case words, for both ways to type an accent.
fn runs_in(sample: Str) -> List<[u8; 3]> {
  var runs = List<[u8; 3]>()
  for word in "{unicode.nfc(sample)} {unicode.nfd(sample)}".words() {
    padded = "  {word} "
    for i in 2..padded.size { runs.push([padded[i - 2], padded[i - 1], padded[i]]) }
  }

  runs
}

// The bytes that follow a context of up to two bytes.
fn followers(runs: [[u8; 3]], context: [u8]) -> List<u8> {
  runs.filter(run => run[..2].ends_with(context)).map(run => run[2])
}

fn frequency(runs: [[u8; 3]], byte: u8) -> F64 {
  F64(runs.count(run => run[2] == byte)) / F64(runs.size)
}

// Witten-Bell smoothing, with a doubt of 2 for each kind of follower. `runs` has the sample twice.
fn chance(runs: [[u8; 3]], context: [u8], byte: u8) -> F64 {
  if context.is_empty() { return (255.0 * frequency(runs, byte) + 1.0 / 256.0) / 256.0 }
  estimate = chance(runs, context[1..], byte)
  seen = followers(runs, context)
  if seen.is_empty() { return estimate }
  doubt = F64(2 * Set.of(seen).size)
  (F64(seen.count(each => each == byte)) / 2.0 + doubt * estimate) / (F64(seen.size) / 2.0 + doubt)
}

fn unknown_chance(all: [List<[u8; 3]>], before: u8, byte: u8) -> F64 {
  n = F64(all.size)
  blur =
    all.sum(runs => (n + 1.0) * frequency(runs, byte) + (n - 1.0) * chance(runs, [before], byte))
  1.1 * (15.0 * blur / (2.0 * n * n) + 1.0 / 256.0) / 16.0
}

// The cost is the chance in eighths of a bit, to the nearest one that a row can hold.
fn is_cost_of(cost: u8, likelihood: F64) -> Bool {
  (F64(cost) - (-8.0 * likelihood.log2()).clamp(0.0, 254.0)).abs() <= 0.500_001
}

// Two times in three, a byte is the sample's own.
fn altered_run(known: [[u8; 3]], edit rng: random.Rng) -> [u8; 3] {
  var run = copy known[rng.below(known.size)]
  for edit byte in run {
    match rng.below(6) {
      0 => byte = u8(rng.below(256))
      1 => byte = known[rng.below(known.size)][2]
      else => {}
    }
  }

  run
}

test "every lane of a row costs what the samples say" (seed: u32) {
  var rng = random.new(seed)
  texts = languages[..1 + seed % 11].map(each => each.text(1 + rng.below(30), seed))
  all = texts.map(text => runs_in(text))
  scores = tables_of(texts)
  known = all.flatten()
  for _ in 0..30 {
    run = altered_run(known, edit rng)
    row = scores.costs(u16(run[0]) * 256 + u16(run[1]), run[2])
    expect is_cost_of(row[0], unknown_chance(all, run[1], run[2]))
    for i, runs in all {
      expect is_cost_of(row[i + 1], chance(runs, run[..2], run[2]))
    }

    expect row[all.size + 1..].all(cost => cost == 255)
  }
}

// Two costs are rounded, so their difference can be off by one.
test "other alphabets make no run better evidence for a language than its own alphabet does" (
  seed: u32,
) {
  var rng = random.new(seed)
  drawn = rng.sample(alphabets, 2 + rng.below(3))
  own = languages[..1 + seed % 3].map(each => written_in(drawn[0], each.text(20, seed)))
  foreign = drawn[1..].map(alphabet => written_in(alphabet, languages[3].text(20, seed)))
  all = own.map(text => runs_in(text))
  scores = tables_of(own + foreign)
  known = (own + foreign).flat_map(text => runs_in(text))
  for _ in 0..30 {
    run = altered_run(known, edit rng)
    row = scores.costs(u16(run[0]) * 256 + u16(run[1]), run[2])
    for i, runs in all {
      alone = 8.0 * (chance(runs, run[..2], run[2]) / unknown_chance(all, run[1], run[2])).log2()
      expect row[i + 1] == 254 or F64(row[0]) - F64(row[i + 1]) <= alone + 1.000_001
    }
  }
}
