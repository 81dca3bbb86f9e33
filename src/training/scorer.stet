// Works out a run's row: what it costs as unknown text, and in each language.
//
// Each alphabet is scored as if it were a model by itself, with a blur of its own for unknown text.
// One blur of several alphabets would fit any text worse than a wrong language does.
import ../characters { Alphabet }
import ../tables { Context, Row, is_padded, lanes, units_per_bit, unknown_lane, unused_cost }
import ./blur { Blur }
import ./counts { Counts, Runs }
import ./smoothing { chance_in_run }

pub type Scorer { blurs: List<Blur>, parts_by_language: List<List<Part>> }

// One language's samples in one alphabet, and the position of that alphabet's blur.
type Part { runs: Runs, blur: Size }

pub spec fn Scorer.language_count(self) -> Int { @parts_by_language.size }

// `learned` has each language's counts.
pub fn Scorer.new(learned: [Counts], known_bytes: [u8]) -> Scorer {
  claim result.language_count() == learned.size

  alphabets = Set.of(learned.flat_map(counts => counts.by_alphabet.keys())).keys()
  Scorer {
    blurs: alphabets.map(alphabet => {
      writers = learned.filter(counts => not only_strays_into(counts, alphabet, learned))
      Blur.new(writers.filter_map(counts => copy counts.by_alphabet.get(alphabet)), known_bytes)
    }),
    parts_by_language: learned.map(counts => counts.by_alphabet.map((alphabet, runs) => Part {
      runs,
      blur: alphabets.find(alphabet) else panic("every alphabet was listed"),
    })),
  }
}

// A Russian sample that just says "ok" shouldn't weigh as much in the Latin blur as English does.
fn only_strays_into(counts: Counts, alphabet: Alphabet, learned: [Counts]) -> Bool {
  size = counts.size_in(alphabet)
  counts.by_alphabet.any((other, _) => counts.size_in(other) > size)
    and learned.any(other => other.size_in(alphabet) > stray_ratio * size)
}

const stray_ratio = 10.0

// The alphabet that fits a run best says what it costs as unknown text. A language that has several
// is scored by the one of them that fits best.
pub fn Scorer.row(self, context: Context, byte: u8) -> Row {
  claim is_padded(result, @language_count())

  fits = @blurs.map(blur => blur.fit(context, byte))
  best = fits.find_max_by(fit => fit) else panic("a model has an alphabet")
  unknown = @blurs[best].unknown_chance(context, byte)
  var row = [unused_cost; lanes]
  row[unknown_lane] = cost_of(unknown)
  for i, parts in @parts_by_language {
    part = parts.max_by(each => fits[each.blur]) else panic("a language has an alphabet")
    row[i + 1] = cost_of(
      if part.blur == best {
        chance_in_run(part.runs, context, byte)
      } else {
        @chance_in_other_alphabet(part, context, byte, unknown)
      }
    )
  }

  row
}

// The chance that a language gives a run which fits another alphabet better than its own. `unknown`
// is the run's chance as unknown text in that other alphabet.
fn Scorer.chance_in_other_alphabet(
  self,
  part: Part,
  context: Context,
  byte: u8,
  unknown: F64,
) -> F64 {
  chance = chance_in_run(part.runs, context, byte)

  // Three bytes can seem to be of the wrong alphabet, so the language is scaled to stand against
  // unknown text as it does in its own.
  scale = unknown / @blurs[part.blur].unknown_chance(context, byte)

  // It pays in full for beginning a foreign letter, and gains nothing by the rest of one. Without
  // this limit, it could claim an alphabet that its samples only quote.
  limit = if begins_letter(byte) { chance } else { unknown }
  min(chance * scale, limit)
}

fn begins_letter(byte: u8) -> Bool { byte is not ' ' | 0x80..=0xbf }

pub fn cost_of(chance: F64) -> u8 {
  // Costs are meant to stop at what a byte can hold, which is a chance of about 1 in 4 billion.
  u8((-chance.log2() * F64(units_per_bit)).round().to_int_clamped(0, unused_cost - 1))
}
