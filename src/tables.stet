// Builds the score tables from sample texts.
//
// A word is scored as if it had two spaces before it and one after. Each run of three bytes has a
// cost in each language, which is how surprising its last byte is after the first two. The costs
// for all labels lie side by side in one row, so that one vector addition scores them all.
import unicode
import ./characters { Alphabet }

pub const max_languages = 11

// A row has a lane for each label. Lane 0 is for unknown text, and language i has lane i + 1.
pub const lanes = 16
pub const unknown_lane = 0

pub type Lane = Int where 0 <= it < lanes

// Costs are whole numbers of eighths of a bit.
pub const units_per_bit = 8

pub type Row = [u8; lanes]

// The cost in a lane that has no language, which is more than any real cost.
const unused_cost: u8 = 255

// The two bytes before the one that's scored, with the earlier one in the high half.
pub type Context = u16

pub const word_start: Context = 0x2020

pub inline fn advance(context: Context, byte: u8) -> Context { (context <<% 8) | u16(byte) }

// Each context that a sample has gets a block of rows, and each byte that a sample has gets a place
// in every block. The rest share, so the tables stay small without two runs ever colliding.
pub type Tables {
  blocks: Box<[u32; 0x1_0000]>,
  places: [u8; 256],
  rows: List<Row>,
  pub readonly languages: Int,  // How many there are, which is also the last lane in use.
}
  claim 1 <= @languages <= max_languages
  claim every context in 0..0x1_0000 {
    every byte in 0..256 { @blocks[context] + @places[byte] < @rows.size }
  }
  claim every row in @rows { is_padded(row, @languages) }

// The lanes that have no language cost as much as any can.
pub spec fn is_padded(row: Row, languages: Int) -> Bool {
  every lane in 0..lanes { lane <= languages or row[lane] == unused_cost }
}

pub inline fn Tables.costs(self, context: Context, byte: u8) -> read Row {
  claim is_padded(result, @languages)
  claim never panics

  @rows[Int(@blocks[context]) + @places[byte]]
}

// How often each byte came next, in some context.
type Followers { counts: Map<u8, F64> = Map(), total: F64 = 0.0 }

// What some samples have, after two bytes, after one, and anywhere.
type Runs {
  after_two: Map<Context, Followers> = Map(),
  after_one: Map<u8, Followers> = Map(),
  anywhere: Followers = Followers {},
}

// What one language's samples have, for each alphabet that any of them is written in.
pub type Counts { by_alphabet: Map<Alphabet, Runs> = Map() }

pub fn Counts.new() -> Counts { Counts {} }

pub fn Counts.is_empty(self) -> Bool { @by_alphabet.is_empty() }

pub fn Counts.learn(edit self, sample: Str) {
  if characters.main_alphabet(sample) is some(alphabet) {
    @by_alphabet.get_or_insert(alphabet, Runs {}).learn(sample)
  }
}

// Keyboards differ in whether an accent is a character of its own, so each way counts for half.
fn Runs.learn(edit self, sample: Str) {
  for spelling in [unicode.nfc(sample), unicode.nfd(sample)] {
    var context = word_start
    for c in (spelling + " ").chars {
      match (characters.kind(c), context == word_start) {
        (:letter, _) | (:mark, false) => for byte in characters.folded(c).bytes() {
          @add(context, byte)
          context = advance(context, byte)
        }
        (:space, false) => {
          @add(context, ' ')
          context = word_start
        }
        else => {}
      }
    }
  }
}

fn Runs.add(edit self, context: Context, byte: u8) {
  @after_two.get_or_insert(context, Followers {}).add(byte)
  @after_one.get_or_insert(u8.wrap(context), Followers {}).add(byte)
  @anywhere.add(byte)
}

fn Followers.add(edit self, byte: u8) {
  @counts.get_or_insert(byte, 0.0) += 0.5
  @total += 0.5
}

fn Followers.frequency(self, byte: u8) -> F64 { (@counts.get(byte) else 0.0) / @total }

// Blends what was counted with an estimate from a shorter context. The more kinds of byte that were
// seen here, the likelier another is (Witten-Bell smoothing).
fn Followers.chance(self, byte: u8, estimate: F64) -> F64 {
  doubt = doubt_per_kind * F64(@counts.size)
  ((@counts.get(byte) else 0.0) + doubt * estimate) / (@total + doubt)
}

const doubt_per_kind = 2.0

// The chance that's spread evenly over all bytes. Unknown text has much more of it than a language
// does, which is what makes a foreign alphabet unknown.
const language_floor = 1.0 / 256.0
const unknown_floor = 1.0 / 16.0

// A language has to beat unknown text by about an eighth of a bit for each byte. Without this, a
// long text in an unsampled language would slowly gather evidence for whichever one it's most like.
const unknown_advantage = 1.1

fn with_floor(chance: F64, floor: F64) -> F64 { chance * (1.0 - floor) + floor / 256.0 }

fn cost_of(chance: F64) -> u8 {
  // Costs are meant to stop at what a byte can hold, which is a chance of about 1 in 4 billion.
  u8((-chance.log2() * F64(units_per_bit)).round().to_int_clamped(0, unused_cost - 1))
}

// Each alphabet is scored as if it were a model by itself, with a blur of its own for unknown text.
// One blur of several alphabets would fit any text worse than a wrong language does.
type Scorer { blurs: List<Blur>, languages: List<List<Part>> }

// One language's samples in one alphabet, and the position of that alphabet's blur.
type Part { runs: Runs, blur: Size }

fn Scorer.new(languages: [Counts], known_bytes: [u8]) -> Scorer {
  claim result.languages.size == languages.size

  alphabets = Set.of(languages.flat_map(counts => counts.by_alphabet.keys())).keys()
  Scorer {
    blurs: alphabets.map(alphabet => {
      writers = languages.filter(counts => not counts.only_strays_into(alphabet, languages))
      Blur.new(writers.filter_map(counts => copy counts.by_alphabet.get(alphabet)), known_bytes)
    }),
    languages: languages.map(counts => counts.by_alphabet.map((alphabet, runs) => Part {
      runs,
      blur: alphabets.find(alphabet) else panic("every alphabet was listed"),
    })),
  }
}

// A Russian sample that just says "ok" shouldn't weigh as much in the Latin blur as English does.
fn Counts.only_strays_into(self, alphabet: Alphabet, languages: [Counts]) -> Bool {
  size = @size_in(alphabet)
  @by_alphabet.any((other, _) => @size_in(other) > size)
    and languages.any(counts => counts.size_in(alphabet) > stray_ratio * size)
}

const stray_ratio = 10.0

fn Counts.size_in(self, alphabet: Alphabet) -> F64 {
  if @by_alphabet.get(alphabet) is some(runs) { runs.anywhere.total } else { 0.0 }
}

// The mean of some languages' chances for each known byte: anywhere, and after each other one.
type Blur { languages: F64, alone: [F64; 256], paired: Map<u8, [F64; 256]> }

fn Blur.new(languages: [Runs], known_bytes: [u8]) -> Blur {
  count = F64(languages.size)
  var alone = [0.0; 256], paired = Map<u8, [F64; 256]>()
  for before in known_bytes {
    alone[before] = languages.sum(runs => runs.anywhere.frequency(before)) / count
    edit after = paired.get_or_insert(before, [0.0; 256])
    for byte in known_bytes {
      after[byte] = languages.sum(runs => runs.chance_in_pair(before, byte)) / count
    }
  }

  Blur { languages: count, alone, paired }
}

fn Blur.chance(self, before: u8, byte: u8, pair_weight: F64) -> F64 {
  after = @paired.get(before) else panic("only known bytes have rows")
  with_floor(@alone[byte] * (1.0 - pair_weight) + after[byte] * pair_weight, unknown_floor)
}

// Unknown text is modeled as a blur of an alphabet's languages: partly their letters in any order,
// and partly their pairs. So a language only wins on text that has its own spelling, and not just a
// family likeness. One language alone has no family, and its pairs would count against it.
fn Blur.unknown_chance(self, context: Context, byte: u8) -> F64 {
  pair_weight = 0.5 * (@languages - 1.0) / @languages
  @chance(u8.wrap(context), byte, pair_weight) * unknown_advantage
}

// How likely the whole run is in this alphabet. It takes pairs to tell some alphabets apart, such
// as Hindi's and Tamil's, which have the same bytes in another order.
fn Blur.fit(self, context: Context, byte: u8) -> F64 {
  (first, second) = (u8(context >> 8), u8.wrap(context))
  with_floor(@alone[first], unknown_floor) * @chance(first, second, pair_weight: 0.5)
    * @chance(second, byte, pair_weight: 0.5)
}

// The alphabet that fits a run best says what it costs as unknown text. A language that has several
// is scored by the one of them that fits best.
fn Scorer.row(self, context: Context, byte: u8) -> Row {
  claim is_padded(result, @languages.size)

  fits = @blurs.map(blur => blur.fit(context, byte))
  best = fits.find_max_by(fit => fit) else panic("a model has an alphabet")
  unknown = @blurs[best].unknown_chance(context, byte)
  var row = [unused_cost; lanes]
  row[unknown_lane] = cost_of(unknown)
  for i, parts in @languages {
    part = parts.max_by(each => fits[each.blur]) else panic("a language has an alphabet")
    var chance = part.runs.chance(context, byte)

    // Three bytes can seem to be of the wrong alphabet, so a language of another is scaled to stand
    // against unknown text as it does in its own. There's a limit: it pays in full for beginning a
    // foreign letter, and gains nothing by the rest of one. Without that, it could claim an
    // alphabet that its samples only quote.
    if part.blur != best {
      scale = unknown / @blurs[part.blur].unknown_chance(context, byte)
      chance = min(chance * scale, if begins_letter(byte) { chance } else { unknown })
    }

    row[i + 1] = cost_of(chance)
  }

  row
}

fn begins_letter(byte: u8) -> Bool { byte is not ' ' | 0x80..=0xbf }

pub fn build(languages: [Counts]) -> Tables {
  require 1 <= languages.size <= max_languages
  claim result.languages == languages.size

  all_runs = languages.flat_map(counts => counts.by_alphabet.values())

  // No word has the byte 0, so it stands for every byte that the samples lack.
  var known_bytes: List<u8> = [0], places = [u8(0); 256]
  for byte in all_runs.flat_map(runs => runs.anywhere.counts.keys()) {
    invariant every place in places { place < known_bytes.size }

    if places[byte] == 0 {
      places[byte] = u8(known_bytes.size)
      known_bytes.push(byte)
    }
  }

  scorer = Scorer.new(languages, known_bytes)

  // A context that no sample has is scored by its second byte alone.
  var blocks = Box.of([u32(0); 0x1_0000]), rows = List<Row>()
  for i, second in known_bytes {
    invariant rows.size == known_bytes.size * i

    add_block(edit rows, scorer, known_bytes, advance(0, second))
  }

  for context in 0..0x1_0000 {
    blocks[context] = u32(known_bytes.size * places[context & 0xff])
  }

  for context in Set.of(all_runs.flat_map(runs => runs.after_two.keys())) {
    blocks[context] = u32(rows.size)
    add_block(edit rows, scorer, known_bytes, context)
  }

  Tables { blocks, places, rows, languages: languages.size }
}

fn add_block(edit rows: List<Row>, scorer: Scorer, known_bytes: [u8], context: Context) {
  proved require every row in rows { is_padded(row, scorer.languages.size) }
  claim every row in rows { is_padded(row, scorer.languages.size) }
  claim rows.size == old rows.size + known_bytes.size

  for byte in known_bytes { rows.push(scorer.row(context, byte)) }
}

fn Runs.chance(self, context: Context, byte: u8) -> F64 {
  estimate = @chance_in_pair(u8.wrap(context), byte)
  if @after_two.get(context) is some(seen) { seen.chance(byte, estimate) } else { estimate }
}

fn Runs.chance_in_pair(self, before: u8, byte: u8) -> F64 {
  estimate = with_floor(@anywhere.frequency(byte), language_floor)
  if @after_one.get(before) is some(seen) { seen.chance(byte, estimate) } else { estimate }
}
