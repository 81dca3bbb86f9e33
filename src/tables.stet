// Builds the score tables from sample texts.
//
// A word is scored as if it had two spaces before it and one after. Each run of three bytes has a
// cost in each language, which is how surprising its last byte is after the first two. The costs
// for all labels lie side by side in one row, so that one vector addition scores them all.
import unicode
import ./characters { Alphabet }

pub const max_languages = 11

// A row has a lane for each label. Lane 0 is for unknown text, and language i has lane i + 1.
pub const lanes = 16
pub const unknown_lane = 0

pub type Lane = Int where 0 <= it < lanes

// Costs are whole numbers of eighths of a bit.
pub const units_per_bit = 8

pub type Row = [u8; lanes]

// The cost in a lane that has no language, which is more than any real cost.
const unused_cost: u8 = 255

// The two bytes before the one that's scored, with the earlier one in the high half.
pub type Context = u16

pub const word_start: Context = 0x2020

pub inline fn advance(context: Context, byte: u8) -> Context { (context <<% 8) | u16(byte) }

// Each context that a sample has gets a block of rows, and each byte that a sample has gets a place
// in every block. The rest share, so the tables stay small without two runs ever colliding.
pub type Tables {
  blocks: Box<[u32; 0x1_0000]>,
  places: [u8; 256],
  rows: List<Row>,
  pub readonly languages: Int,  // How many there are, which is also the last lane in use.
}
  claim 1 <= @languages <= max_languages
  claim every context in 0..0x1_0000 {
    every byte in 0..256 { @blocks[context] + @places[byte] < @rows.size }
  }
  claim every row in @rows { is_padded(row, @languages) }

// The lanes that have no language cost as much as any can.
pub spec fn is_padded(row: Row, languages: Int) -> Bool {
  every lane in 0..lanes { lane <= languages or row[lane] == unused_cost }
}

pub inline fn Tables.costs(self, context: Context, byte: u8) -> read Row {
  claim is_padded(result, @languages)
  claim never panics

  @rows[Int(@blocks[context]) + @places[byte]]
}

// How often each byte came next, in some context.
type Followers { counts: Map<u8, F64> = Map(), total: F64 = 0.0 }

// What some samples have, after two bytes, after one, and anywhere.
type Runs {
  after_two: Map<Context, Followers> = Map(),
  after_one: Map<u8, Followers> = Map(),
  anywhere: Followers = Followers {},
}

// What one language's samples have, for each alphabet that any of them is written in.
pub type Counts { by_alphabet: Map<Alphabet, Runs> = Map() }

pub fn Counts.new() -> Counts { Counts {} }

pub fn Counts.is_empty(self) -> Bool { @by_alphabet.is_empty() }

pub fn Counts.learn(edit self, sample: Str) {
  if characters.main_alphabet(sample) is some(alphabet) {
    @by_alphabet.get_or_insert(alphabet, Runs {}).learn(sample)
  }
}

// Keyboards differ in whether an accent is a character of its own, so each way counts for half.
fn Runs.learn(edit self, sample: Str) {
  for spelling in [unicode.nfc(sample), unicode.nfd(sample)] {
    var context = word_start
    for c in (spelling + " ").chars {
      match (characters.kind(c), context == word_start) {
        (:letter, _) | (:mark, false) => for byte in characters.folded(c).bytes() {
          @add(context, byte)
          context = advance(context, byte)
        }
        (:space, false) => {
          @add(context, ' ')
          context = word_start
        }
        else => {}
      }
    }
  }
}

fn Runs.add(edit self, context: Context, byte: u8) {
  @after_two.get_or_insert(context, Followers {}).add(byte)
  @after_one.get_or_insert(u8.wrap(context), Followers {}).add(byte)
  @anywhere.add(byte)
}

fn Followers.add(edit self, byte: u8) {
  @counts.get_or_insert(byte, 0.0) += 0.5
  @total += 0.5
}

fn Followers.frequency(self, byte: u8) -> F64 { (@counts.get(byte) else 0.0) / @total }

// Blends what was counted with an estimate from a shorter context. The more kinds of byte that were
// seen here, the likelier another is (Witten-Bell smoothing).
fn Followers.chance(self, byte: u8, estimate: F64) -> F64 {
  doubt = doubt_per_kind * F64(@counts.size)
  ((@counts.get(byte) else 0.0) + doubt * estimate) / (@total + doubt)
}

const doubt_per_kind = 2.0

// The chance that's spread evenly over all bytes. Unknown text has much more of it than a language
// does, which is what makes a foreign alphabet unknown.
const language_floor = 1.0 / 256.0
const unknown_floor = 1.0 / 16.0

// A language has to beat unknown text by about an eighth of a bit for each byte. Without this, a
// long text in an unsampled language would slowly gather evidence for whichever one it's most like.
const unknown_advantage = 1.1

fn with_floor(chance: F64, floor: F64) -> F64 { chance * (1.0 - floor) + floor / 256.0 }

fn cost_of(chance: F64) -> u8 {
  // Costs are meant to stop at what a byte can hold, which is a chance of about 1 in 4 billion.
  u8((-chance.log2() * F64(units_per_bit)).round().to_int_clamped(0, unused_cost - 1))
}

// The languages that have samples in one alphabet. Each family is scored as if it were a model by
// itself, since a blur of several alphabets would fit any text worse than a wrong language does.
type Family { members: List<Member> = [], blurred: List<Runs> = [] }
type Member { language: Size, runs: Runs }

fn families_of(languages: [Counts]) -> List<Family> {
  var families = Map<Alphabet, Family>()
  for language, counts in languages {
    for alphabet, runs in counts.by_alphabet {
      edit family = families.get_or_insert(alphabet, Family {})
      family.members.push(Member { language, runs })
      if not counts.only_strays_into(alphabet, languages) { family.blurred.push(runs) }
    }
  }

  families.values()
}

// A Russian sample that just says "ok" shouldn't weigh as much in the Latin blur as English does.
fn Counts.only_strays_into(self, alphabet: Alphabet, languages: [Counts]) -> Bool {
  size = @size_in(alphabet)
  @by_alphabet.any((other, _) => @size_in(other) > size)
    and languages.any(counts => counts.size_in(alphabet) > stray_ratio * size)
}

const stray_ratio = 10.0

fn Counts.size_in(self, alphabet: Alphabet) -> F64 {
  if @by_alphabet.get(alphabet) is some(runs) { runs.anywhere.total } else { 0.0 }
}

// Unknown text is modeled as a blur of a family's languages: partly their letters in any order, and
// partly their pairs. So a language only wins on text that has its own spelling, and not just a
// family likeness. One language alone has no relatives, and its pairs would count against it.
fn Family.unknown_chance(self, context: Context, byte: u8) -> F64 {
  count = F64(@blurred.size)
  @blur(context, byte, pair_weight: 0.5 * (count - 1.0) / count) * unknown_advantage
}

fn Family.blur(self, context: Context, byte: u8, pair_weight: F64) -> F64 {
  count = F64(@blurred.size)
  alone = @blurred.sum(runs => runs.anywhere.frequency(byte)) / count
  paired = @blurred.sum(runs => runs.chance_in_pair(context, byte)) / count
  with_floor(alone * (1.0 - pair_weight) + paired * pair_weight, unknown_floor)
}

// How likely the whole run is in this family's alphabet. It takes pairs to tell some alphabets
// apart, such as Hindi's and Tamil's, which have the same bytes in another order.
fn Family.fit(self, context: Context, byte: u8) -> F64 {
  first = context >> 8
  @blur(0, u8(first), pair_weight: 0.0) * @blur(first, u8.wrap(context), pair_weight: 0.5)
    * @blur(context, byte, pair_weight: 0.5)
}

// The family that fits a run best says what it costs as unknown text. A language that's in several
// families is scored by the one of them that fits best.
fn row_of(families: [Family], languages: Size, context: Context, byte: u8) -> Row {
  claim is_padded(result, languages)

  var ranked = List.filled_by(families.size, i => (families[i].fit(context, byte), i))
  ranked.sort_by(((fit, _)) => -fit)
  best = ranked[0].1
  unknown = families[best].unknown_chance(context, byte)
  var chances = [0.0; max_languages]
  for (_, i) in reverse ranked {
    scale = unknown / families[i].unknown_chance(context, byte)
    for member in families[i].members {
      chance = member.runs.chance(context, byte)

      // Three bytes can seem to be of the wrong alphabet, so the other families' languages are
      // scaled to stand against unknown text as they do in their own family. There's a limit: they
      // pay in full for beginning a foreign letter, and gain nothing by the rest of it. Without
      // that, they could claim an alphabet that their samples only quote.
      limit = if begins_letter(byte) { chance } else { unknown }
      chances[member.language] = if i == best { chance } else { min(chance * scale, limit) }
    }
  }

  var row = [unused_cost; lanes]
  row[unknown_lane] = cost_of(unknown)
  for language in 0..languages { row[language + 1] = cost_of(chances[language]) }
  row
}

fn begins_letter(byte: u8) -> Bool { byte is not ' ' | 0x80..=0xbf }

pub fn build(languages: [Counts]) -> Tables {
  require 1 <= languages.size <= max_languages
  claim result.languages == languages.size

  families = families_of(languages)
  all_runs = languages.flat_map(counts => counts.by_alphabet.values())

  // No word has the byte 0, so it stands for every byte that the samples lack.
  var known_bytes: List<u8> = [0], places = [u8(0); 256]
  for byte in all_runs.flat_map(runs => runs.anywhere.counts.keys()) {
    invariant every place in places { place < known_bytes.size }

    if places[byte] == 0 {
      places[byte] = u8(known_bytes.size)
      known_bytes.push(byte)
    }
  }

  // A context that no sample has is scored by its second byte alone.
  var blocks = Box.of([u32(0); 0x1_0000]), rows = List<Row>()
  for i, second in known_bytes {
    invariant rows.size == known_bytes.size * i

    add_block(edit rows, families, languages.size, known_bytes, advance(0, second))
  }

  for context in 0..0x1_0000 {
    blocks[context] = u32(known_bytes.size * places[context & 0xff])
  }

  for context in Set.of(all_runs.flat_map(runs => runs.after_two.keys())) {
    blocks[context] = u32(rows.size)
    add_block(edit rows, families, languages.size, known_bytes, context)
  }

  Tables { blocks, places, rows, languages: languages.size }
}

fn add_block(
  edit rows: List<Row>,
  families: [Family],
  languages: Size,
  bytes: [u8],
  context: Context,
) {
  proved require every row in rows { is_padded(row, languages) }
  claim every row in rows { is_padded(row, languages) }
  claim rows.size == old rows.size + bytes.size

  for byte in bytes { rows.push(row_of(families, languages, context, byte)) }
}

fn Runs.chance(self, context: Context, byte: u8) -> F64 {
  estimate = @chance_in_pair(context, byte)
  if @after_two.get(context) is some(seen) { seen.chance(byte, estimate) } else { estimate }
}

// Looks only at the second byte of the context.
fn Runs.chance_in_pair(self, context: Context, byte: u8) -> F64 {
  estimate = with_floor(@anywhere.frequency(byte), language_floor)
  if @after_one.get(u8.wrap(context)) is some(seen) {
    seen.chance(byte, estimate)
  } else {
    estimate
  }
}
