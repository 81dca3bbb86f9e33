// The finished score tables, which labeling reads. The modules in training/ build them.
//
// A word is scored as if it had two spaces before it and one after. Each run of three bytes has a
// cost in each language, which is how surprising its last byte is after the first two. The costs
// for all labels lie side by side in one row, so that one vector addition scores them all. The rows
// already allow for the samples' alphabets, so labeling knows nothing of those.
import ./limits { max_languages }

// A row has a lane for each label. Lane 0 is for unknown text, and language i has lane i + 1.
pub const lanes = 16
pub const unknown_lane = 0

pub type Lane = Int where 0 <= it < lanes

// Costs are whole numbers of eighths of a bit.
pub const units_per_bit = 8

pub type Row = [u8; lanes]

// The cost in a lane that has no language, which is more than any real cost.
pub const unused_cost: u8 = 255

// The two bytes before the one that's scored, with the earlier one in the high half.
pub type Context = u16

pub const word_start: Context = 0x2020

pub inline fn advance(context: Context, byte: u8) -> Context { (context <<% 8) | u16(byte) }

// Each context that a sample has gets a block of rows, and each byte that a sample has gets a place
// in every block. The rest share, so the tables stay small without two runs ever colliding.
pub type Tables {
  blocks: Box<[u32; 0x1_0000]>,
  places: [u8; 256],
  rows: List<Row>,
  pub readonly languages: List<Text>,  // Their names, in the order of their lanes.
}
  claim 1 <= @languages.size <= max_languages
  claim every context in 0..0x1_0000 {
    every byte in 0..256 { @blocks[context] + @places[byte] < @rows.size }
  }
  claim every row in @rows { is_padded(row, @languages.size) }

// This is also the last lane in use.
pub spec fn Tables.language_count(self) -> Int { @languages.size }

// The lanes that have no language cost as much as any can.
pub spec fn is_padded(row: Row, language_count: Int) -> Bool {
  every lane in 0..lanes { lane <= language_count or row[lane] == unused_cost }
}

// A run's row is at the start of its context's block, plus its last byte's place.
pub fn Tables.new(
  take blocks: Box<[u32; 0x1_0000]>,
  places: [u8; 256],
  take rows: List<Row>,
  take languages: List<Text>,
) -> Tables {
  proved require 1 <= languages.size <= max_languages
  proved require every context in 0..0x1_0000 {
    every byte in 0..256 { blocks[context] + places[byte] < rows.size }
  }

  proved require every row in rows { is_padded(row, languages.size) }

  Tables { blocks, places, rows, languages }
}

pub inline fn Tables.costs(self, context: Context, byte: u8) -> read Row {
  claim is_padded(result, @language_count())
  claim never panics

  @rows[Int(@blocks[context]) + @places[byte]]
}
