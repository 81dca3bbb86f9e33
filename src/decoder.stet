// Turns bytes into characters, one byte at a time, and keeps track of where each begins.
import ./characters { Kind, kind }
import ./limits { max_size }
import ./reading { last_character, next_start }

// `start` is moved back over any prefix signs, since a reader sees them as part of what follows.
pub data Character { value: Char, kind: Kind, start: Int }

// The first bytes of a character, and their offset in the message.
type Partial { bytes: [u8; 4] = [0; 4], size: Size = 0, start: Int = 0 } where size <= 4

// Where the last run of prefix signs was.
type Prefixes { start: Int = 0, end: Int = 0 }

inline fn Prefixes.move_back(self, offset: Int) -> Int {
  if offset == @end { @start } else { offset }
}

pub type Decoder {
  pub readonly size: Int = 0,  // The bytes of the message that have been read.
  pub readonly text: ProofOnly<List<u8>> = proof_only([]),
  partial: Partial = Partial {},
  prefixes: Prefixes = Prefixes {},
}
  claim @size == @text.size and 0 <= @prefixes.end <= @size
  claim @partial.follows(@text)
  claim @prefixes.move_back(@size) == next_start(@text)
  claim if @partial.is_waiting(@text) {
    @prefixes.move_back(@partial.start) == next_start(@text[..@partial.start])
  }

pub fn Decoder.new() -> Decoder { Decoder {} }

// Takes any byte, and returns the character that it completes.
pub inline fn Decoder.read(edit self, byte: u8) -> Character? {
  proved require @size < max_size
  claim @text == old @text + [byte]
  claim result?.value == last_character(@text)
  claim if result is some(c) {
    c.kind == kind(c.value) and c.start == next_start(@text[..@size - c.value.utf8_size()])
  }

  spec before = @text
  @size += 1
  @text = proof_only(@text + [byte])
  value = try @partial.add(byte, @size - 1, proof_only(before))
  c = Character { value, kind: kind(value), start: @prefixes.move_back(@size - value.utf8_size()) }
  if c.kind is :prefix { @prefixes = Prefixes { start: c.start, end: @size } }
  c
}

pub inline fn Decoder.read_ascii(edit self, run: [u8]) {
  proved require every byte in run { byte < 0x80 }
  proved require @size + run.size <= max_size
  claim @text == old @text + run

  @size += run.size
  @text = proof_only(@text + run)
}

// If the text ends in the first bytes of a character, they're the ones that are kept.
spec fn Partial.follows(self, text: [u8]) -> Bool {
  0 <= @start <= text.size - @size
    and (every i in 0..@size { @bytes[i] == text[@start + i] })
    and (every i in 1..@size { 0x80 <= @bytes[i] < 0xc0 })
    and (@size == 0 or @bytes[0] >= 0x80)
    and every size in 1..min(4, text.size + 1) {
      if text[text.size - size] >= 0xc0
          and every i in text.size - size + 1..text.size { 0x80 <= text[i] < 0xc0 } {
        @size == size and @start == text.size - size
      }
    }
}

spec fn Partial.is_waiting(self, text: [u8]) -> Bool {
  @start + @size == text.size and 0 < @size < utf8_width(@bytes[0])
}

// Takes the byte at `offset`, and returns the character that it completes. Bytes that aren't valid
// UTF-8 never complete one, and so are skipped as punctuation is.
inline fn Partial.add(edit self, byte: u8, offset: Int, before: ProofOnly<List<u8>>) -> Char? {
  proved require @follows(before) and offset == before.size
  claim @follows(before + [byte])
  claim result == last_character(before + [byte])
  claim if result is some(c) and byte >= 0x80 {
    (old self).is_waiting(before) and old @start == offset + 1 - c.utf8_size()
  }

  claim if @is_waiting(before + [byte]) {
    result is none
      and (@start == offset or ((old self).is_waiting(before) and @start == old @start))
  }

  if byte < 0x80 { return Char(byte) }
  if byte >= 0xc0 {
    self = Partial { bytes: [byte, 0, 0, 0], size: 1, start: offset }
    return none
  }

  if @size == 4 or @start + @size != offset { return none }
  @bytes[@size] = byte
  @size += 1
  (c, size) = try @bytes[..@size].decode_char(0)
  if size == @size { c } else { none }
}
