// The hot loop: finds the set of `left[i] ^ right[i]`, for many i at once.

// A set of values has one bit for each, in words of this many bits.
pub const word_bits = 32

// A block's exclusive-ors stay in the first-level cache until they have been marked.
const block_size = 1024

// Scratch space for `set_of_xors`. Between calls, no value is marked.
pub type Marks { seen: Box<[u8; 1 << 16]> }

pub fn Marks.new() -> Marks { Marks { seen: Box.of([u8(0); 1 << 16]) } }

// `width` is a power of two that is above every item, and so above every exclusive-or.
pub fn Marks.set_of_xors(edit self, left: [u16], right: [u16], width: Size) -> List<u32> {
  require left.size == right.size, word_bits <= width <= 1 << 16

  if width == word_bits { return [small_xors(left, right)] }

  mark_xors(left, right, edit @seen)
  set = pack(@seen[..width])
  @seen[..width].fill(0)
  set
}

// If every value is below 32, the set fits in a lane, and nothing has to leave the vectors.
simd fn small_xors(left: [u16], right: [u16]) -> u32 {
  require left.size == right.size

  var set: u32 = 0
  for i in 0..left.size { set |= u32(1) << Int((left[i] ^ right[i]) & 31) }
  set
}

// Vectors can't store to scattered places. Marking straight from their lanes was five times slower
// than writing out a block of results first.
simd fn mark_xors(left: [u16], right: [u16], edit seen: [u8; 1 << 16]) {
  require left.size == right.size

  var block = [u16(0); block_size]
  for start in 0..left.size by block_size {
    size = min(block_size, left.size - start)
    xor_pairs(left[start..start + size], right[start..start + size], edit block[..size])
    mark(block[..size], edit seen)
  }
}

inline fn xor_pairs(left: [u16], right: [u16], edit out: [u16]) {
  require left.size == out.size, right.size == out.size

  for i in 0..out.size { out[i] = left[i] ^ right[i] }
}

fn mark(values: [u16], edit seen: [u8; 1 << 16]) {
  var at: Size = 0
  while at + 8 <= values.size {
    for k in 0..8 { seen[values[at + k]] = 1 }
    at += 8
  }

  for value in values[at..] { seen[value] = 1 }
}

simd fn pack(seen: [u8]) -> List<u32> {
  var set = List.filled(seen.size / word_bits, u32(0))
  for at in 0..set.size {
    marks = seen[at * word_bits..(at + 1) * word_bits]
    var word: u32 = 0
    for k in 0..word_bits {
      word |= if marks[k] != 0 { u32(1) << k } else { 0 }
    }

    set[at] = word
  }

  set
}
