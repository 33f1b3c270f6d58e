// The hot loop: finds the set of `left[i] ^ right[i]`, for many i at once.
import masks
import ./missing { Missing }

// A block's exclusive-ors stay in the first-level cache until they have been marked.
const block_size = 1024

// Scratch space for `remove_xors`. Between calls, no value is marked.
pub type Marks { seen: Box<[u8; 1 << 16]> }

pub fn Marks.new() -> Marks { Marks { seen: Box.of([u8(0); 1 << 16]) } }

// The set has to have a bit for every exclusive-or.
pub fn Marks.remove_xors(edit self, left: [u16], right: [u16], edit set: Missing) {
  mark_xors(left, right, edit @seen)
  remove_marked(edit @seen[set.start..set.end()], edit set.bytes)
}

// Vectors can't store to scattered places. Marking straight from their lanes was five times slower
// than writing out a block of results first.
simd fn mark_xors(left: [u16], right: [u16], edit seen: [u8; 1 << 16]) {
  require left.size == right.size

  var block = [u16(0); block_size]
  for start in 0..left.size by block_size {
    size = min(block_size, left.size - start)
    xor_pairs(left[start..start + size], right[start..start + size], edit block[..size])
    mark(block[..size], edit seen)
  }
}

inline fn xor_pairs(left: [u16], right: [u16], edit out: [u16]) {
  require left.size == out.size, right.size == out.size

  for i in 0..out.size { out[i] = left[i] ^ right[i] }
}

fn mark(values: [u16], edit seen: [u8; 1 << 16]) {
  var at: Size = 0
  while at + 8 <= values.size {
    for k in 0..8 { seen[values[at + k]] = 1 }
    at += 8
  }

  for value in values[at..] { seen[value] = 1 }
}

// Clears the marks too.
simd fn remove_marked(edit seen: [u8], edit bits: [u8]) {
  for at in 0..seen.size / 64 {
    edit marks = seen[64 * at..][..64]
    bits.store_le64(8 * at, bits.load_le64(8 * at) & masks.bitmask_x64(k => marks[k] == 0))
    for k in 0..64 { marks[k] = 0 }
  }
}
