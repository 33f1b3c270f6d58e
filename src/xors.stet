// The hot loops, which exclusive-or the values of the two parts of many splits at once.
//
// A rest's splits are numbered from 0, and split number n has a smaller part of n + 1. A *run* is
// 64 splits in a row, and is named by the first of them.
part sieve

import hint
import masks
import ./game { Matches, max_matches }
import ./missing { Missing, page_bytes, page_size }

pub const run_size = 64

// The number of ways to split a rest into two heaps of different sizes.
pub fn split_count(rest: Matches) -> Size { max(rest - 1, 0) / 2 }

// These have room for a run that starts at any u16, so that the loops need no bounds checks.
const small_room = (1 << 16) + 2 * run_size
const large_room = (max_matches / run_size + 1) * run_size + small_room

// Each value is also kept as three bytes, which say where its bit is in a set. The bytes of an
// exclusive-or are the exclusive-ors of the bytes.
type Side<n> {
  values: [u16; n],
  pages: [u8; n],
  bytes: [u8; n],  // The byte within two pages.
  bits: [u8; n],   // The bit within the byte, and above it the low three bits of the page.
}

fn Side.put(edit self, at: Size, value: u16) {
  @values[at] = value
  @pages[at] = u8(value / page_size)
  @bytes[at] = u8(value / 8 % 256)
  @bits[at] = u8(value % 8 + value / page_size % 8 * 8)
}

// The values so far. The larger parts are back to front, so that both sides of a run read forward.
pub type Parts { small: Box<Side<small_room>>, large: Box<Side<large_room>> }

pub fn Parts.new() -> Parts {
  Parts {
    small: Box.of(Side<small_room> {
      values: [0; small_room],
      pages: [0; small_room],
      bytes: [0; small_room],
      bits: [0; small_room],
    }),
    large: Box.of(Side<large_room> {
      values: [0; large_room],
      pages: [0; large_room],
      bytes: [0; large_room],
      bits: [0; large_room],
    }),
  }
}

pub fn Parts.record(edit self, heap: Matches, value: u16) {
  if 1 <= heap <= max_matches / 2 { @small.put(heap - 1, value) }
  @large.put(max_matches - heap, value)
}

// Where the larger part of a rest's first split is.
inline fn offset(rest: Matches) -> Size { max_matches + 1 - rest }

inline fn Parts.xor(self, rest: Matches, split: Size) -> u16 {
  @small.values[split] ^ @large.values[offset(rest) + split]
}

// For the few splits that don't make up a run.
pub fn Parts.remove_each(self, rest: Matches, from: Size, to: Size, edit set: Missing) {
  for split in from..to { set.remove(@xor(rest, split)) }
}

// A number that no value in this run is above, for any rest from `first` to `last`. It has the bits
// in which the parts' values aren't all the same.
pub inline fn Parts.most_in_run(self, first: Matches, last: Matches, run: u16) -> u16 {
  require last - first <= run_size

  (i, j, later) = (Int(run), offset(first) + run, offset(last) + run)
  one = @small.values[i]
  var differing: u16 = 0
  for k in 0..run_size {
    differing |= (@small.values[i + k] ^ one)
      | (@large.values[j + k] ^ one)
      | (@large.values[later + k] ^ one)
  }

  differing
}

// This many runs of results stay in the first-level cache until they have been marked.
const buffered_runs = 16

// Scratch space. `seen` has a byte for each value.
pub type Marks { results: [u16; buffered_runs * run_size], seen: [u8; 1 << 16] }

pub fn Marks.new() -> Box<Marks> {
  Box.of(Marks { results: [0; buffered_runs * run_size], seen: [0; 1 << 16] })
}

// Removes the value of each split in the runs. Vectors can't store to scattered places, and marking
// straight from their lanes was five times slower than writing out the results first.
pub simd fn Parts.mark(self, rest: Matches, runs: [u16], edit marks: Marks, edit set: Missing) {
  marks.seen[set.start..set.end()].fill(0)
  for batch in runs.chunks(buffered_runs) {
    for at, run in batch {
      var results = [u16(0); run_size]
      for k in 0..run_size { results[k] = @xor(rest, Int(run) + k) }
      edit out = marks.results[at * run_size..][..run_size]
      for k in 0..run_size { out[k] = results[k] }
    }

    mark_each(marks.results[..batch.size * run_size], edit marks.seen)
  }

  remove_marked(marks.seen[set.start..set.end()], edit set.bytes)
}

fn mark_each(values: [u16], edit seen: [u8; 1 << 16]) {
  require values.size % 16 == 0

  hint.no_inline()
  for at in 0..values.size / 16 {
    for k in 0..16 { seen[values[16 * at + k]] = 1 }
  }
}

inline fn remove_marked(marks: [u8], edit bits: [u8]) {
  for at in 0..marks.size / 64 {
    row = marks[64 * at..][..64]
    bits.store_le64(8 * at, bits.load_le64(8 * at) & masks.bitmask_x64(k => row[k] == 0))
  }
}
