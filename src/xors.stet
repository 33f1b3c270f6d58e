// The hot loops, which exclusive-or the values of the two parts of many splits at once.
//
// A rest's splits are numbered from 0, and split number n has a smaller part of n + 1. A *run* is
// 64 splits in a row, and is named by the first of them.
part sieve

import masks
import ./game { Matches }
import ./missing { Missing, page_bytes, page_size }

pub const run_size = 64

// The number of ways to split a rest into two heaps of different sizes.
pub fn split_count(rest: Matches) -> Size { max(rest - 1, 0) / 2 }

// Each value is also kept as two bytes, which say where its bit is in a set. Since they only
// rearrange its bits, the bytes of an exclusive-or are the exclusive-ors of the bytes.
type Side { values: List<u16>, bytes: List<u8>, bits: List<u8> }

// The byte within its page, and above that the page's top bit.
inline fn byte_code(value: u16) -> u8 {
  u8(value / 8 % page_bytes + value / (32 * page_size) * page_bytes)
}

// The bit within its byte, and above that the page's other five bits.
inline fn bit_code(value: u16) -> u8 { u8(value % 8 + value / page_size % 32 * 8) }

// The bytes have room for a run that starts at any u16, so that a sieve needs no bounds checks.
const code_room = (1 << 16) + run_size

fn Side.new(size: Size, codes: Size) -> Side {
  Side {
    values: List.filled(size, u16(0)),
    bytes: List.filled(codes, u8(0)),
    bits: List.filled(codes, u8(0)),
  }
}

fn Side.put(edit self, at: Size, value: u16) {
  @values[at] = value
  @bytes[at] = byte_code(value)
  @bits[at] = bit_code(value)
}

// The values so far, with room for the splits of each rest up to `last`. The larger parts are back
// to front, so that both sides of a run read forward.
pub type Parts { pub readonly last: Matches, small: Side, large: Side }

pub fn Parts.new(values: [u16], last: Matches) -> Parts {
  var parts = Parts {
    last,
    small: Side.new(last / 2, code_room),
    large: Side.new(last + 1, last + 1 + code_room),
  }

  for heap, value in values { parts.record(heap, value) }
  parts
}

pub fn Parts.record(edit self, heap: Matches, value: u16) {
  if 1 <= heap <= @last / 2 { @small.put(heap - 1, value) }
  @large.put(@last - heap, value)
}

// What's known of the two parts of each of a rest's splits.
type Pairs<T> { small: [T], large: [T] } where small.size == large.size

inline fn Parts.pairs<T>(self, rest: Matches, count: Size, small: [T], large: [T]) -> Pairs<T> {
  Pairs { small: small[..count], large: large[@last + 1 - rest..][..count] }
}

inline fn Parts.values(self, rest: Matches) -> Pairs<u16> {
  @pairs(rest, split_count(rest), @small.values, @large.values)
}

inline fn Parts.bytes(self, rest: Matches) -> Pairs<u8> {
  @pairs(rest, code_room, @small.bytes, @large.bytes)
}

inline fn Parts.bits(self, rest: Matches) -> Pairs<u8> {
  @pairs(rest, code_room, @small.bits, @large.bits)
}

// For the few splits that don't make up a run.
pub fn Parts.remove_each(self, rest: Matches, from: Size, to: Size, edit set: Missing) {
  values = @values(rest)
  for split in from..to { set.remove(values.small[split] ^ values.large[split]) }
}

// Leaves out runs that can't have a value as large as `least`, for any rest from `first` to `last`.
// A value only has bits in which the parts' values aren't all the same.
pub simd fn Parts.runs_that_may_reach(
  self,
  least: Size,
  first: Matches,
  last: Matches,
  runs: [u16],
) -> List<u16> {
  require 0 <= last - first <= run_size

  var kept = List<u16>()
  early = @values(first)
  late = @values(last)
  for run in runs {
    small = early.small[run..Int(run) + run_size]
    large = early.large[run..Int(run) + run_size]
    larger = late.large[run..Int(run) + run_size]
    one = small[0]
    var differing: u16 = 0
    for k in 0..run_size {
      differing |= (small[k] ^ one) | (large[k] ^ one) | (larger[k] ^ one)
    }

    if differing >= least { kept.push(run) }
  }

  kept
}

// This many runs of results stay in the first-level cache until they have been marked.
const buffered_runs = 16

// Scratch space. `seen` has a byte for each value.
pub type Marks {
  results: List<u16> where it.size == buffered_runs * run_size,
  seen: List<u8> where it.size == 1 << 16,
}

pub fn Marks.new() -> Marks {
  Marks {
    results: List.filled(buffered_runs * run_size, u16(0)),
    seen: List.filled(1 << 16, u8(0)),
  }
}

// Removes the value of each split in the runs. Vectors can't store to scattered places, and marking
// straight from their lanes was five times slower than writing out the results first.
pub simd fn Parts.mark(self, rest: Matches, runs: [u16], edit marks: Marks, edit set: Missing) {
  marks.seen[set.start..set.end()].fill(0)
  values = @values(rest)
  for batch in runs.chunks(buffered_runs) {
    for at, run in batch {
      small = values.small[run..Int(run) + run_size]
      large = values.large[run..Int(run) + run_size]
      var results = [u16(0); run_size]
      for k in 0..run_size { results[k] = small[k] ^ large[k] }
      edit out = marks.results[at * run_size..][..run_size]
      for k in 0..run_size { out[k] = results[k] }
    }

    mark_each(marks.results[..batch.size * run_size], edit marks.seen)
  }

  remove_marked(marks.seen[set.start..set.end()], edit set.bytes)
}

fn mark_each(values: [u16], edit seen: [u8]) {
  require values.size % 16 == 0, seen.size == 1 << 16

  for at in 0..values.size / 16 {
    for k in 0..16 { seen[values[16 * at + k]] = 1 }
  }
}

inline fn remove_marked(marks: [u8], edit bits: [u8]) {
  for at in 0..marks.size / 64 {
    row = marks[64 * at..][..64]
    bits.store_le64(8 * at, bits.load_le64(8 * at) & masks.bitmask_x64(k => row[k] == 0))
  }
}
