// The hot loops, which exclusive-or the values of the two parts of many splits at once.
//
// A rest's splits are numbered from 0, and split number n has a smaller part of n + 1. A *run* is
// 64 splits in a row, and is named by the first of them.
part sieve

import masks
import ./game { Matches }
import ./missing { Missing, bit_at, page_bytes, page_size }

pub const run_size = 64

// The number of ways to split a rest into two heaps of different sizes.
pub fn split_count(rest: Matches) -> Size { max(rest - 1, 0) / 2 }

// Each value is also kept as two bytes, which say where its bit is in a set. Since they only
// rearrange its bits, the bytes of an exclusive-or are the exclusive-ors of the bytes.
type Side { values: List<u16>, bytes: List<u8>, bits: List<u8> }
  claim @values.size <= @bytes.size == @bits.size
  claim every at, value in @values {
    @bytes[at] == byte_code(value) and @bits[at] == bit_code(value)
  }

// The byte within its page, and above that the page's top bit.
inline fn byte_code(value: u16) -> u8 {
  u8(value / 8 % page_bytes + value / (32 * page_size) * page_bytes)
}

// The bit within its byte, and above that the page's other five bits.
inline fn bit_code(value: u16) -> u8 { u8(value % 8 + value / page_size % 32 * 8) }

// The bytes have room for a run that starts at any u16, so that a sieve needs no bounds checks.
const code_room = (1 << 16) + run_size

fn Side.new(size: Size, codes: Size) -> Side {
  require size <= codes

  Side {
    values: List.filled(size, u16(0)),
    bytes: List.filled(codes, u8(0)),
    bits: List.filled(codes, u8(0)),
  }
}

fn Side.put(edit self, at: Size, value: u16) {
  claim at < old @values.size and @values == (old @values).with_item_at(at, value)

  @values[at] = value
  @bytes[at] = byte_code(value)
  @bits[at] = bit_code(value)
}

// The values so far, with room for the splits of each rest up to `last`. The larger parts are back
// to front, so that both sides of a run read forward.
pub type Parts { pub readonly last: Matches, small: Side, large: Side }
  claim @small.values.size == @last / 2 and @large.values.size == @last + 1
  claim every at, value in @small.values { value == @large.values[@last - 1 - at] }

pub spec fn Parts.value(self, heap: Int) -> u16 { @large.values.get(@last - heap) else 0 }

// Whether it has the table's values for the heaps below `known`.
pub spec fn Parts.holds(self, table: [u16], known: Int) -> Bool {
  known <= table.size and every heap in 0..known { @value(heap) == table[heap] }
}

pub spec fn Parts.split_value(self, rest: Int, split: Int) -> u16 {
  @value(split + 1) ^ @value(rest - 1 - split)
}

pub spec fn Parts.splits_have(self, rest: Int, from: Int, to: Int, value: Int) -> Bool {
  any split in from..to { @split_value(rest, split) == value }
}

pub spec fn Parts.runs_have(self, rest: Int, runs: [u16], value: Int) -> Bool {
  any run in runs { @splits_have(rest, run, run + run_size, value) }
}

pub fn Parts.new(values: [u16], last: Matches) -> Parts {
  claim result.last == last and result.holds(values, values.size)

  var parts = Parts {
    last,
    small: Side.new(last / 2, code_room),
    large: Side.new(last + 1, last + 1 + code_room),
  }

  for heap, value in values { parts.record(heap, value) }

  parts
}

pub fn Parts.record(edit self, heap: Matches, value: u16) {
  claim @last == old @last and @value(heap) == value
  claim every earlier in 0..heap { @value(earlier) == (old self).value(earlier) }

  if 1 <= heap <= @last / 2 { @small.put(heap - 1, value) }
  @large.put(@last - heap, value)
}

// What's known of the two parts of each of a rest's splits.
type Pairs<T> { small: [T], large: [T] } where small.size == large.size

inline fn Parts.pairs<T>(self, rest: Matches, count: Size, small: [T], large: [T]) -> Pairs<T> {
  Pairs { small: small[..count], large: large[@last + 1 - rest..][..count] }
}

inline fn Parts.values(self, rest: Matches) -> Pairs<u16> {
  claim result.small.size == split_count(rest)
  claim every split in 0..result.small.size {
    result.small[split] == @value(split + 1) and result.large[split] == @value(rest - 1 - split)
  }

  @pairs(rest, split_count(rest), @small.values, @large.values)
}

// For the few splits that don't make up a run.
pub fn Parts.remove_each(self, rest: Matches, from: Size, to: Size, edit set: Missing) {
  claim set.has_pages_of(old set)
  claim every value in 0..set.end() {
    set.has(value) == ((old set).has(value) and not @splits_have(rest, from, to, value))
  }

  values = @values(rest)
  for split in from..to {
    invariant every value in 0..set.end() {
      set.has(value) == ((old set).has(value) and not @splits_have(rest, from, split, value))
    }

    set.remove(values.small[split] ^ values.large[split])
  }
}

// Leaves out runs that can't have a value as large as `least`, for any rest from `first` to `last`.
// A value only has bits in which the parts' values aren't all the same.
pub simd fn Parts.runs_that_may_reach(
  self,
  least: Size,
  first: Matches,
  last: Matches,
  runs: [u16],
) -> List<u16> {
  require 0 <= last - first <= run_size
  claim every run in result { runs.has(run) }
  claim every run in runs { result.has(run) or @stays_below(least, first, last, run) }

  var kept = List<u16>()
  early = @values(first)
  late = @values(last)
  for run in runs {
    small = early.small[run..Int(run) + run_size]
    large = early.large[run..Int(run) + run_size]
    larger = late.large[run..Int(run) + run_size]
    one = small[0]
    var differing: u16 = 0
    for k in 0..run_size {
      invariant every j in 0..k {
        is_near(small[j], one, differing)
          and is_near(large[j], one, differing)
          and is_near(larger[j], one, differing)
      }

      spec before = differing
      differing |= (small[k] ^ one) | (large[k] ^ one) | (larger[k] ^ one)
      prove every value: u16 {
        if is_near(value, one, before) { is_near(value, one, differing) }
      }
    }

    prove every rest in first..last + 1 {
      every split in Int(run)..run + run_size { @split_value(rest, split) <= differing }
    } by {
      near_values_cancel(@value(split + 1), @value(rest - 1 - split), one, differing)
    }

    if differing >= least { kept.push(run) }
  }

  kept
}

pub spec fn Parts.stays_below(self, limit: Int, first: Int, last: Int, run: Int) -> Bool {
  every rest in first..last + 1 {
    every split in run..run + run_size { @split_value(rest, split) < limit }
  }
}

// Whether the value differs from `one` only in these bits.
spec fn is_near(value: u16, one: u16, bits: u16) -> Bool { ((value ^ one) | bits) == bits }

proof fn near_values_cancel(a: u16, b: u16, one: u16, bits: u16) {
  require is_near(a, one, bits), is_near(b, one, bits)
  claim (a ^ b) <= bits
}

// This many runs of results stay in the first-level cache until they have been marked.
const buffered_runs = 16

// Scratch space. `seen` has a byte for each value.
pub type Marks {
  results: List<u16> where it.size == buffered_runs * run_size,
  seen: List<u8> where it.size == 1 << 16,
}

pub fn Marks.new() -> Marks {
  Marks {
    results: List.filled(buffered_runs * run_size, u16(0)),
    seen: List.filled(1 << 16, u8(0)),
  }
}

// Removes the value of each split in the runs. Vectors can't store to scattered places, and marking
// straight from their lanes was five times slower than writing out the results first.
pub simd fn Parts.mark(self, rest: Matches, runs: [u16], edit marks: Marks, edit set: Missing) {
  claim set.has_pages_of(old set)
  claim every value in 0..set.end() {
    set.has(value) == ((old set).has(value) and not @runs_have(rest, runs, value))
  }

  marks.seen[set.start..set.end()].fill(0)
  var done: Size = 0
  while done < runs.size {
    invariant every value in set.start..set.end() {
      (marks.seen[value] != 0) == @runs_have(rest, runs[..done], value)
    }

    batch = runs[done..].first_items(buffered_runs)
    @write_out(rest, batch, edit marks.results)
    mark_each(marks.results[..batch.size * run_size], edit marks.seen)
    done += batch.size
  }

  remove_marked(marks.seen[set.start..set.end()], edit set.bytes)
}

inline fn Parts.write_out(self, rest: Matches, runs: [u16], edit results: [u16]) {
  claim runs.size * run_size <= results.size
  claim every value: u16 {
    results[..runs.size * run_size].has(value) == @runs_have(rest, runs, value)
  }

  values = @values(rest)
  for at, run in runs {
    invariant every value: u16 {
      results[..at * run_size].has(value) == @runs_have(rest, runs[..at], value)
    }

    write_xors(
      values.small[run..Int(run) + run_size],
      values.large[run..Int(run) + run_size],
      edit results[at * run_size..][..run_size],
    )
    prove every split in Int(run)..run + run_size {
      results[at * run_size + split - run] == @split_value(rest, split)
    }
  }
}

inline fn write_xors(small: [u16], large: [u16], edit out: [u16]) {
  require small.size == run_size, large.size == run_size, out.size == run_size
  claim every k in 0..run_size { out[k] == small[k] ^ large[k] }

  var row = [u16(0); run_size]
  for k in 0..run_size { row[k] = small[k] ^ large[k] }
  for k in 0..run_size { out[k] = row[k] }
}

fn mark_each(values: [u16], edit seen: [u8]) {
  require values.size % 16 == 0, seen.size == 1 << 16
  claim every value: u16 {
    (seen[value] != 0) == ((old seen)[value] != 0 or values.has(value))
  }

  for at in 0..values.size / 16 {
    for k in 0..16 { seen[values[16 * at + k]] = 1 }
  }
}

inline fn remove_marked(marks: [u8], edit bits: [u8]) {
  proved require marks.size == 8 * bits.size, marks.size % 64 == 0
  claim every k in 0..marks.size { bit_at(bits, k) == (bit_at(old bits, k) and marks[k] == 0) }

  for at in 0..marks.size / 64 {
    invariant every k in 0..marks.size {
      bit_at(bits, k) == (bit_at(old bits, k) and (k >= 64 * at or marks[k] == 0))
    }

    row = marks[64 * at..][..64]
    keep_bits(edit bits, at, masks.bitmask_x64(k => row[k] == 0))
  }
}

inline fn keep_bits(edit bits: [u8], word: Size, mask: u64) {
  claim every k in 0..8 * bits.size {
    bit_at(bits, k) == (bit_at(old bits, k) and (k / 64 != word or has_bit(mask, k - 64 * word)))
  }

  proof if 8 * word + 8 <= bits.size { missing.word_has_bits(bits, word) }
  before = bits.load_le64(8 * word)
  bits.store_le64(8 * word, before & mask)

  proof missing.word_has_bits(bits, word)
}
